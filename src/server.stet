// Receives datagrams, and answers each in a task of its own.
import error
import net
import tasks
import ./engine
import ./key { Key }
import ./protocol { Problem, Request }
import ./refusal_log
import ./registry { Lease, Refusal }

// While this many requests wait for the disk, others wait in the socket's buffer or are lost.
const max_requests = 1024

data Datagram { sender: net.Peer, bytes: List<u8> }

// Returns when it's canceled, or if the socket fails.
pub fn serve(socket: net.Socket, key: Key, lease: Lease) {
  tasks.workers<Datagram>(
    max_requests,
    tasks.request_limits,
    () => next_datagram(socket),
    datagram => {
      request = protocol.read_request(datagram.bytes) else return
      reply = answer(request, key, lease) catch problem {
        if request.kind is not :query { refusal_log.record(request, problem) }
        protocol.problem_reply(request.id, problem)
      }

      // A reply that can't be sent is like one that's lost: the sender asks again.
      _ = Udp.reply(socket, datagram.sender, reply)
    },
  )
}

fn next_datagram(socket: net.Socket) -> tasks.Next<Datagram> {
  var bytes = List<u8>()
  match Udp.receive(socket, edit bytes, protocol.max_datagram_size) {
    :ok(_, sender) => :ok(Datagram { sender, bytes })
    :refused | :timed_out => :not_yet
    :closed | :canceled | :malformed => :done
  }
}

fn answer(request: Request, key: Key, lease: Lease) -> List<u8> fails Problem {
  match request.kind {
    :summary | :delta => answer_update(request, key, lease)
    :query => answer_query(request, key)
  }
}

fn answer_update(request: Request, key: Key, lease: Lease) -> List<u8> fails Problem {
  update = protocol.read_update(request, key)
  engine.accept(update) catch e {
    match e {
      Refusal(refusal) => fail :refused(refusal)
      error.Error(_) => fail :unavailable
    }
  }

  protocol.accepted_reply(request.id, lease)
}

fn answer_query(request: Request, key: Key) -> List<u8> fails Problem {
  query = protocol.read_query(request, key)
  page = engine.candidates(query) catch _ { fail :unavailable }
  protocol.page_reply(request.id, page)
}
