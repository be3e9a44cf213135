// Receives datagrams, and answers each in a task of its own.
import error
import net
import tasks
import ./backlog { Backlog, Share }
import ./engine
import ./key { Key }
import ./outages
import ./protocol { Problem, Request }
import ./refusal_log
import ./registry { Lease, Refusal }

const task_size = 16 << 10  // A waiting task's stack and bookkeeping, in bytes.

data Datagram { sender: net.Peer, bytes: List<u8>, share: Share }

// Returns when it's canceled, or if the socket fails.
pub fn serve(socket: net.Socket, key: Key, lease: Lease) {
  tasks.workers<Datagram>(
    backlog.max_requests + 1,  // so that it's always the backlog that holds up the next
    tasks.request_limits,
    () => next_datagram(socket),
    datagram => {
      request = protocol.read_request(datagram.bytes) else return
      reply = answer(request, key, lease) catch problem {
        if request.kind is not :query { refusal_log.record(request, problem) }
        protocol.problem_reply(request.id, problem)
      }

      // A reply that can't be sent is like one that's lost: the sender asks again.
      _ = Udp.reply(socket, datagram.sender, reply)
    },
  )
}

fn next_datagram(socket: net.Socket) -> tasks.Next<Datagram> {
  var bytes = List<u8>()
  match Udp.receive(socket, edit bytes, protocol.max_datagram_size) {
    :ok(_, sender) => {
      share = wait_for_turn(bytes) else return :done
      :ok(Datagram { sender, bytes, share })
    }
    :refused | :timed_out => :not_yet
    :closed | :canceled | :malformed => :done
  }
}

// Returns none if it's canceled.
fn wait_for_turn(datagram: [u8]) -> Share? {
  bytes = memory_needed(datagram)
  if take Backlog.try_take(bytes) is some(share) { return share }
  outages.watch_backlog(() => backlog.wait_for_share(bytes))
}

// About the most memory that a request takes, in its task and in the engine together.
fn memory_needed(datagram: [u8]) -> Size {
  // A query's few bytes for each name become some 50, in two copies of the page. An update is
  // unpacked, copied to the engine and written to the log.
  growth = if protocol.read_request(datagram)?.kind == :query { 32 } else { 10 }
  task_size + growth * datagram.size
}

fn answer(request: Request, key: Key, lease: Lease) -> List<u8> fails Problem {
  match request.kind {
    :summary | :delta | :part | :leave => answer_update(request, key, lease)
    :query => answer_query(request, key)
  }
}

fn answer_update(request: Request, key: Key, lease: Lease) -> List<u8> fails Problem {
  update = protocol.read_update(request, key)
  receipt = engine.accept(update) catch e {
    match e {
      Refusal(refusal) => fail :refused(refusal)
      error.Error(_) => fail :unavailable
    }
  }

  match receipt {
    :accepted => protocol.accepted_reply(request.id, lease)
    :waiting(missing) => protocol.waiting_reply(request.id, missing)
    :left => protocol.left_reply(request.id)
  }
}

fn answer_query(request: Request, key: Key) -> List<u8> fails Problem {
  query = protocol.read_query(request, key)
  page = engine.candidates(query) catch _ { fail :unavailable }
  protocol.page_reply(request.id, page)
}
