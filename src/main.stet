// A UDP server that keeps a counting Bloom filter of each node's services.
import cli
import net
import serving
import settings
import system
import tasks
import server/config
import server/state_machine
import ./backlog { Backlog, Ledger }
import ./engine { Command, Engine, Question }
import ./filter { Rate }
import ./key { Key }
import ./outages { Outages, Tracker }
import ./refusal_log { Allowance, UnsignedLines }
import ./registry { Lease, Receipt, Registry, Settings }
import ./server
import ./protocol

// **Rule 7.** A node is only told `accepted`, that its part is waiting or that it has left,
// once the engine has said so of the update that it signed.
claim before protocol.accepted_reply(_, _) inside server.answer { engine.accept returned :accepted }

claim before protocol.left_reply(_) inside server.answer { engine.accept returned :left }

claim before protocol.waiting_reply(_, told) inside server.answer {
  last engine.accept returned receipt and receipt == :waiting(told)
}

claim before engine.accept(sent) inside server.answer {
  last protocol.read_update returned signed and signed == sent
}

// **Rule 10.** Until it says that it's listening, the server logs no command that has an effect.
claim before state_machine.execute<Registry, Command, Question, Receipt?>(_, command) {
  Console.line called or command is :try_disk
}

type NodeLimit = Int where 1 <= it <= 1_000_000

// Tells clients which nodes may hold a service.
data Options is cli.Cli {
  listen: net.Address,            // where to receive datagrams
  data: cli.File?,                // the folder that holds the registry (data by default)
  budget: Rate = 0.01,            // the highest false-positive rate that a summary may have
  lease: Lease = 30s,             // how long a silent node stays listed
  max_nodes: NodeLimit = 10_000,  // how many nodes may have a place at once
}

fn Options.settings(self, key: Key) -> Settings {
  Settings {
    key_fingerprint: key.fingerprint(),
    budget: @budget,
    lease: @lease,
    max_nodes: @max_nodes,
  }
}

fn key_from_env() -> Key {
  secret = settings.secret("REGISTRY_KEY") else fail config.invalid("REGISTRY_KEY", "it isn't set")
  Key.from_hex(secret.expose()) else fail config.invalid("REGISTRY_KEY", "it isn't 32 hex digits")
}

// The settings are saved last, since they may drop summaries, and the rest may fail.
fn listen(address: net.Address, key: Key, wanted: Settings) {
  engine.check_start(wanted)
  socket = net.listen_udp(address.host, address.port)
  Console.line("listening on {address}")
  engine.configure(wanted)
  tasks.cancel_when(() => serve_until_stopped(socket, key, wanted.lease), engine.keep_leases)
}

fn serve_until_stopped(socket: net.Socket, key: Key, lease: Lease) {
  was_told_to_stop = tasks.cancel_when(
    () => {
      server.serve(socket, key, lease)
      tasks.is_canceled()
    },
    () => { _ = Signal.wait_for_term() },
  )
  if not was_told_to_stop { fail config.exit_error(1, "the socket failed") }
}

fn main() {
  system.private_file_modes()  // so that this machine's other users can't read what it saves
  options = cli.read<Options>("registry")
  key = key_from_env()
  folder: Path = options.data?.path() else "data"
  _serving = serving.begin()
  with Engine = state_machine.new(),
      Outages = Tracker.new(options.lease),
      Backlog = Ledger.new(backlog.memory_limit()),
      UnsignedLines = Allowance.new() {
    engine.run(folder, () => listen(options.listen, key, options.settings(key)))
  }
}
