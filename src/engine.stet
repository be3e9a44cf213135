// Keeps the registry across restarts, by logging each command before it's answered.
import bytes { Bytes }
import error
import serving
import tasks
import server/config
import server/state_machine
import ./outages { Outages, Reading, lease_time }
import ./registry { NodeName, Page, Query, Receipt, Refusal, Registry, Settings, Update }

// A command holds all that its result depends on, since the log runs it again after a crash. For an
// update, that includes whether memory was short, and when any outage began. Each of those got a
// new case, so that earlier logs could still be read. `:accept_in_outage` could stand for all
// three, but saved logs have the other two, which are also shorter. `command_for` chooses among
// them.
pub type Command =
  | configure(Settings)
  | accept(Update, Moment)
  | forget_expired(Moment)
  | accept_without_growth(Update, Moment)
  | accept_in_outage(Update, now: Moment, began: Moment, has_spare_memory: Bool)
  | resume(began: Moment, now: Moment)
  | try_disk

Command is Bytes

pub spec fn Command.update(self) -> Update? {
  match self {
    :accept(update, _) | :accept_without_growth(update, _) | :accept_in_outage(update, _, _, _) =>
      update
    :configure(_) | :forget_expired(_) | :resume(_, _) | :try_disk => none
  }
}

pub type Question = settings | candidates(Query, Moment) | has_expired(Moment)
type Finding = settings(Settings) | page(Page) | has_expired(Bool)

pub shared port Engine =
  state_machine.Machine<Registry, Command, Question, Receipt?, Refusal, Finding>

// `judged_at` is the time that leases are judged by, which is only before `now` in an outage.
pub fn command_for(
  update: Update,
  now: Moment,
  judged_at: Moment,
  has_spare_memory: Bool,
) -> Command {
  if judged_at < now {
    return :accept_in_outage(update, now, judged_at, has_spare_memory)
  }

  if has_spare_memory { :accept(update, now) } else { :accept_without_growth(update, now) }
}

// Only an update has a receipt.
pub fn execute(edit state: Registry, command: Command) -> Receipt? fails Refusal {
  // **Rule 8.** A node that had a place when an outage began doesn't lose it by sending an update
  // in it, and if it was listed, it still is, unless it has left.
  claim if command is :accept_in_outage(update, now, began, _)
      and not (succeeds and result == :left and update.change is :leave)
      and (old state).live_entry(update.node, began) is some(before) {
    state.live_entry(update.node, now) is some(after)
      and if before.stored is not none { after.stored is not none }
  }

  // **Rule 12.** No update changes another node, even in an outage.
  claim every other: NodeName {
    if command.update() is some(update) and other != update.node {
      state.entries.value_of(other) == (old state).entries.value_of(other)
        and state.departures.by_node.value_of(other)
          == (old state).departures.by_node.value_of(other)
    }
  }

  // **Rule 10.** A start may log this before it knows that it will succeed.
  claim if command is :try_disk { identical(state, old state) }

  match command {
    :configure(settings) => state.configure(settings)
    :accept(update, now) => return state.accept(update, now, has_spare_memory: true)
    :accept_without_growth(update, now) => return state.accept(update, now, has_spare_memory: false)
    :forget_expired(now) => state.forget_expired(now)
    :accept_in_outage(update, now, began, has_spare_memory) => {
      state.resume_node(update.node, began, now)
      return state.accept(update, now, has_spare_memory)
    }
    :resume(began, now) => state.resume(began, now)
    :try_disk => {}
  }

  none
}

fn look_up(state: Registry, question: Question) -> Finding {
  match question {
    :settings => :settings(state.settings)
    :candidates(query, now) => :page(state.candidates(query, now))
    :has_expired(now) => :has_expired(state.has_expired(now))
  }
}

// The engine is never to refuse a command for lack of memory, since only the registry can tell
// whether a summary needs more. `accept` tells it whether there's any to spare.
fn may_grow(_command: Command) -> Bool { false }

// Loads the registry from `folder`, and keeps it for as long as `serve` runs.
pub fn run(folder: Path, serve: concurrent fn() fails error.Error) {
  state_machine.run(
    Engine,
    folder,
    Registry.new,
    config: state_machine.Config<Command> { may_grow },
    execute: execute,
    look_up: look_up,
    serve: serve,
  )
}

// Fails if the server couldn't answer, or couldn't save new settings. It changes nothing.
pub fn check_start(settings: Settings) {
  check_memory()
  if are_new(settings) { write_at_start(:try_disk) }
}

// Saves new settings, which drops the summaries that don't fit them.
pub fn configure(settings: Settings) {
  if are_new(settings) { write_at_start(:configure(settings)) }
}

// With the same settings, a start needn't write, and so it works on a full disk.
fn are_new(settings: Settings) -> Bool {
  state_machine.look_up(Engine, :settings) != :settings(settings)
}

fn write_at_start(take command: Command) {
  _ = write(command, Clock.now()) catch Refusal(_) { panic("only updates are refused") }
}

// Notices stalls, ends outages and clears out expired nodes, until it's canceled.
pub fn keep_leases() {
  _ = tasks.all(outages.watch_for_stalls, end_outages, forget_expired_nodes)
}

// Every command is logged by this, so that a write which fails or hangs is noticed.
fn write(take command: Command, now: Moment) -> Receipt? {
  pending = outages.watch_write(now)
  state_machine.execute(Engine, command) catch error.Error(failure) {
    pending.note_failure()
    fail failure
  }
}

// Keeps trying the disk during an outage, so that leases run again even if no update comes.
fn end_outages() {
  while Outages.on_change().wait_for_item(() => Outages.ongoing()) is :ok(outage) {
    now = Clock.now()
    _ = write(:resume(lease_time(now), now), now) catch _ {
      if Outages.on_change().wait(100ms) is :canceled { return }
      continue
    }

    Outages.end(outage, Reading.now())
  }
}

fn forget_expired_nodes() {
  while tasks.sleep(1s) is :woke {
    // The engine logs a failing disk itself, and the next round tries again.
    forget_expired() catch _ {}
  }
}

// It asks first, so that an idle server writes nothing.
fn forget_expired() {
  if state_machine.look_up(Engine, :has_expired(lease_time(Clock.now()))) is :has_expired(true) {
    now = Clock.now()
    _ = write(:forget_expired(lease_time(now)), now)
  }
}

// `has_memory_for_growth` allows 70% of the memory. Under a small limit, the program itself and
// the log's buffers take most of the rest, so this much more is kept for requests.
const reserved_memory = 2 << 20

// The runtime stops requests if the registry leaves them too little memory. The line is at 75%, and
// not 70%, so that a registry which has filled its memory can start again.
fn check_memory() {
  if serving.lasts_past(75, pages: reserved_memory / 4096) {
    fail config.exit_error(1, "the memory limit is too low for the saved summaries")
  }
}

pub fn accept(update: Update) -> Receipt {
  // **Rule 3.** Every update is sent on, since the registry renews a lease even as it refuses one.
  claim state_machine.execute called
  claim before state_machine.execute<Registry, Command, Question, Receipt?>(_, command) {
    command.update() == update
  }

  // **Rule 7.** `execute` only returns once the command is on disk.
  claim if succeeds {
    last state_machine.execute<Registry, Command, Question, Receipt?> returned receipt
      and receipt == result
  }

  if Outages.ongoing() is not none {
    // The log refuses writes for some 10 ms after one fails, and `end_outages` keeps trying. This
    // waits that out, in case the disk has room by now.
    _ = tasks.sleep(20ms)

    // If the disk takes this update, the outage is to end for the other nodes too.
    Outages.on_change().wake_all()
  }

  has_spare_memory = config.has_memory_for_growth(reserved_memory)
  now = Clock.now()
  write(command_for(update, now, lease_time(now), has_spare_memory), now)
    else panic("an update has a receipt")
}

pub fn candidates(query: Query) -> Page {
  asked_at = lease_time(Clock.now())
  page = candidates_at(query, asked_at)

  // The query may have waited behind a write that then failed or hung.
  judged_at = min(lease_time(Clock.now()), asked_at)
  if judged_at == asked_at { page } else { candidates_at(query, judged_at) }
}

fn candidates_at(query: Query, time: Moment) -> Page {
  :page(page) = state_machine.look_up(Engine, :candidates(query, time))
    else panic("a query is answered with a page")
  page
}
