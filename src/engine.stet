// Keeps the registry across restarts, by logging each command before it's answered.
import bytes { Bytes }
import error
import tasks
import server/config
import server/state_machine
import ./registry { Page, Query, Refusal, Registry, Settings, Update }

pub type Command =
  | configure(Settings)
  | accept(Update, Moment)
  | forget_expired(Moment)
  | accept_without_growth(Update, Moment)

Command is Bytes

type Question = settings | candidates(Query, Moment) | has_expired(Moment)
type Finding = settings(Settings) | page(Page) | has_expired(Bool)

pub shared port Engine = state_machine.Machine<Registry, Command, Question, (), Refusal, Finding>

pub fn command_for(update: Update, now: Moment, has_spare_memory: Bool) -> Command {
  if has_spare_memory { :accept(update, now) } else { :accept_without_growth(update, now) }
}

pub fn execute(edit state: Registry, command: Command) fails Refusal {
  match command {
    :configure(settings) => state.configure(settings)
    :accept(update, now) => state.accept(update, now, has_spare_memory: true)
    :accept_without_growth(update, now) => state.accept(update, now, has_spare_memory: false)
    :forget_expired(now) => state.forget_expired(now)
  }
}

fn look_up(state: Registry, question: Question) -> Finding {
  match question {
    :settings => :settings(state.settings)
    :candidates(query, now) => :page(state.candidates(query, now))
    :has_expired(now) => :has_expired(state.has_expired(now))
  }
}

// The engine is never to refuse a command for lack of memory, since only the registry can tell
// whether a summary needs more. `accept` tells it whether there's any to spare.
fn may_grow(_command: Command) -> Bool { false }

// Loads the registry from `folder`, and keeps it for as long as `serve` runs.
pub fn run(folder: Path, settings: Settings, serve: concurrent fn() fails error.Error) {
  state_machine.run(
    Engine,
    folder,
    Registry.new,
    config: state_machine.Config<Command> { may_grow },
    execute: execute,
    look_up: look_up,
    serve: () => {
      configure(settings)
      tasks.cancel_when(serve, forget_expired_nodes)
    },
  )
}

// Writes nothing if the settings haven't changed, so that the server can start on a full disk.
fn configure(settings: Settings) {
  if state_machine.look_up(Engine, :settings) == :settings(settings) { return }
  state_machine.execute(Engine, :configure(settings)) catch Refusal(_) {
    panic("settings are never refused")
  }
}

fn forget_expired_nodes() {
  while tasks.sleep(1s) is :woke {
    // The engine logs a failing disk itself, and the next round tries again.
    forget_expired(Clock.now()) catch _ {}
  }
}

// It asks first, so that an idle server writes nothing.
fn forget_expired(now: Moment) {
  if state_machine.look_up(Engine, :has_expired(now)) is :has_expired(true) {
    state_machine.execute(Engine, :forget_expired(now))
  }
}

// `has_memory_for_growth` allows 70% of the memory. Under a small limit, the program itself and
// the log's buffers take most of the rest, so this much more is kept for requests.
const reserved_memory = 2 << 20

pub fn accept(update: Update) {
  // **Rule 3.** Every update is sent on, since the registry renews a lease even as it refuses one.
  claim state_machine.execute called
  claim before state_machine.execute<Registry, Command, Question, ()>(_, command) {
    command is :accept(sent, _) | :accept_without_growth(sent, _) and sent == update
  }

  // **Rule 7.** `execute` only returns once the command is on disk.
  claim if succeeds { state_machine.execute returned _ }

  has_spare_memory = config.has_memory_for_growth(reserved_memory)
  state_machine.execute(Engine, command_for(update, Clock.now(), has_spare_memory))
}

pub fn candidates(query: Query) -> Page {
  :page(page) = state_machine.look_up(Engine, :candidates(query, Clock.now()))
    else panic("a query is answered with a page")
  page
}
