// Keeps the registry across restarts, by logging each command before it's answered.
import bytes { Bytes }
import error
import server/state_machine
import ./registry { Page, Query, Refusal, Registry, Settings, Update }

type Command = configure(Settings) | accept(Update)
Command is Bytes

type Question = settings | candidates(Query)
type Finding = settings(Settings) | page(Page)

pub shared port Engine = state_machine.Machine<Registry, Command, Question, (), Refusal, Finding>

fn execute(edit state: Registry, command: Command) fails Refusal {
  match command {
    :configure(settings) => state.configure(settings)
    :accept(update) => state.accept(update)
  }
}

fn look_up(state: Registry, question: Question) -> Finding {
  match question {
    :settings => :settings(state.settings)
    :candidates(query) => :page(state.candidates(query))
  }
}

// Loads the registry from `folder`, and keeps it for as long as `serve` runs.
pub fn run(folder: Path, settings: Settings, serve: concurrent fn() fails error.Error) {
  state_machine.run(Engine, folder, Registry.new, execute: execute, look_up: look_up, serve: () => {
    configure(settings)
    serve()
  })
}

// Writes nothing if the settings haven't changed, so that the server can start on a full disk.
fn configure(settings: Settings) {
  if state_machine.look_up(Engine, :settings) == :settings(settings) { return }
  state_machine.execute(Engine, :configure(settings)) catch Refusal(_) {
    panic("settings are never refused")
  }
}

pub fn accept(update: Update) { state_machine.execute(Engine, :accept(update)) }

pub fn candidates(query: Query) -> Page {
  :page(page) =
    state_machine.look_up(Engine, :candidates(query)) else panic("a query is answered with a page")
  page
}
