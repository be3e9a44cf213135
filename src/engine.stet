// Keeps the registry across restarts, by logging each command before it's answered.
import bytes { Bytes }
import error
import server/state_machine
import ./registry { Refusal, Registry, Settings, Update }

type Command = configure(Settings) | accept(Update)
Command is Bytes

pub shared port Engine = state_machine.Machine<Registry, Command, (), (), Refusal, Settings>

fn execute(edit state: Registry, command: Command) fails Refusal {
  match command {
    :configure(settings) => state.configure(settings)
    :accept(update) => state.accept(update)
  }
}

// Loads the registry from `folder`, and keeps it for as long as `serve` runs.
pub fn run(folder: Path, settings: Settings, serve: concurrent fn() fails error.Error) {
  state_machine.run(
    Engine,
    folder,
    Registry.new,
    execute: execute,
    look_up: (state, _) => state.settings,
    serve: () => {
      configure(settings)
      serve()
    },
  )
}

// Writes nothing if the settings haven't changed, so that the server can start on a full disk.
fn configure(settings: Settings) {
  if state_machine.look_up(Engine, ()) == settings { return }
  state_machine.execute(Engine, :configure(settings)) catch Refusal(_) {
    panic("settings are never refused")
  }
}

pub fn accept(update: Update) { state_machine.execute(Engine, :accept(update)) }
