// Keeps track of whether the registry is in an outage, which doesn't count against leases.
//
// One begins with a stop, a failed write or a disk that hangs, and lasts until the engine has saved
// a `:resume`.
import tasks

pub data Outage { began: Moment, failures: Int }

pub type Tracker { current: Outage?, changed: tasks.Notify }

pub shared port Outages = Tracker { ongoing, note_failure, end, on_change }

// A server starts in an outage, and can't tell when that began. Expired nodes are cleared out every
// second, so it takes each one that's still stored to have been listed then.
pub fn Tracker.new() -> Tracker {
  Tracker { current: Outage { began: Moment.epoch(), failures: 0 }, changed: tasks.Notify.new() }
}

fn Tracker.ongoing(self) -> Outage? { @current }

// A write fails some time after it's tried, and later ones may have failed sooner.
fn Tracker.note_failure(edit self, tried_at: Moment) {
  earlier = @current else Outage { began: tried_at, failures: 0 }
  @current = Outage { began: min(earlier.began, tried_at), failures: earlier.failures + 1 }
  @changed.wake_all()
}

// The outage goes on if a write has failed since `seen`.
fn Tracker.end(edit self, seen: Outage) {
  if @current == seen { @current = none }
}

fn Tracker.on_change(self) -> tasks.Notify { @changed }

// The time that leases are judged by. It stands still during an outage.
pub fn lease_time(now: Moment) -> Moment { min(Outages.ongoing()?.began else now, now) }
