// Keeps track of whether the registry is in an outage, which doesn't count against leases.
//
// One begins with a stop, a failed write, a stall or a disk that can't keep up, and lasts until the
// engine has saved a `:resume`.
import runtime
import tasks
import unix { Process }

pub data Outage { began: Moment, failures: Int }

// The wall clock, which also runs while a machine is frozen, and how long the server has computed
// and idled so far. For the rest of the time it has been paused, or stuck in a call to the system.
pub data Reading { at: Moment, computing: Duration, idle: Duration }

pub fn Reading.now() -> Reading {
  Reading {
    at: Clock.now(),
    computing: 1us * (Process.read_clock(:thread) / 1000),
    idle: idle_time(),
  }
}

pub fn idle_time() -> Duration {
  1us * (runtime.read(:idle_micros) else panic("a native build counts this"))
}

const reading_interval = 50ms

// How many writes have been tried, and how many have been saved or have failed, which is in order.
data Writes { tried: Int = 0, settled: Int = 0 }

pub type Tracker {
  current: Outage?,
  changed: tasks.Notify,
  half_lease: Duration,
  last: Reading,
  last_working: Reading,
  writes: Writes = Writes {},
  writes_at_last: Writes = Writes {},
  has_backlog_filled: Bool = false,  // since the last reading
}

pub shared port Outages = Tracker {
  ongoing,
  note_failure,
  end,
  on_change,
  begin_write,
  end_write,
  note_full_backlog,
  read_at,
  note_reading,
}

// A server starts in an outage, and can't tell when that began. Expired nodes are cleared out every
// second, so it takes each one that's still stored to have been listed then.
pub fn Tracker.new(lease: Duration) -> Tracker {
  now = Reading.now()
  Tracker {
    current: Outage { began: Moment.epoch(), failures: 0 },
    changed: tasks.Notify.new(),
    half_lease: lease / 2,
    last: now,
    last_working: now,
  }
}

fn Tracker.ongoing(self) -> Outage? { @current }

// A write fails some time after it's tried, and later ones may have failed sooner.
fn Tracker.note_failure(edit self, tried_at: Moment) {
  earlier = @current else Outage { began: tried_at, failures: 0 }
  @current = Outage { began: min(earlier.began, tried_at), failures: earlier.failures + 1 }
  @changed.wake_all()
}

// The outage goes on if anything has failed since `seen`. The reading comes first, so that the time
// that a `:resume` takes to compute can't begin another.
fn Tracker.end(edit self, seen: Outage, now: Reading) {
  @note_reading(now)
  if @current == seen { @current = none }
}

fn Tracker.on_change(self) -> tasks.Notify { @changed }

fn Tracker.begin_write(edit self) -> Int {
  @writes.tried += 1
  @writes.tried
}

fn Tracker.end_write(edit self, number: Int) { @writes.settled = max(@writes.settled, number) }

fn Tracker.note_full_backlog(edit self) { @has_backlog_filled = true }

fn Tracker.read_at(self) -> Moment { @last.at }

fn Tracker.note_reading(edit self, now: Reading) {
  has_stalled = @has_stalled(now)
  if has_stalled { @note_failure(@last_working.at) }
  if has_stalled or @has_worked(now) { @last_working = now }
  @last = now
  @writes_at_last = @writes
  @has_backlog_filled = false
}

// Computing is ordinary load, unless one piece of it, such as a huge snapshot, takes so long that a
// node that sends twice in each lease could drop out.
fn Tracker.has_stalled(self, now: Reading) -> Bool {
  elapsed = now.at - @last_working.at
  held_up = elapsed - (now.computing - @last_working.computing)
  held_up > min(1s, @half_lease) or (elapsed > @half_lease and @current is none)
}

// Whether the server has been of use for a quarter of the time since the last reading. Being idle
// doesn't count if it was for the disk: the backlog filled, or a write waited and none was settled.
fn Tracker.has_worked(self, now: Reading) -> Bool {
  is_write_stuck = @writes.settled == @writes_at_last.settled < @writes_at_last.tried
  idle = if is_write_stuck or @has_backlog_filled { 0s } else { now.idle - @last.idle }
  (now.computing - @last.computing + idle) * 4 >= now.at - @last.at
}

// Hold this for as long as a write waits for the disk.
pub unique type PendingWrite { number: Int } cleanup Outages.end_write(number)

pub fn pending_write() -> PendingWrite { PendingWrite { number: Outages.begin_write() } }

// The time that leases are judged by. It stands still during an outage. Any task may be the first
// to run after a stall, so this looks for one itself. `now` has to be fresh from the clock.
pub fn lease_time(now: Moment) -> Moment {
  if not 0s <= now - Outages.read_at() < reading_interval { Outages.note_reading(Reading.now()) }
  min(Outages.ongoing()?.began else now, now)
}

// Takes readings while no request does, so that a gap between two is a stall. Runs until canceled.
pub fn watch_for_stalls() {
  while tasks.sleep(reading_interval) is :woke { _ = lease_time(Clock.now()) }
}
