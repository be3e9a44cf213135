// Decides whether the registry is in an outage, which doesn't count against leases. Other modules
// only tell it what they're waiting for, and ask for the `lease_time`.
//
// A server starts in an outage. Any of these troubles begins another, or keeps one going:
// - A write fails (`watch_write`).
// - The disk is too slow to make room for the next request (`watch_backlog`).
// - The server is paused, stuck or mostly waiting for the disk, for too long (`has_stalled`).
//
// It lasts until the engine has saved a `:resume` with no new trouble meanwhile.
import runtime
import tasks
import unix { Process }
import ./backlog { Share }

// README.md's limits on outages come from these five.
const reading_interval = 50ms
const longest_ordinary_delay = 1s

// A server that's of use for less than this much of the time is being held up.
const least_useful_percent = 25

// A burst or a flood can fill the backlog, but an ordinary disk makes room in it sooner than this.
const slow_turn = 50ms

// If the server idles for longer than this in a slow turn, the cause is the disk, and not its load.
const most_idle_under_load = slow_turn / 2

// `troubles` counts them, so that `end` can tell whether there's been a new one.
pub data Outage { began: Moment, troubles: Int }

// The wall clock, which also runs while a machine is frozen, and how long the server has computed
// and idled so far. For the rest of the time it has been paused, or stuck in a call to the system.
pub data Reading { at: Moment, computing: Duration, idle: Duration }

pub fn Reading.now() -> Reading {
  Reading {
    at: Clock.now(),
    computing: 1us * (Process.read_clock(:thread) / 1000),
    idle: idle_time(),
  }
}

// A later runtime may drop `:idle_micros` (`stet doc net.Metric`). Telling a slow disk from load,
// or a pause from a quiet spell, would then need another measure.
fn idle_time() -> Duration {
  1us * (runtime.read(:idle_micros) else panic("a native build counts this"))
}

// How many writes have been tried, and how many have been saved or have failed, which is in order.
data Writes { tried: Int = 0, settled: Int = 0 }

pub type Tracker {
  current: Outage?,
  changed: tasks.Notify,
  half_lease: Duration,
  last: Reading,
  last_working: Reading,
  writes: Writes = Writes {},
  writes_at_last: Writes = Writes {},
  has_backlog_filled: Bool = false,  // since the last reading
}

pub shared port Outages = Tracker {
  ongoing,
  note_trouble,
  end,
  on_change,
  begin_write,
  end_write,
  note_full_backlog,
  read_at,
  note_reading,
}

// A server can't tell when the outage that it starts in began. Expired nodes are cleared out every
// second, so it takes each one that's still stored to have been listed then.
pub fn Tracker.new(lease: Duration) -> Tracker {
  now = Reading.now()
  Tracker {
    current: Outage { began: Moment.epoch(), troubles: 0 },
    changed: tasks.Notify.new(),
    half_lease: lease / 2,
    last: now,
    last_working: now,
  }
}

fn Tracker.ongoing(self) -> Outage? { @current }

// A trouble is only noticed some time after it begins, and later ones may have been noticed sooner.
fn Tracker.note_trouble(edit self, began: Moment) {
  earlier = @current else Outage { began, troubles: 0 }
  @current = Outage { began: min(earlier.began, began), troubles: earlier.troubles + 1 }
  @changed.wake_all()
}

// The outage goes on if there's been any trouble since `seen`. The reading comes first, so that the
// time that a `:resume` takes to compute can't begin another.
fn Tracker.end(edit self, seen: Outage, now: Reading) {
  @note_reading(now)
  if @current == seen { @current = none }
}

fn Tracker.on_change(self) -> tasks.Notify { @changed }

// The time that leases are judged by. It stands still during an outage. Any task may be the first
// to run after a stall, so this looks for one itself. `now` has to be fresh from the clock.
pub fn lease_time(now: Moment) -> Moment {
  if not 0s <= now - Outages.read_at() < reading_interval { Outages.note_reading(Reading.now()) }
  min(Outages.ongoing()?.began else now, now)
}

// ## Writes

pub unique type PendingWrite { number: Int, tried_at: Moment } cleanup Outages.end_write(number)

// Hold the result for as long as the write waits for the disk, and tell it if the write fails.
pub fn watch_write(now: Moment) -> PendingWrite {
  PendingWrite { number: Outages.begin_write(), tried_at: now }
}

pub fn PendingWrite.note_failure(self) { Outages.note_trouble(@tried_at) }

fn Tracker.begin_write(edit self) -> Int {
  @writes.tried += 1
  @writes.tried
}

fn Tracker.end_write(edit self, number: Int) { @writes.settled = max(@writes.settled, number) }

// ## A full backlog

// Waits for a share of a full backlog. No node is heard meanwhile, so a disk that makes this last
// is as bad as one that fails. Returns none if it's canceled.
pub fn watch_backlog(wait_for_share: fn() -> tasks.Next<Share>) -> Share? {
  while not tasks.is_canceled() {
    Outages.note_full_backlog()
    since = Clock.now()
    idle_before = idle_time()
    turn = tasks.limit_waits(slow_turn, wait_for_share)
    if take turn is :ok(share) { return share }
    if idle_time() - idle_before > most_idle_under_load { Outages.note_trouble(since) }
  }

  none
}

fn Tracker.note_full_backlog(edit self) { @has_backlog_filled = true }

// ## Stalls

// Takes readings while no request does, so that a gap between two is a stall. Runs until canceled.
pub fn watch_for_stalls() {
  while tasks.sleep(reading_interval) is :woke { _ = lease_time(Clock.now()) }
}

fn Tracker.read_at(self) -> Moment { @last.at }

fn Tracker.note_reading(edit self, now: Reading) {
  has_stalled = @has_stalled(now)
  if has_stalled { @note_trouble(@last_working.at) }
  if has_stalled or @has_worked(now) { @last_working = now }
  @last = now
  @writes_at_last = @writes
  @has_backlog_filled = false
}

// Computing is ordinary load, unless one piece of it, such as a huge snapshot, takes so long that a
// node that sends twice in each lease could drop out.
fn Tracker.has_stalled(self, now: Reading) -> Bool {
  elapsed = now.at - @last_working.at
  held_up = elapsed - (now.computing - @last_working.computing)
  held_up > min(longest_ordinary_delay, @half_lease) or (elapsed > @half_lease and @current is none)
}

// Whether the server has been of use for enough of the time since the last reading. Being idle
// doesn't count if it was for the disk: the backlog filled, or a write waited and none was settled.
fn Tracker.has_worked(self, now: Reading) -> Bool {
  is_write_stuck = @writes.settled == @writes_at_last.settled < @writes_at_last.tried
  idle = if is_write_stuck or @has_backlog_filled { 0s } else { now.idle - @last.idle }
  useful = now.computing - @last.computing + idle
  useful * 100 >= (now.at - @last.at) * least_useful_percent
}
