// Whole fleets that keep sending through generated outages, and on a slow disk.
import server/scenarios { becomes_true, set_disk_fault, start, wait }
import ../main { with_server }
import ../wire { delta, query, summary }
import ./helpers { Stop, pause, send, stop, usual_summary, wait_until }

with scenarios

// ## A series of outages

type Trouble =
  | down(Stop)
  | restart_on_full_disk(Stop)
  | full_disk
  | failing_disk
  | paused
  | hung_sync

type Seconds = Int where 0 <= it <= 9
data Spell { works_for: Seconds, trouble: Trouble, lasts: Seconds }
type Spells = List<Spell> where it.size <= 3

const fleet_lease = 6s

// A node that sent one summary. It has to be listed until one time, and mustn't be after the other.
data SilentNode { name: Text, listed_until: Moment, gone_after: Moment }

// These nodes, and one called `steady`. That sends every few seconds, whatever the server is doing.
data Fleet { silent: List<SilentNode> = [], next_heartbeat: Moment, version: u64 = 1 }

// `outage` is when the one that's going on began.
fn Fleet.check_listing(self, outage: Moment?) {
  before = Clock.now()
  listed = send(query("mail"))
  expect listed.contains("steady")
  for node in @silent {
    if (outage else Clock.now()) <= node.listed_until { expect listed.contains(node.name) }
    if (outage.map(began => began - 2s) else before) > node.gone_after {
      expect not listed.contains(node.name)
    }
  }
}

// The heartbeats are whole summaries, so that none depends on the one before.
fn Fleet.run_for(edit self, time: Seconds, is_server_up: Bool, each_second: fn(Fleet)) {
  for _ in 0..time {
    began = Clock.now()
    if began >= @next_heartbeat {
      @next_heartbeat = began + 3.5s
      @version += 1
      if is_server_up {
        _ = send(usual_summary("mail", "steady", @version), "steady-{@version}")
      }
    }

    each_second(self)
    wait_until(began + 1s)
  }
}

fn Fleet.add_silent_node(edit self) {
  name = "silent-{@silent.size}"
  listed_until = Clock.now() + fleet_lease
  expect becomes_true(5s, () => send(usual_summary("mail", name, 1), timeout: 5s) == "accepted")
  @silent.push(SilentNode { name, listed_until, gone_after: Clock.now() + fleet_lease })
}

fn Fleet.go_through_outage(edit self, trouble: Trouble, lasts: Seconds) {
  began = Clock.now()
  match trouble {
    :down(how) => {
      stop(how)
      @run_for(lasts, is_server_up: false, _ => {})
      start([])
      @check_listing(began)
    }
    :restart_on_full_disk(how) => {
      stop(how)
      set_disk_fault(:full, optional: true)
      start([])
      @run_for(lasts, is_server_up: true, fleet => fleet.check_listing(began))
    }
    :full_disk | :failing_disk => {
      set_disk_fault(if trouble is :full_disk { :full } else { :error })

      // The log keeps trying a failed sync for a second before it gives up.
      expect send(delta("nobody", 2, base: 1), timeout: 2s) == "unavailable"
      @run_for(lasts, is_server_up: true, fleet => {
        if trouble is :full_disk { fleet.check_listing(began) }
      })
    }
    :paused => {
      // What's sent meanwhile is lost, as it is once the socket's buffer is full.
      pause(1s * lasts + 1.05s)
      @run_for(lasts, is_server_up: false, _ => {})
      wait(1.05s)
      @check_listing(began)
    }
    :hung_sync => {
      set_disk_fault(:slow(1s * lasts + 1.2s))
      expect send(delta("nobody", 2, base: 1), "nobody-{@silent.size}") == "no reply"
      set_disk_fault(:ok)
      wait(1s * lasts + 200ms)
      @check_listing(began)
    }
  }

  set_disk_fault(:ok)
  @count_outage(began, Clock.now() - began)
}

// Allows each node anything from the time that it had left to its whole lease.
fn Fleet.count_outage(edit self, began: Moment, length: Duration) {
  @add_silent_node()
  for edit node in @silent[..@silent.size - 1] {
    if began <= node.listed_until { node.listed_until += length }
    if began - 2s <= node.gone_after { node.gone_after = Clock.now() + fleet_lease }
  }
}

fn check_fleet_through(spells: [Spell]) {
  with_server(["--lease", "{fleet_lease}"], () => {
    expect send(usual_summary("mail", "steady", 1)) == "accepted"
    var fleet = Fleet { next_heartbeat: Clock.now() }
    fleet.add_silent_node()
    for spell in spells {
      fleet.run_for(spell.works_for, is_server_up: true, now => now.check_listing(none))
      fleet.go_through_outage(spell.trouble, spell.lasts)
    }

    fleet.run_for(8, is_server_up: true, now => now.check_listing(none))
  })
}

test "through any outages, a node that sends stays listed, and a silent one drops out on time" (
  spells: Spells,
) {
  check_fleet_through(spells)
}

test "that holds for a pause or a hung sync of any length, wherever it falls in a lease" {
  trouble: Trouble = each(:paused, :hung_sync)
  check_fleet_through([Spell { works_for: each(0, 3, 5, 9), trouble, lasts: each(0, 2, 9) }])
}

// ## A slow disk

// Each node of a crowd repeats one heartbeat every second, so one that drops out stays out.
fn send_for(seconds: Int, datagrams: [List<u8>]) {
  :ok(socket) = Udp.connect("127.0.0.1", 8090) else panic("that needs no answer")
  began = Clock.now()
  for tick in 0..seconds * 20 {
    for at in tick % 20..datagrams.size by 20 { _ = Udp.write(socket, datagrams[at]) }

    wait_until(began + 50ms * (tick + 1))
  }
}

fn all_listed(service: Str, after: Str = "") -> List<Text> {
  page = send(query(service, after, size: 4200), "lister")
  expect page.starts_with("[")
  names =
    page[1..].cut(']').0.split_text(", ").filter(name => not name.is_empty()).map(name => copy name)
  if page.ends_with("more") { names + all_listed(service, names[names.size - 1]) } else { names }
}

// Returns whether a node that's silent throughout is still listed at the end.
fn check_crowd(size: Int, sync_time: Duration) -> Bool {
  var is_silent_one_listed = false
  with_server(["--lease", "3s", "--budget", "1"], () => {
    nodes = List.filled_by(size, number => number.zero_pad(4))
    send_for(1, nodes.map(node => summary(node, 1, [1], 1)))
    expect send(summary("silent", 1, [1], 1)) == "accepted"
    heartbeats = nodes.map(node => delta(node, 2, base: 1))
    set_disk_fault(:slow(sync_time))
    send_for(5, heartbeats)
    set_disk_fault(:ok)
    send_for(2, heartbeats)
    listed = all_listed("mail")
    expect listed.count(node => node != "silent") == size
    is_silent_one_listed = listed.has("silent")
  })

  is_silent_one_listed
}

type CrowdSize = Int where 1 <= it <= 4
type SyncTenths = Int where 1 <= it <= 15

test "however slow the disk and however many nodes keep sending, none of them drops out" (
  thousands: CrowdSize,
  tenths: SyncTenths,
) {
  set_time_limit(120s)
  _ = check_crowd(thousands * 1000, 100ms * tenths)
}

test "a slow disk is an outage just if the server can't take what's sent" {
  set_time_limit(120s)
  (size, sync_time, is_outage) =
    each((3000, 500ms, true), (3000, 900ms, true), (3000, 100ms, false), (20, 900ms, false))
  expect check_crowd(size, sync_time) == is_outage
}
