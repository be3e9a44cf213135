// Each kind of outage, and that it doesn't count against a lease.
import tasks
import server/scenarios { becomes_true, kill, move_clock, set_disk_fault, start, wait }
import ../main { with_server }
import ../wire { counters_of, delta, leave, positions, query, summary }
import ./helpers { Stop, pause, send, stop, usual_part, usual_summary, wait_until }

with scenarios

// Sends one every half second. `version` is that of the node's last accepted update.
fn send_heartbeats(node: Str, version: u64, lasting: Duration) {
  began = Clock.now()
  for count in 1..=lasting.ms() / 500 {
    wait_until(began + 500ms * count)
    next = version + u64(count)
    expect send(delta(node, next, base: next - 1)) == "accepted"
  }
}

test "the time that the server is down doesn't count against a lease" {
  with_server(["--lease", "2s"], () => {
    expect send(usual_summary("mail", "gone", 1)) == "accepted"
    wait(4.5s)
    for node in ["a", "b"] { expect send(usual_summary("mail", node, 1)) == "accepted" }

    stop(each(Stop.all))
    wait(5s)
    start([])
    expect send(query("mail")) == "[a, b]"
    expect send(delta("a", 2, base: 1)) == "accepted"
    send_heartbeats("a", 2, lasting: 2s)
    expect send(query("mail")) == "[a]"
  })
}

test "a node that dropped out just before one outage isn't brought back by the next" {
  with_server(["--lease", "2s"], () => {
    expect send(usual_summary("mail", "gone", 1)) == "accepted"
    wait(2s)
    set_disk_fault(:full)
    expect send(usual_summary("mail", "a", 1)) == "unavailable"
    wait(5s)
    expect send(query("mail")) == "[]"
    set_disk_fault(:ok)
    expect send(usual_summary("mail", "a", 1)) == "accepted"
    kill()
    start([])
    expect send(query("mail")) == "[a]"
  })
}

test "an outage doesn't count against the time that a leave is remembered" {
  with_server(["--lease", "2s"], () => {
    expect send(leave("a", 2)) == "left"
    wait(1s)
    match each(0..3) {
      0 => {
        stop(each(Stop.all))
        wait(5s)
        start([])
      }
      1 => {
        set_disk_fault(:full)
        expect send(usual_summary("mail", "a", 1)) == "unavailable"
        wait(5s)
        set_disk_fault(:ok)
      }
      else => {
        pause(5s)
        wait(5s)
      }
    }

    for _ in 0..2 {
      expect send(usual_summary("mail", "a", 1)) == "out_of_order 2"
      wait(1.5s)
    }

    expect send(usual_summary("mail", "a", 1)) == "accepted"
  })
}

// ## A full disk

test "on a full disk, updates are refused and queries go on, even after a restart" {
  with_server(() => {
    expect send(summary("ann", 1, counters_of(["mail"]))) == "accepted"
    removal = delta("ann", 2, 1, down: positions("mail"))
    set_disk_fault(:full)
    if each(false, true) {
      kill()
      start([])
    }

    expect send(removal) == "unavailable"
    expect send(query("mail")) == "[ann]"
    set_disk_fault(:ok)
    expect becomes_true(10s, () => send(removal) == "accepted")
    expect send(query("mail")) == "[]"
  })
}

test "the time that the disk is full doesn't count against a lease" {
  with_server(["--lease", "2s"], () => {
    for node in ["a", "b"] { expect send(usual_summary("mail", node, 1)) == "accepted" }

    addition = delta("a", 2, base: 1, up: positions("web", 1024, 7))
    set_disk_fault(:full)
    began = Clock.now()
    for count in 1..=10 {
      wait_until(began + 500ms * count)
      expect send(addition) == "unavailable"
      expect send(query("mail")) == "[a, b]"
    }

    set_disk_fault(:ok)
    expect send(addition) == "accepted"
    expect send(query("web")) == "[a]"
    send_heartbeats("a", 2, lasting: 2s)
    expect send(query("mail")) == "[a]"
  })
}

test "a node stays listed after a start on a full disk" {
  with_server(["--lease", "2s"], () => {
    expect send(usual_summary("mail", "a", 1)) == "accepted"
    stop(each(Stop.all))
    wait(5s)
    set_disk_fault(:full, optional: true)
    start([])
    expect send(query("mail")) == "[a]"
    wait(3s)
    expect send(query("mail")) == "[a]"
  })
}

test "leases run again once the disk has room, even if no update comes" {
  with_server(["--lease", "2s"], () => {
    expect send(usual_summary("mail", "a", 1)) == "accepted"
    set_disk_fault(:full)
    expect send(delta("a", 2, base: 1)) == "unavailable"
    wait(5s)
    set_disk_fault(:ok)
    wait(1.9s)
    expect send(query("mail")) == "[a]"
    wait(200ms)
    expect send(query("mail")) == "[]"
  })
}

test "a query that waits behind a failing write lists the nodes that were listed at that write" {
  with_server(["--lease", "2s"], () => {
    lease_ends = Clock.now() + 2s
    expect send(usual_summary("mail", "a", 1)) == "accepted"
    set_disk_fault(:full)
    wait_until(lease_ends - 10ms)
    replies = tasks.all(
      () => send(usual_summary("mail", "b", 1), client: "b"),
      () => {
        _ = tasks.sleep(20ms)
        send(query("mail"))
      },
    )
    expect replies == ("unavailable", "[a]")
  })
}

test "waiting parts outlast a full disk, and a part that it refuses isn't counted" {
  with_server(["--lease", "2s"], () => {
    expect send(usual_part(["mail"], "a", 1, 0, 3)) == "W 2"
    set_disk_fault(:full)
    expect send(usual_part(["mail"], "a", 1, 1, 3)) == "unavailable"
    wait(5s)
    set_disk_fault(:ok)
    expect send(usual_part(["mail"], "a", 1, 2, 3)) == "W 1"
    expect send(usual_part(["mail"], "a", 1, 1, 3)) == "accepted"
    expect send(query("mail")) == "[a]"
  })
}

test "a leave waits out a full disk, and the outage's end doesn't bring its node back" {
  with_server(["--lease", "2s"], () => {
    for node in ["a", "b"] { expect send(usual_summary("mail", node, 1)) == "accepted" }

    set_disk_fault(:full)
    expect send(leave("a", 2)) == "unavailable"
    wait(5s)
    expect send(query("mail")) == "[a, b]"
    set_disk_fault(:ok)
    expect send(leave("a", 2)) == "left"
    expect send(query("mail")) == "[b]"

    stop(each(Stop.all))
    start([])
    expect send(query("mail")) == "[b]"
  })
}

// ## Stalls

test "a sync that hangs is an outage, however many requests wait for it" {
  with_server(["--lease", "3s"], () => {
    for node in ["a", "b"] { expect send(usual_summary("mail", node, 1)) == "accepted" }

    is_busy = each(false, true)
    set_disk_fault(:slow(6s))
    _ = tasks.map_index(if is_busy { 110 } else { 1 }, i => {
      for _ in 0..10 {
        _ = send(delta("other", 2, base: 1), "other-{i}", timeout: 10ms)
      }
    })

    set_disk_fault(:ok)
    for attempt in 0..7 {
      next_attempt = Clock.now() + 1s
      reply = send(delta("a", 2, base: 1), "a-{attempt}", timeout: 500ms)
      expect reply is "accepted" | "no reply"
      wait_until(next_attempt)
    }

    expect send(query("mail")) == "[a, b]"
  })
}

test "the time that the server is paused doesn't count against a lease" {
  with_server(["--lease", "2s"], () => {
    for node in ["a", "b"] { expect send(usual_summary("mail", node, 1)) == "accepted" }

    pause(4s)
    for attempt in 0..4 {
      expect send(delta("a", 2, base: 1), "a-{attempt}", timeout: 990ms) == "no reply"
    }

    expect send(delta("a", 2, base: 1)) == "accepted"
    expect send(query("mail")) == "[a, b]"
    send_heartbeats("a", 2, lasting: 2.5s)
    expect send(query("mail")) == "[a]"
  })
}

test "a pause of under a second is only an outage if it's over half of the lease" {
  lease: Duration = each(1s, 2s)
  with_server(["--lease", "{lease}"], () => {
    expect send(usual_summary("mail", "a", 1)) == "accepted"
    wait(lease - 700ms)
    pause(800ms)
    expect send(query("mail")) == if lease == 1s { "[a]" } else { "[]" }
  })
}

test "a query that waits out a pause lists just the nodes that were listed when it began" {
  with_server(["--lease", "2s"], () => {
    expect send(usual_summary("mail", "gone", 1)) == "accepted"
    wait(each(2s, 4.5s))
    expect send(usual_summary("mail", "a", 1)) == "accepted"
    pause(4s)
    expect send(query("mail"), timeout: 5s) == "[a]"
  })
}

test "a clock that jumps forward by over a second counts as a pause" {
  with_server(() => {
    expect send(summary("ann", 1, counters_of(["mail"]))) == "accepted"
    move_clock(each(1.1s, 1h))
    wait(29.5s)
    expect send(query("mail")) == "[ann]"
    wait(1s)
    expect send(query("mail")) == "[]"
  })
}
