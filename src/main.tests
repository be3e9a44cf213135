// Starts that fail, and starts with new settings. These tests, and those in scenes/, run the real
// main on a simulated network, disk and clock.
import runtime
import server/scenarios { kill, send_sigterm, set_disk_fault, start, wait }
import ./wire { counters_of, delta, leave, part, query, summary }
import ./scenes/helpers {
  Stop, empty, first_used, lease_given, send, stop, usual_part, usual_summary,
}

with scenarios

pub fn with_server(options: [Str] = [], scenario: fn()) {
  key_setting = "REGISTRY_KEY={wire.key_in_hex}"
  scenarios.run(main, settings: [key_setting[..], "--listen", "127.0.0.1:8090"] + options, scenario)
}

// ## Starts that fail

test "the server doesn't start without a key" {
  key_setting = each("REGISTRY_KEY=", "REGISTRY_KEY=secret")
  scenarios.run(main, autostart: false, settings: [key_setting], () => {
    result = scenarios.run_command("--listen 127.0.0.1:8090")
    expect result.exit_code == 2 and result.stderr.contains("REGISTRY_KEY")
  })
}

// Each of these drops every summary, if the start succeeds.
const drastic_starts: List<Text> = [
  "REGISTRY_KEY=abababababababababababababababab --listen 127.0.0.1:8090",
  "--listen 127.0.0.1:8090 --budget 0",
]

test "a start that finds its port in use leaves the summaries as they were" {
  with_server(() => {
    expect send(usual_summary("mail", "a", 1)) == "accepted"
    send_sigterm()
    scenarios.udp_listen_at("something-else", 8090)
    for command in drastic_starts { expect scenarios.run_command(command).exit_code == 1 }

    scenarios.close("something-else")
    start([])
    expect send(query("mail")) == "[a]"
    expect send(delta("a", 2, base: 1)) == "accepted"
  })
}

type Obstacle = full_disk | failing_disk | slow_disk | low_memory

test "whatever ends a start before it listens, the summaries stay as they were" {
  obstacle = each(Obstacle.all)
  good_syncs = if obstacle is :failing_disk | :slow_disk { each(0..9) } else { 0 }
  with_server(() => {
    expect send(usual_summary("mail", "a", 1)) == "accepted"
    stop(each(Stop.all))
    match obstacle {
      :full_disk => set_disk_fault(:full, optional: true)
      :failing_disk => set_disk_fault(:error_after(good_syncs), optional: true)
      :slow_disk => set_disk_fault(:slow(1s), optional: true)
      :low_memory => runtime.simulate_memory_shortage(true)
    }

    // On the slow disk, it's killed in the middle of one of its syncs.
    attempt = scenarios.start_command(drastic_starts[each(0..2)])
    patience = if obstacle is :slow_disk { 1s * good_syncs + 500ms } else { 5s }
    if attempt.wait_for_exit(patience) is none { attempt.signal(:kill) }
    set_disk_fault(:ok)
    runtime.simulate_memory_shortage(false)
    start([])
    if obstacle is :full_disk | :low_memory { expect attempt.exit_code() == 1 }
    if not attempt.stdout().contains("listening on") {
      expect send(query("mail")) == "[a]"
      expect send(delta("a", 2, base: 1)) == "accepted"
    }
  })
}

// ## New settings

test "a new key drops every summary, and refuses a node that still has the old one" {
  with_server(() => {
    expect send(summary("ann", 1, counters_of(["mail"]))) == "accepted"
    kill()
    start(["REGISTRY_KEY={wire.other_key_in_hex}"])
    expect send(summary("ann", 2, counters_of(["mail"]))) == "bad_signature"
    kill()
    start(["REGISTRY_KEY={wire.key_in_hex}"])
    expect send(query("mail")) == "[]"
  })
}

test "a new key drops split summaries and waiting parts" {
  with_server(() => {
    for number in 0..2 { _ = send(usual_part(["mail"], "a", 1, number, 2)) }

    expect send(usual_part(["mail"], "a", 2, 0, 2)) == "W 1"
    start(["REGISTRY_KEY={wire.other_key_in_hex}"])
    start(["REGISTRY_KEY={wire.key_in_hex}"])
    expect send(query("mail")) == "[]"
    expect send(usual_part(["mail"], "a", 2, 1, 2)) == "W 1"
  })
}

test "a leave is remembered for as long as it was to be, despite a new key and a shorter lease" {
  with_server(() => {
    expect send(leave("a", 5)) == "left"
    stop(each(Stop.all))
    start(["REGISTRY_KEY={wire.other_key_in_hex}", "--listen", "127.0.0.1:8090", "--lease", "1s"])
    wait(2s)
    expect send(wire.signed_with_other_key(usual_summary("mail", "a", 5))) == "out_of_order 5"
    expect lease_given(wire.signed_with_other_key(usual_summary("mail", "a", 6))) == 1000
  })
}

test "a restart with a lower budget drops the summaries that are over it" {
  with_server(["--budget", "1"], () => {
    expect send(summary("ann", 1, [1], 1)) == "accepted"
    expect send(summary("bo", 1, counters_of(["mail"]))) == "accepted"
    expect send(query("mail")) == "[ann, bo]"
    kill()
    start(["--listen", "127.0.0.1:8090", "--budget", "0.5"])
    expect send(query("mail")) == "[bo]"
  })
}

test "a restart with a lower budget drops a whole summary if any of its parts is over it" {
  with_server(["--budget", "0.25"], () => {
    mail = counters_of(["mail"], 16, 1)
    expect send(part("a", 1, 0, 2, mail, 1)) == "W 1"
    expect send(part("a", 1, 1, 2, first_used(4, size: 16), 1)) == "accepted"
    expect send(summary("b", 1, mail, 1)) == "accepted"
    expect send(query("mail")) == "[a, b]"
    stop(each(Stop.all))
    start(["--listen", "127.0.0.1:8090", "--budget", "0.2"])
    expect send(query("mail")) == "[b]"
  })
}

test "a new lease applies to each node from its next update" {
  with_server(() => {
    for node in ["ann", "bo"] {
      expect send(summary(node, 1, counters_of(["mail"]))) == "accepted"
    }

    start(["--listen", "127.0.0.1:8090", "--lease", "5s"])
    expect send(delta("bo", 2, base: 1)) == "accepted"
    wait(4s)
    expect send(query("mail")) == "[ann, bo]"
    wait(1s)
    expect send(query("mail")) == "[ann]"
  })
}

test "a restart gives a node the whole lease that it was last told, whatever the setting is now" {
  with_server(() => {
    expect send(summary("ann", 1, counters_of(["mail"]))) == "accepted"
    wait(10s)
    how = each(Stop.all)
    lease = each("5s", "1h")
    for _ in 0..2 {
      stop(how)
      wait(40s)
      start(["--listen", "127.0.0.1:8090", "--lease", lease])
    }

    wait(29s)
    expect send(query("mail")) == "[ann]"
    wait(1s)
    expect send(query("mail")) == "[]"
  })
}

test "a lower limit on nodes drops nobody, even from a snapshot, and keeps new nodes out" {
  with_server(() => {
    for node in ["ann", "bo"] {
      expect send(summary(node, 1, counters_of(["mail"]))) == "accepted"
    }

    for _ in 0..2 {
      start(["--listen", "127.0.0.1:8090", "--max-nodes", "1"])
      expect send(query("mail")) == "[ann, bo]"
      expect send(summary("cy", 1, empty)) == "registry_full"
    }

    expect send(summary("bo", 2, empty)) == "accepted"
  })
}
