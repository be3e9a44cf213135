// What's kept through a stop, a crash or an upgrade.
import server/scenarios { checkpoint, start, start_build }
import ../main { with_server }
import ../wire { counters_of, delta, leave, positions, query, summary }
import ./helpers {
  Stop, empty, lease_given, send, services_listing, stop, usual_part, usual_summary,
}

with scenarios

test "a summary outlasts a kill, a power failure and a shutdown" {
  with_server(() => {
    expect send(summary("ann", 5, counters_of(["mail"]))) == "accepted"
    since = checkpoint()
    how = each(Stop.all)
    stop(how)
    if how is :sigterm { expect since.exit_codes() == [0] }
    start([])
    expect send(query("mail")) == "[ann]"
    expect send(summary("ann", 4, empty)) == "out_of_order 5"
  })
}

test "a new build goes on from a snapshot, with each node's counters, version and last update" {
  with_server(() => {
    last = delta("ann", 6, base: 5, up: [9, 9, 9])
    expect send(summary("ann", 5, empty)) == "accepted"
    expect send(last) == "accepted"

    // It won't replay another build's log, so all that it knows comes from the snapshot.
    start_build(1, [])
    expect send(last) == "accepted"
    expect send(delta("ann", 6, base: 5, up: [9])) == "out_of_order 6"
    expect send(delta("ann", 7, base: 6, down: [9; 4])) == "underflow 9"
    expect send(delta("ann", 8, base: 6, down: [9; 3])) == "accepted"
  })
}

test "parts wait beside the old summary, through a restart, and the last one replaces it" {
  with_server(() => {
    all = ["mail", "ntp", "dns", "web"]
    parts = List.filled_by(3, number => usual_part(["dns", "web", "ntp"], "a", 2, number, 3))
    expect ["dns", "web", "ntp"].map(service => wire.part_number(service, 3)) == [0, 0, 2]

    expect send(summary("a", 1, counters_of(["mail", "ntp"], 1024, 7), 7)) == "accepted"
    expect send(parts[2]) == "W 2"
    expect send(parts[0]) == "W 1"
    expect send(parts[0]) == "W 1"
    stop(each(Stop.all))
    start([])
    expect services_listing("a", all) == "mail ntp"

    expect send(parts[1]) == "accepted"
    expect services_listing("a", all) == "ntp dns web"
    if each(false, true) { start_build(1, []) }
    expect send(parts[0]) == "accepted"
    expect send(delta("a", 3, base: 2)) == "accepted"
    expect send(parts[0]) == "out_of_order 3"
  })
}

test "a leave takes the waiting parts too, and outlasts any stop, and an upgrade" {
  with_server(["--max-nodes", "1"], () => {
    expect send(usual_summary("mail", "a", 1)) == "accepted"
    expect send(usual_part(["dns"], "a", 2, 0, 2)) == "W 1"
    expect send(leave("a", 3)) == "left"
    stop(each(Stop.all))
    start([])
    if each(false, true) { start_build(1, []) }
    expect services_listing("a", ["mail", "dns"]) == ""

    expect send(usual_part([], "b", 1, 0, 2)) == "W 1"
    expect send(leave("b", 2)) == "left"
    expect send(usual_summary("mail", "c", 1)) == "accepted"
  })
}

test "copies of what a node sent before it left change nothing, even after a stop" {
  with_server(["--max-nodes", "1"], () => {
    first = usual_summary("mail", "a", 1)
    addition = delta("a", 2, base: 1, up: positions("web", 1024, 7))
    expect [first, addition, leave("a", 3)].map(update => send(update))
      == ["accepted", "accepted", "left"]
    stop(each(Stop.all))
    start([])
    if each(false, true) { start_build(1, []) }

    expect send(first) == "out_of_order 3"
    expect send(usual_part(["mail"], "a", 3, 0, 2)) == "out_of_order 3"
    expect send(addition) == "unknown_node"
    expect lease_given(leave("a", 3)) == 0
    expect services_listing("a", ["mail", "web"]) == ""
    expect send(usual_summary("mail", "b", 1)) == "accepted"
    expect send(first) == "out_of_order 3"
  })
}

test "one snapshot keeps nodes with an old lease and a new one, parts and a leave" {
  with_server(() => {
    expect send(usual_summary("mail", "a", 1)) == "accepted"
    stop(:sigterm)
    start(["--listen", "127.0.0.1:8090", "--lease", "1h"])
    expect send(usual_summary("mail", "b", 1)) == "accepted"
    expect send(usual_part(["mail"], "c", 1, 0, 2)) == "W 1"
    expect send(usual_part(["mail"], "c", 1, 1, 2)) == "accepted"
    expect send(usual_part(["dns"], "c", 2, 0, 2)) == "W 1"
    expect send(leave("d", 5)) == "left"

    stop(:sigterm)
    start(["--listen", "127.0.0.1:8090", "--lease", "1h"])
    expect send(query("mail")) == "[a, b, c]"
    expect send(usual_summary("mail", "d", 5)) == "out_of_order 5"
    expect lease_given(usual_part(["dns"], "c", 2, 1, 2)) == 3_600_000
    expect send(query("mail")) == "[a, b]"
    expect send(query("dns")) == "[c]"
  })
}
