// What the log says of refused updates.
import tasks
import server/scenarios { checkpoint }
import ../main { with_server }
import ../wire { delta, leave, part, query, summary }
import ./helpers { empty, first_used, refusals_logged, send, usual_summary }

with scenarios

test "each refused update is logged with its node and reason" {
  with_server(() => {
    since = checkpoint()
    _ = send(summary("ann", 1, empty))
    _ = send(summary("bo", 1, first_used(11, size: 100), 2))
    _ = send(delta("ann", 2, 1, down: [9]))
    _ = send(delta("ann", 3, 2))
    _ = send(summary("cy", 1, []))
    _ = send(summary("no name", 1, empty))
    _ = send(summary("di", 1, empty) + [0])
    _ = send(query(""))
    expect refusals_logged(since) == [
      `node="bo" kind=summary reason=over_budget rate=0.012100000000 budget=0.010000000000`,
      `node="ann" kind=delta reason=underflow position=9`,
      `node="ann" kind=delta reason=out_of_order stored_version=1`,
      `node="cy" kind=summary reason=malformed`,
      `node="" kind=summary reason=malformed`,
      `node="di" kind=summary reason=bad_signature`,
    ]
  })
}

test "refused parts are logged" {
  with_server(() => {
    since = checkpoint()
    _ = send(part("ann", 5, 0, 2, first_used(10, size: 100), 2))
    _ = send(part("ann", 5, 1, 2, first_used(11, size: 100), 2))
    _ = send(part("ann", 4, 0, 2, empty))
    _ = send(part("ann", 6, 2, 2, empty))
    expect refusals_logged(since) == [
      `node="ann" kind=part reason=over_budget rate=0.012100000000 budget=0.010000000000`,
      `node="ann" kind=part reason=out_of_order stored_version=5`,
      `node="ann" kind=part reason=malformed`,
    ]
  })
}

test "a forged, malformed or stale leave is refused and logged" {
  with_server(() => {
    expect send(usual_summary("mail", "a", 1)) == "accepted"
    since = checkpoint()
    expect send(wire.signed_with_other_key(leave("a", 2))) == "bad_signature"
    expect send(wire.update('L', "a", 3, [0])) == "malformed"
    expect send(leave("a", 1)) == "out_of_order 1"
    expect refusals_logged(since) == [
      `node="a" kind=leave reason=bad_signature`,
      `node="a" kind=leave reason=malformed`,
      `node="a" kind=leave reason=out_of_order stored_version=1`,
    ]
    expect send(query("mail")) == "[a]"
  })
}

test "a stranger can't flood the log, or crowd a node's refusals out of it" {
  with_server(() => {
    since = checkpoint()
    _ = tasks.map_index(40, i => send(summary("ann", 1, empty) + [0], client: "stranger-{i}"))
    expect refusals_logged(since).size == 10
    _ = tasks.map_index(40, i => send(delta("node-{i}", 2, 1), client: "node-{i}"))
    expect refusals_logged(since).size == 50
  })
}
