// Leaving and joining again.
import server/scenarios { wait }
import ../main { with_server }
import ../wire { counters_of, delta, leave, query, summary }
import ./helpers { lease_given, send, services_listing, usual_part, usual_summary, wait_until }

with scenarios

test "a node that leaves is no longer listed, and may join again" {
  with_server(() => {
    expect send(summary("a", 1, counters_of(["mail", "dns"], 1024, 7), 7)) == "accepted"
    expect send(usual_summary("mail", "b", 1)) == "accepted"
    expect lease_given(leave("a", 2)) == 0
    expect send(query("mail")) == "[b]"
    expect send(query("dns")) == "[]"
    expect send(delta("a", 3, base: 1)) == "unknown_node"

    expect lease_given(usual_summary("web", "a", 4)) == 30_000
    expect send(query("web")) == "[a]"
    expect send(query("mail")) == "[b]"
  })
}

test "a leave frees a place in a full registry at once, and an unknown node's frees none" {
  with_server(["--max-nodes", "1"], () => {
    expect send(usual_summary("mail", "a", 1)) == "accepted"
    expect send(usual_summary("mail", "b", 1)) == "registry_full"
    expect send(leave("ghost", 1)) == "left"
    expect send(query("mail")) == "[a]"

    expect send(leave("a", 2)) == "left"
    expect send(usual_summary("mail", "b", 2)) == "accepted"
    expect send(query("mail")) == "[b]"
  })
}

test "a leave can be repeated, but doesn't drop a node that has joined again or begun to" {
  with_server(() => {
    expect send(usual_summary("mail", "a", 1)) == "accepted"
    for _ in 0..2 { expect send(leave("a", 2)) == "left" }

    expect send(usual_part(["web"], "a", 3, 0, 2)) == "W 1"
    expect send(leave("a", 2)) == "out_of_order 3"
    expect send(usual_part(["web"], "a", 3, 1, 2)) == "accepted"
    expect send(leave("a", 2)) == "out_of_order 3"
    expect send(query("web")) == "[a]"
  })
}

test "a leave has to be above the summary and the waiting set, and if it isn't, renews no lease" {
  with_server(["--lease", "2s"], () => {
    expect send(usual_summary("mail", "a", 3)) == "accepted"
    expect send(usual_part([], "a", 5, 0, 2)) == "W 1"
    wait(1s)
    stale = leave("a", each(2, 3, 4, 5))
    expect send(stale) == "out_of_order 5"
    expect send(query("mail")) == "[a]"
    wait(1s)
    expect send(query("mail")) == "[]"

    // Once the lease has ended, no version is in its way.
    expect send(stale) == "left"
  })
}

test "a node may join again above its leave, or at any version after a lease, without its old parts" {
  with_server(() => {
    expect send(usual_part(["mail"], "a", 100, 0, 2)) == "W 1"
    expect send(leave("a", 101)) == "left"
    version: u64 = each(1, 100, 102)
    if version < 102 { wait(30.1s) }
    expect send(usual_part(["dns"], "a", version, 1, 2)) == "W 1"
    expect send(usual_part(["dns"], "a", version, 0, 2)) == "accepted"
    expect services_listing("a", ["mail", "dns"]) == "dns"
  })
}

// ## Remembered leaves

test "a summary from before a leave is refused even while newer parts are waiting" {
  with_server(() => {
    expect send(usual_summary("mail", "a", 1)) == "accepted"
    expect send(leave("a", 2)) == "left"
    expect send(usual_part(["dns"], "a", 3, 0, 2)) == "W 1"
    expect send(usual_summary("mail", "a", 1)) == "out_of_order 2"
    expect send(query("mail")) == "[]"
    expect send(usual_part(["dns"], "a", 3, 1, 2)) == "accepted"
    expect send(query("dns")) == "[a]"
  })
}

test "an unknown node's highest leave is remembered for one lease" {
  with_server(["--lease", "2s"], () => {
    for version in [u64(11), 5] { expect send(leave("a", version)) == "left" }

    for _ in 0..2 {
      expect send(usual_summary("web", "a", 7)) == "out_of_order 11"
      wait(1.5s)
    }

    expect send(usual_summary("web", "a", 7)) == "accepted"
    expect send(query("web")) == "[a]"
  })
}

test "a repeated or lower leave starts the remembered lease again" {
  with_server(["--lease", "2s"], () => {
    began = Clock.now()
    expect lease_given(leave("a", 5)) == 0
    wait_until(began + 1.5s)
    expect lease_given(leave("a", each(3, 5))) == 0
    wait_until(began + 3s)
    expect send(usual_summary("mail", "a", 5)) == "out_of_order 5"
    wait_until(began + 4s)
    expect send(usual_summary("mail", "a", 5)) == "accepted"
    expect send(query("mail")) == "[a]"
  })
}

test "an update from before a leave is told the node's own version, if that's in its way too" {
  with_server(() => {
    expect send(leave("a", 5)) == "left"
    expect send(usual_summary("mail", "a", 7)) == "accepted"
    expect send(usual_part(["mail"], "a", 9, 0, 2)) == "W 1"
    expect send(usual_summary("mail", "a", 4)) == "out_of_order 7"
    expect send(usual_part(["mail"], "a", 4, 0, 2)) == "out_of_order 9"
    expect send(leave("a", 8)) == "out_of_order 9"
    expect send(query("mail")) == "[a]"
  })
}

test "a leave at the highest version only keeps its node out for a lease" {
  with_server(["--lease", "2s"], () => {
    highest = u64.max_value()
    expect send(leave("a", highest)) == "left"
    expect send(usual_summary("mail", "a", highest)) == "out_of_order 18446744073709551615"
    wait(2.5s)
    expect send(usual_summary("mail", "a", 0)) == "accepted"
    expect send(query("mail")) == "[a]"
  })
}
