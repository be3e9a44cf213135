// Which parts of a split summary are accepted, and which are refused.
import server/scenarios
import ../main { with_server }
import ../wire { delta, part, query }
import ./helpers { first_used, send, services_listing, usual_part, usual_summary }

with scenarios

test "each part is judged alone, and a delta's positions run through all of them" {
  with_server(["--budget", "0.25"], () => {
    over_budget = "over_budget 312500000000 250000000000"
    expect send(part("a", 1, 0, 2, first_used(0, size: 16), 1)) == "W 1"
    expect send(part("a", 1, 1, 2, first_used(5, size: 16), 1)) == over_budget
    expect send(part("a", 1, 1, 2, first_used(4, size: 16), 1)) == "accepted"

    expect send(delta("a", 2, 1, up: [0, 20])) == over_budget
    expect send(delta("a", 3, 1, up: [32])) == "bad_position 32"
    expect send(delta("a", 4, 1, up: [0], down: [31])) == "underflow 31"
    expect send(query("mail")) == "[]"
    expect send(delta("a", 5, 1, up: [0], down: [16])) == "accepted"
    expect send(query("mail")) == "[a]"

    // Both parts would be over the budget, and the second by more.
    expect send(delta("a", 6, 5, up: [1, 2, 3, 4, 20, 21, 22]))
      == "over_budget 375000000000 250000000000"
  })
}

test "a node has one waiting set, which only a higher version displaces" {
  with_server(() => {
    all = ["mail", "dns", "web"]
    expect send(usual_summary("mail", "a", 1)) == "accepted"
    expect send(usual_part(["dns"], "a", 5, 0, 2)) == "W 1"
    expect send(usual_part(["dns"], "a", 4, 1, 2)) == "out_of_order 5"
    expect send(usual_part(["dns"], "a", 5, 1, 3)) == "out_of_order 5"
    expect send(usual_part(["web"], "a", 7, 0, 2)) == "W 1"
    expect send(usual_part(["dns"], "a", 5, 1, 2)) == "out_of_order 7"
    expect send(delta("a", 2, base: 1)) == "accepted"
    expect send(usual_part(["web"], "a", 7, 1, 2)) == "accepted"
    expect services_listing("a", all) == "web"

    expect send(usual_part(["dns"], "a", 8, 0, 2)) == "W 1"
    expect send(usual_summary("mail", "a", 9)) == "accepted"
    expect send(usual_part(["dns"], "a", 8, 1, 2)) == "out_of_order 9"
    expect services_listing("a", all) == "mail"
  })
}

test "a summary has 2 to 64 parts, and at most 65,536 counters" {
  with_server(() => {
    widest = List.filled(16_384, u8(0))
    expect send(part("a", 1, 0, 4, widest, 7)) == "W 3"
    expect send(usual_part([], "b", 1, 63, 64)) == "W 63"
    expect send(part("c", 1, 0, 5, widest, 7)) == "malformed"
    expect send(usual_part([], "c", 1, 0, 1)) == "malformed"
    expect send(part("c", 1, 0, 65, first_used(0, size: 16), 7)) == "malformed"
    expect send(usual_part([], "c", 1, 2, 2)) == "malformed"
  })
}
