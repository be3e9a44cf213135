// Which nodes a query lists, and in what pages.
import server/scenarios
import ../main { with_server }
import ../wire { counters_of, query, summary }
import ./helpers { send }

with scenarios

test "a query lists the nodes that hold a service, whatever their filters' shapes" {
  with_server(() => {
    expect send(query("mail")) == "[]"
    expect send(summary("bo", 1, counters_of(["mail", "dns"]))) == "accepted"
    expect send(summary("ann", 1, counters_of(["mail", "web"], 1001, 16), 16)) == "accepted"
    expect send(query("mail")) == "[ann, bo]"
    expect send(query("dns")) == "[bo]"
    expect send(query("time")) == "[]"

    expect send(summary("bo", 2, counters_of(["time"]))) == "accepted"
    expect send(query("mail")) == "[ann]"
    expect send(query("time")) == "[bo]"
  })
}

test "candidates come in pages, each no longer than its query" {
  with_server(() => {
    long = "a".repeat(64)
    for node in [long[..], "bo", "cy"] { _ = send(summary(node, 1, counters_of(["mail"]))) }

    expect send(query("mail", size: 77)) == "malformed"
    expect send(query("mail", size: 78)) == "[{long}] and more"
    expect send(query("mail", size: 83)) == "[{long}, bo] and more"
    expect send(query("mail", size: 84)) == "[{long}, bo, cy]"
    expect send(query("mail", after: long)) == "[bo, cy]"
    expect send(query("mail", after: "c")) == "[cy]"
    expect send(query("mail", after: "cy")) == "[]"
  })
}

test "a page has at most 4,096 bytes of names, however long its query is" {
  with_server(() => {
    // Each name takes 64 bytes, with its length.
    nodes = List.filled_by(65, i => i.zero_pad(63))
    for node in nodes { _ = send(summary(node, 1, counters_of(["mail"]))) }

    expect send(query("mail", size: 9000)) == "[{nodes[..64].join(", ")}] and more"
    expect send(query("mail", after: nodes[63], size: 9000)) == "[{nodes[64]}]"
  })
}
