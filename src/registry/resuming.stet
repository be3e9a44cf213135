// Gives leases back at the end of an outage. src/outages.stet tells when there's one.
part of registry

// What's left of an entry after an outage from `began` to `now`. The time that its node had left
// might not last until its next update, so it gets its whole lease.
spec fn Registry.entry_after_outage(self, node: NodeName, began: Moment, now: Moment) -> Entry? {
  entry = try @live_entry(node, began)
  Entry { ..entry, lease_ends: max(entry.lease_ends, now + entry.lease) }
}

// Ends an outage for every node.
pub fn Registry.resume(edit self, began: Moment, now: Moment) {
  // **Rules 5 and 8.** It keeps the nodes that were listed when the outage began, and no others.
  claim every node: NodeName {
    @entries.value_of(node) == (old self).entry_after_outage(node, began, now)
  }

  // **Rule 14.** It does the same for the leaves that were remembered.
  claim every node: NodeName {
    @departures.by_node.value_of(node) == (old @departures).after_outage(node, began, now)
  }

  claim @settings == old @settings

  // A list of all the names might not fit in a full memory.
  var next: NodeName? = @entries.first()?.key
  while next is some(node) {
    invariant every other: NodeName {
      @entries.value_of(other)
        == if next is some(first) and first <= other {
          (old @entries).value_of(other)
        } else {
          (old self).entry_after_outage(other, began, now)
        }
    }

    @resume_entry(node, began, now)
    var later = @entries.iter().greater_than(node)
    next = later.next()?.key
  }

  @departures.resume(began, now)
}

// Ends an outage for one node.
pub fn Registry.resume_node(edit self, node: NodeName, began: Moment, now: Moment) {
  claim @entries.value_of(node) == (old self).entry_after_outage(node, began, now)
  claim @departures.by_node.value_of(node) == (old @departures).after_outage(node, began, now)
  claim every other: NodeName {
    other == node or @entries.value_of(other) == (old @entries).value_of(other)
  }

  claim every other: NodeName {
    other == node
      or @departures.by_node.value_of(other) == (old @departures).by_node.value_of(other)
  }

  claim @settings == old @settings

  @resume_entry(node, began, now)
  @departures.resume_node(node, began, now)
}

fn Registry.resume_entry(edit self, node: NodeName, began: Moment, now: Moment) {
  claim @entries.value_of(node) == (old self).entry_after_outage(node, began, now)
  claim every other: NodeName {
    other == node or @entries.value_of(other) == (old @entries).value_of(other)
  }

  claim @settings == old @settings

  edit entry = @entries.get(node) else return
  if entry.is_live(began) {
    entry.lease_ends = max(entry.lease_ends, now + entry.lease)
  } else {
    _ = @entries.remove(node)
  }
}
