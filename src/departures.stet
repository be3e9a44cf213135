// Remembers the version at which each node left, for one lease, so that what it sent earlier can be
// refused.
must only panic explicitly

import sorted { SortedMap }
import ./registry { Lease, NodeName }

// `lease` is how long it's remembered after an outage.
pub data Departure { version: u64, lease: Lease, ends: Moment }

pub type Departures { pub readonly by_node: SortedMap<NodeName, Departure> = SortedMap.new() }
  claim @by_node.is_valid()

pub fn Departures.new() -> Departures { Departures {} }

pub spec fn Departures.live(self, node: NodeName, now: Moment) -> Departure? {
  departure = try @by_node.value_of(node)
  if now <= departure.ends { departure } else { none }
}

// Returns the version at which a node left, or forgets it if that was too long ago.
pub fn Departures.recall(edit self, node: NodeName, now: Moment) -> u64? {
  claim result == (old self).live(node, now)?.version
  claim every each: NodeName {
    @by_node.value_of(each)
      == if each == node { (old self).live(node, now) } else { (old @by_node).value_of(each) }
  }

  Departure { version, ends, .. } = try @by_node.get(node)
  if now <= ends { return version }
  _ = @by_node.remove(node)
  none
}

// A later leave never lowers the version, or cuts the time short.
pub fn Departures.remember(edit self, node: NodeName, departure: Departure) {
  earlier = @by_node.get(node) else departure
  _ = @by_node.put(node, Departure {
    version: max(earlier.version, departure.version),
    lease: max(earlier.lease, departure.lease),
    ends: max(earlier.ends, departure.ends),
  })
}

pub fn Departures.has_expired(self, now: Moment) -> Bool {
  claim result == any row in @by_node.entries() { row.value.ends < now }

  @by_node.iter().any((_, departure) => departure.ends < now)
}

pub fn Departures.forget_expired(edit self, now: Moment) {
  claim every node: NodeName { @by_node.value_of(node) == (old self).live(node, now) }

  @by_node.retain((_, departure) => now <= departure.ends)
}

// As with a node's lease, what was remembered when an outage began has its whole time afterwards.
pub spec fn Departures.after_outage(
  self,
  node: NodeName,
  began: Moment,
  now: Moment,
) -> Departure? {
  departure = try @live(node, began)
  Departure { ..departure, ends: max(departure.ends, now + departure.lease) }
}

pub fn Departures.resume(edit self, began: Moment, now: Moment) {
  claim every node: NodeName {
    @by_node.value_of(node) == (old self).after_outage(node, began, now)
  }

  // A list of all the names might not fit in a full memory.
  var next: NodeName? = @by_node.first()?.key
  while next is some(node) {
    invariant every other: NodeName {
      @by_node.value_of(other)
        == if next is some(first) and first <= other {
          (old @by_node).value_of(other)
        } else {
          (old self).after_outage(other, began, now)
        }
    }

    @resume_node(node, began, now)
    var later = @by_node.iter().greater_than(node)
    next = later.next()?.key
  }
}

pub fn Departures.resume_node(edit self, node: NodeName, began: Moment, now: Moment) {
  claim @by_node.value_of(node) == (old self).after_outage(node, began, now)
  claim every other: NodeName {
    other == node or @by_node.value_of(other) == (old @by_node).value_of(other)
  }

  edit departure = @by_node.get(node) else return
  if began <= departure.ends {
    departure.ends = max(departure.ends, now + departure.lease)
  } else {
    _ = @by_node.remove(node)
  }
}
