// Lists the nodes that may hold a service, a page at a time.
part of registry

// How many bytes a page may take. Each name takes one more than its size, so any one name fits.
pub type Room = Size where it > max_name_size

// Asks for the candidates whose names sort after `after`, which is none for the first page.
pub data Query { service: Service, after: NodeName?, room: Room }

pub data Page { nodes: List<NodeName>, has_more: Bool }

pub spec fn Page.size_in_bytes(self) -> Int { @nodes.sum(node => 1 + node.size) }

// Whether this name comes after all of the page's, and is too long for the room that they leave.
spec fn Page.has_no_room_for(self, node: NodeName, room: Room) -> Bool {
  (every listed in @nodes { listed < node }) and @size_in_bytes() + 1 + node.size > room
}

pub spec fn is_ascending(nodes: [NodeName]) -> Bool {
  every j in 0..nodes.size {
    every i in 0..j { nodes[i] < nodes[j] }
  }
}

spec fn Query.matches(self, node: NodeName, entry: Entry, now: Moment) -> Bool {
  now <= entry.lease_ends
    and entry.stored is some(stored)
    and stored.summary.may_hold(@service)
    and (if @after is some(after) { after < node })
}

pub spec fn Registry.is_candidate(self, node: NodeName, service: Service, now: Moment) -> Bool {
  @live_entry(node, now)?.stored is some(stored) and stored.summary.may_hold(service)
}

pub fn Registry.candidates(self, query: Query, now: Moment) -> Page {
  // **Rule 3.** A node that matches is on this page, or is left for a later one.
  claim every row in @entries.entries() {
    if query.matches(row.key, row.value, now) {
      result.nodes.has(row.key)
        or (result.has_more and every listed in result.nodes { listed < row.key })
    }
  }

  claim if result.has_more { not result.nodes.is_empty() }

  // **Rule 5.** Only a node that matches is listed, so none whose lease has ended.
  claim every node in result.nodes {
    @entries.value_of(node) is some(entry) and query.matches(node, entry, now)
  }

  // A client asks for its next page by the last name, so they're in byte order, each once.
  claim is_ascending(result.nodes)

  // A page only stops short if another candidate is left, and its name wouldn't fit.
  claim if result.has_more {
    any row in @entries.entries() {
      query.matches(row.key, row.value, now) and result.has_no_room_for(row.key, query.room)
    }
  }

  claim result.size_in_bytes() <= query.room

  rows = if query.after is some(name) {
    @entries.iter().greater_than(name)
  } else {
    @entries.iter()
  }

  proof rows.is_ascending_when_valid()
  fill_page(rows, query, now)
}

fn fill_page(rows: sorted.Iter<NodeName, Entry>, query: Query, now: Moment) -> Page {
  spec all = rows.entries()
  proved require rows.is_valid() and not rows.is_reversed()
  proved require every j in 0..all.size {
    every i in 0..j { all[i].key < all[j].key }
  }

  claim every row in all {
    if row.value.offers(query.service, now) {
      result.nodes.has(row.key)
        or (result.has_more and every listed in result.nodes { listed < row.key })
    }
  }

  claim if result.has_more { not result.nodes.is_empty() }
  claim every node in result.nodes {
    any row in all { row.key == node and row.value.offers(query.service, now) }
  }

  claim is_ascending(result.nodes)
  claim if result.has_more {
    any row in all {
      row.value.offers(query.service, now) and result.has_no_room_for(row.key, query.room)
    }
  }

  claim result.size_in_bytes() <= query.room

  var nodes = List<NodeName>(), room = Int(query.room)
  spec var done = 0
  for row in rows {
    invariant 0 <= done <= all.size and identical(_rest.entries(), all[done..])

    // No candidate has been passed over.
    invariant every i in 0..done {
      if all[i].value.offers(query.service, now) { nodes.has(all[i].key) }
    }

    // The next name always goes at the end. Saying so saves the prover a long search.
    invariant is_ascending(nodes) and every listed in nodes {
      every i in done..all.size { listed < all[i].key }
    }

    spec done += 1
    if not row.value.offers(query.service, now) { continue }
    if row.key.size >= room { return Page { nodes, has_more: true } }
    room -= 1 + row.key.size
    nodes.push(row.key)
  }

  Page { nodes, has_more: false }
}

fn Entry.offers(self, service: Service, now: Moment) -> Bool {
  @is_live(now) and @stored is some(stored) and stored.summary.may_hold(service)
}
