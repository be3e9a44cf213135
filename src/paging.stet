// Proves what a client gets by following a query's pages. The server doesn't call this module.
import ./filter { Service }
import ./registry { NodeName, Query, Registry, Room, is_ascending }

// Asks for each page by the last name so far, as PROTOCOL.md says.
pub fn all_candidates(
  registry: Registry,
  service: Service,
  room: Room,
  now: Moment,
) -> List<NodeName> {
  claim terminates
  claim is_ascending(result)
  claim every node: NodeName {
    result.has(node) == registry.is_candidate(node, service, now)
  }

  var nodes = List<NodeName>()
  loop {
    invariant is_ascending(nodes)
    invariant every node in nodes { registry.is_candidate(node, service, now) }
    invariant every node: NodeName {
      if registry.is_candidate(node, service, now) and nodes.last() is some(last) and node <= last {
        nodes.has(node)
      }
    }

    decreases registry.entries.entries().count(row => not nodes.has(row.key))

    page = registry.candidates(Query { service, after: nodes.last(), room }, now)
    nodes.append(page.nodes)
    if not page.has_more { return nodes }
  }
}
