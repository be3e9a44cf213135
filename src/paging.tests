import ./filter { Filter }
import ./registry { Settings, Update }

test "pages of any size add up to the sorted names" (names: List<NodeName>, spare: u8) {
  var registry = Registry.new()
  registry.configure(Settings { budget: 1, max_nodes: names.size })
  now = Moment.epoch()
  filter = Filter { hash_count: 1, counters: [1] }
  for node in names {
    _ = registry.accept(Update { node, version: 1, id: 1, change: :whole(filter) }, now, true)
  }

  var expected = names.sorted_by(name => copy name.bytes)
  expected.dedup()
  service = Service { part_hash: 0, hashes: [0; 16] }
  expect all_candidates(registry, service, 65 + Int(spare), now) == expected
}
