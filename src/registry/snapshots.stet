// Turns the registry into a snapshot's rows, and back.
part of registry

// A snapshot has the settings, a row for each node, and one for each leave that's remembered.
pub type SavedRow =
  | settings(Settings)
  | node(NodeName, UsualEntry)
  | node_with_own_lease(NodeName, UnsplitEntry)
  | node_with_parts(NodeName, Entry)
  | departure(NodeName, Departure)

pub SavedRow is Bytes

// An entry that has no parts, as the builds from before them read and write it.
pub data UnsplitEntry {
  filter: Filter,
  version: u64,
  update_id: u64,
  lease: Lease,
  lease_ends: Moment,
}

// One whose lease is also as long as the settings say. The oldest builds know no other kind.
pub data UsualEntry { filter: Filter, version: u64, update_id: u64, lease_ends: Moment }

// Chooses the oldest kind of row that can hold the entry, so that a rollback can read it.
fn Registry.row_for(self, node: NodeName, entry: Entry) -> SavedRow {
  Entry {
    stored: some(Stored { summary: :unsplit([filter]), version, update_id: some(update_id) }),
    waiting: none,
    lease,
    lease_ends,
  } = entry else return :node_with_parts(node, entry)

  if lease == @settings.lease {
    :node(node, UsualEntry { filter, version, update_id, lease_ends })
  } else {
    :node_with_own_lease(node, UnsplitEntry { filter, version, update_id, lease, lease_ends })
  }
}

fn UnsplitEntry.entry(self) -> Entry {
  stored = Stored { summary: Summary.of(@filter), version: @version, update_id: @update_id }
  Entry { stored, lease: @lease, lease_ends: @lease_ends }
}

// A row can only be over the budget if the build that saved it had another estimate.
fn Registry.restore_entry(edit self, node: NodeName, take entry: Entry) {
  claim if (old entry).is_within(@settings.budget)
      and ((old entry).stored is not none or (old entry).waiting is not none) {
    @entries.value_of(node) == old entry
  }

  claim every other: NodeName {
    other == node or @entries.value_of(other) == (old @entries).value_of(other)
  }

  if entry.drop_over(@settings.budget) { _ = @entries.put(node, entry) }
}

pub Registry is state_machine.InRows {
  Row = SavedRow

  fn each_row(self, save: fn(take SavedRow)) {
    save(:settings(@settings))
    for row in @entries.iter() { save(@row_for(row.key, row.value)) }
    for row in @departures.by_node.iter() { save(:departure(row.key, row.value)) }
  }

  fn restore(edit self, row: SavedRow) {
    match row {
      :settings(settings) => @configure(settings)
      :node(name, UsualEntry { filter, version, update_id, lease_ends }) => @restore_entry(
        name,
        UnsplitEntry { filter, version, update_id, lease: @settings.lease, lease_ends }.entry(),
      )
      :node_with_own_lease(name, unsplit) => @restore_entry(name, unsplit.entry())
      :node_with_parts(name, entry) => @restore_entry(name, entry)
      :departure(name, departure) => @departures.remember(name, departure)
    }
  }
}

// What a restart makes of a snapshot. Only proofs and tests call this, since the engine has a loop
// of its own, which puts the rows on disk in between.
pub fn Registry.through_snapshot(self) -> Registry {
  spec all = @entries.entries()
  spec gone = @departures.by_node.entries()

  // **Rule 7.** Every node comes back with its summary, version, update id, waiting parts and
  // lease.
  claim result.settings == @settings
  claim every node: NodeName { result.entries.value_of(node) == @entries.value_of(node) }

  // **Rule 14.** So does every leave that's remembered.
  claim every node: NodeName {
    result.departures.by_node.value_of(node) == @departures.by_node.value_of(node)
  }

  var restored = Registry.new()
  spec var done = 0  // This counts the row of settings too, which comes first.
  spec var leaves_done = 0
  @each_row(row => {
    invariant 0 <= done <= all.size + 1 and 0 <= leaves_done <= gone.size
    invariant if done > 0 { restored.settings == @settings }
    invariant every i in 0..done - 1 { restored.entries.value_of(all[i].key) == all[i].value }
    invariant every kept in restored.entries.entries() { @entries.value_of(kept.key) == kept.value }
    invariant every i in 0..leaves_done {
      restored.departures.by_node.value_of(gone[i].key) == gone[i].value
    }

    invariant every node: NodeName {
      restored.departures.by_node.value_of(node) is not some(kept)
        or @departures.by_node.value_of(node) == kept
    }

    spec done += if row is :departure(_, _) { 0 } else { 1 }
    spec leaves_done += if row is :departure(_, _) { 1 } else { 0 }
    restored.restore(row)
  })

  prove done == all.size + 1 and leaves_done == gone.size
  prove every row in all { restored.entries.value_of(row.key) == row.value }
  prove every row in gone { restored.departures.by_node.value_of(row.key) == row.value }
  restored
}
