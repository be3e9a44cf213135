// The terms that `Registry.accept`'s claims are written in. The code in updates.stet works out the
// same things for itself, so that one slip can't change both.
part of registry

// Whether its summary or its waiting parts have this version, or a higher one.
spec fn Entry.has_reached(self, version: u64) -> Bool {
  (@stored is some(stored) and stored.version >= version)
    or (@waiting is some(set) and set.version >= version)
}

// Whether an update is the last that was accepted, or one of its parts.
spec fn Update.repeats(self, before: Entry?) -> Bool {
  if @change is :leave { return false }
  last = before?.stored else return false
  :part(part) = @change else return last.version == @version and last.update_id == @id
  last.version == @version
    and last.update_id is none
    and last.summary.parts().size == part.count
    and last.summary.parts()[part.number] == part.filter
}

// The version that a stale update is behind, or none if it isn't stale.
spec fn Update.version_in_the_way(self, before: Entry?) -> u64? {
  if @repeats(before) { return none }
  if @change is :part(part) and before?.waiting is some(set) {
    if @version < set.version or (@version == set.version and part.contradicts(set.value)) {
      return set.version
    }
  }

  if @change is :leave and before?.waiting is some(set) and @version <= set.version {
    return set.version
  }

  last = try before?.stored
  if @version <= last.version { last.version } else { none }
}

// Whether the node has only waiting parts, and their version is above this update's.
spec fn Update.is_behind_lone_set(self, before: Entry?) -> Bool {
  before?.stored is none and before?.waiting is some(set) and @version < set.version
}

// The part of this update's version that has come under a number, once `part` has.
spec fn Update.part_numbered(self, at: Int, part: Part, before: Entry?) -> Filter? {
  if at == part.number { return part.filter }
  set = try before?.waiting
  if set.version == @version and 0 <= at < set.slots.size { set.slots[at] } else { none }
}

// Whether an update comes in its turn, and asks for exactly this summary and this waiting set.
spec fn Update.asks_for(self, before: Entry?, after: Entry) -> Bool {
  if @change is :leave { return false }
  if @repeats(before) or @version_in_the_way(before) is not none { return false }
  if @change is :part(part) { return @part_asks_for(part, before, after) }
  next = after.stored else return false
  keeps_set = before?.waiting is some(set) and @version < set.version
  next.version == @version
    and next.update_id == @id
    and after.waiting == (if keeps_set { before?.waiting } else { none })
    and (if @change is :whole(filter) { next.summary.parts() == [filter] })
    and if @change is :delta(base, delta) {
      before?.stored is some(last)
        and base == last.version
        and delta.fits(last.summary)
        and delta.turns(last.summary, next.summary)
    }
}

// **Rule 11.** The summary stays as it was until every part has come, and is then just those parts.
spec fn Update.part_asks_for(self, part: Part, before: Entry?, after: Entry) -> Bool {
  if any at in 0..part.count { @part_numbered(at, part, before) is none } {
    after.stored == before?.stored
      and after.waiting is some(set)
      and set.version == @version
      and set.slots.size == part.count
      and every at in 0..part.count { set.slots[at] == @part_numbered(at, part, before) }
  } else {
    after.waiting is none
      and after.stored is some(next)
      and next.version == @version
      and next.update_id is none
      and next.summary.parts().size == part.count
      and every at in 0..part.count { @part_numbered(at, part, before) == next.summary.parts()[at] }
  }
}

// Apart from its lease, an update asks for just one entry.
proof fn asks_for_one_entry(update: Update, before: Entry?, one: Entry, other: Entry) {
  require update.asks_for(before, one) and update.asks_for(before, other)
  claim one.stored == other.stored
  claim one.waiting == other.waiting
  claim one.memory_size() == other.memory_size()

  // A set has the shape of the part that has just come.
  if update.change is :part(part) and one.waiting is some(a) and other.waiting is some(b) {
    prove a.slots[part.number] == part.filter and b.slots[part.number] == part.filter
    prove a.slots == b.slots
  }
}

spec fn is_larger(after: Entry, before: Entry?) -> Bool {
  if before is some(entry) { after.memory_size() > entry.memory_size() }
}

// Whether a refusal and its details are true. `others` is how many other nodes have a place.
spec fn Refusal.is_true_of(
  self,
  update: Update,
  before: Entry?,
  others: Int,
  settings: Settings,
  has_spare_memory: Bool,
) -> Bool {
  match self {
    :out_of_order(current) => if update.version_in_the_way(before) is some(version) {
      current == version
    } else {
      before?.stored?.version == current and update.change is :delta(base, _) and base != current
    }
    :registry_full =>
      before is none and update.change is not :delta(_, _) and others >= settings.max_nodes
    :over_budget(rate, budget) => budget == settings.budget
      and rate > budget
      and any wanted: Entry {
        update.asks_for(before, wanted) and wanted.highest_rate() == rate
      }
    :unknown_node => before?.stored is none and update.change is :delta(_, _)
    :bad_delta(fault) => before?.stored is some(last)
      and update.change is :delta(base, delta)
      and base == last.version < update.version
      and delta.has_fault(last.summary, fault)
    :out_of_memory => not has_spare_memory
      and update.change is not :delta(_, _)
      and any wanted: Entry {
        update.asks_for(before, wanted) and is_larger(wanted, before)
      }
  }
}

// Whether an update is a summary or a part, and its version isn't above a remembered leave's.
spec fn Update.is_from_before(self, departure: Departure?) -> Bool {
  @change is :whole(_) | :part(_) and departure is some(left) and @version <= left.version
}
