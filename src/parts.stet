// Collects the parts of a split summary, until all of them have come.
must only panic explicitly

import ./filter { Filter, FilterSize, HashCount, Rate, Split, Summary, max_parts, max_summary_size }

// One of a summary's `count` parts, which are numbered from 0.
pub data Part { number: Size, count: Size, filter: Filter }
  where 2 <= count <= max_parts
    and number < count
    and count * filter.counters.size <= max_summary_size

// The parts of one version. It has a slot for each, which is none until that part comes.
pub data WaitingSet { version: u64, hash_count: HashCount, size: FilterSize, slots: List<Filter?> }
  where 2 <= slots.size <= max_parts
    and slots.size * size <= max_summary_size
    and slots.all(
      slot => slot is not some(filter)
        or (filter.hash_count == hash_count and filter.counters.size == size)
    )

// Whether a part has another shape than the set's, or other counters than came under its number.
pub spec fn Part.contradicts(self, set: WaitingSet) -> Bool {
  @count != set.slots.size
    or @filter.counters.size != set.size
    or @filter.hash_count != set.hash_count
    or (set.slots[@number] is some(came) and came.counters != @filter.counters)
}

// Begins a set with its first part.
pub fn WaitingSet.of(version: u64, part: Part) -> WaitingSet {
  WaitingSet {
    version,
    hash_count: part.filter.hash_count,
    size: part.filter.counters.size,
    slots: List.filled_by(part.count, at => if at == part.number { part.filter } else { none }),
  }
}

// Whether a part could be of the same summary as those that have come.
pub fn WaitingSet.agrees_with(self, part: Part) -> Bool {
  claim result == not part.contradicts(self)

  part.count == @slots.size
    and part.filter.hash_count == @hash_count
    and part.filter.counters.size == @size
    and (@slots[part.number] is not some(filter) or filter == part.filter)
}

pub fn WaitingSet.adding(self, part: Part) -> WaitingSet {
  require @agrees_with(part)

  slots = List.filled_by(part.count, at => if at == part.number { part.filter } else { @slots[at] })
  WaitingSet { version: @version, hash_count: @hash_count, size: @size, slots }
}

pub fn WaitingSet.missing(self) -> Int { @slots.count(slot => slot is none) }

// Returns none while any part is missing.
pub fn WaitingSet.summary(self) -> Summary? {
  // **Rule 11.** A summary is never made of some of its parts.
  claim (result is none) == @slots.any(slot => slot is none)
  claim if result is some(summary) {
    summary.parts().size == @slots.size
      and every at in 0..@slots.size { @slots[at] == summary.parts()[at] }
  }

  if @missing() > 0 { return none }
  filters = List.filled_by(@slots.size, at => @slots[at] else panic("no part is missing"))
  :split(Split { filters })
}

pub fn WaitingSet.highest_rate(self) -> Rate {
  claim every slot in @slots {
    if slot is some(filter) { filter.false_positive_rate() <= result }
  }

  claim result == 0 or any slot in @slots { slot?.false_positive_rate() == result }

  var highest = Rate(0)
  for slot in @slots {
    if slot is some(filter) { highest = max(highest, filter.false_positive_rate()) }
  }

  highest
}
