// A node's summary of its service names, which is one counting Bloom filter or several.
must not panic

pub const max_size = 16_384  // Packed, these are 8 KiB, which any system sends in one datagram.
pub const max_hash_count = 16
pub const max_count = 15
pub const max_parts = 64
pub const max_summary_size = 65_536  // A delta can name any of these counters by a u16.

pub type Counter = u8 where it <= max_count
pub type FilterSize = Int where 1 <= it <= max_size

// How many positions each service takes.
pub type HashCount = Int where 1 <= it <= max_hash_count

pub data Filter { hash_count: HashCount, counters: List<Counter> }
  where 1 <= counters.size <= max_size

pub fn Filter.has_shape_of(self, other: Filter) -> Bool {
  @hash_count == other.hash_count and @counters.size == other.counters.size
}

pub data Split { filters: List<Filter> }
  where 2 <= filters.size <= max_parts
    and filters.size * filters[0].counters.size <= max_summary_size
    and filters.all(filter => filter.has_shape_of(filters[0]))

// Each service belongs to one of a summary's parts. An unsplit one has just one part, and keeps it
// out of a list, which would cost each query a step and each node some memory.
pub type Summary = unsplit([Filter; 1]) | split(Split)

pub fn Summary.of(take filter: Filter) -> Summary { :unsplit([filter]) }

pub fn Summary.parts(self) -> [Filter] {
  match self {
    :unsplit(only) => only[..]
    :split(split) => split.filters[..]
  }
}

pub fn Summary.part_size(self) -> FilterSize { @parts()[0].counters.size }

// How many counters it has in all.
pub fn Summary.size(self) -> Int { @parts().size * @part_size() }

// A service's name, hashed under the registry's key. It has enough hashes for any summary.
pub data Service { part_hash: u64, hashes: [u64; max_hash_count] }

pub fn Service.position(self, index: Int, size: FilterSize) -> Int {
  require 0 <= index < max_hash_count

  // **Rule 4.** A position is always below the filter's size.
  claim 0 <= result < size
  claim result == @hashes[index] % size

  Int(@hashes[index] % u64(size))
}

pub fn Filter.may_hold(self, service: Service) -> Bool {
  claim result
    == every index in 0..@hash_count { @counters[service.hashes[index] % @counters.size] > 0 }

  for index in 0..@hash_count {
    if @counters[service.position(index, @counters.size)] == 0 { return false }
  }

  true
}

pub fn Summary.may_hold(self, service: Service) -> Bool {
  claim result == @parts()[service.part_hash % @parts().size].may_hold(service)

  match self {
    :unsplit(only) => only[0].may_hold(service)
    :split(Split { filters }) =>
      filters[Int(service.part_hash % u64(filters.size))].may_hold(service)
  }
}

// A probability, such as a false-positive rate.
pub type Rate = Decimal(12) where 0 <= it <= 1
const certain = 1_000_000_000_000  // A Rate of 1, in its units.

spec fn power(base: Int, exponent: Int) -> Int {
  claim if base >= 0 { result >= 0 }

  if exponent <= 0 { 1 } else { base * power(base, exponent - 1) }
}

proof fn rounding_adds_at_most_one(units: Int, next: Int, used: Int, size: Int, done: Int) {
  require 0 <= used <= size and done >= 0
  require (next - 1) * size <= units * used
  require (units - done) * power(size, done) <= certain * power(used, done)
  claim (next - done - 1) * power(size, done + 1) <= certain * power(used, done + 1)

  prove (next - done - 1) * size * power(size, done) <= (units - done) * used * power(size, done)
}

// The chance that all of an absent service's positions are in use, which is the share of counters
// in use to the power of the hash count. It's rounded up, so that no filter gets under a budget by
// rounding.
pub fn Filter.false_positive_rate(self) -> Rate {
  spec in_use = @counters.count(counter => counter != 0)
  spec numerator = certain * power(in_use, @hash_count)
  spec denominator = power(@counters.size, @hash_count)

  // It's never below the exact rate, and is above it by at most a trillionth for each hash.
  claim result.units * denominator >= numerator
  claim (result.units - @hash_count) * denominator <= numerator

  used = @counters.count(counter => counter != 0)
  var units = certain
  for done in 0..@hash_count {
    invariant 0 <= units <= certain
    invariant units * power(@counters.size, done) >= certain * power(used, done)
    invariant (units - done) * power(@counters.size, done) <= certain * power(used, done)

    next = (units * used).ceil_div(@counters.size)
    proof rounding_adds_at_most_one(units, next, used, @counters.size, done)
    units = next
  }

  Rate.units(units)
}

// The budget applies to each part alone, since a query only consults one.
pub fn Summary.highest_rate(self) -> Rate {
  claim every part in @parts() { part.false_positive_rate() <= result }
  claim any part in @parts() { part.false_positive_rate() == result }

  var highest = Rate(0)
  for done, part in @parts() {
    invariant highest == 0 or any at in 0..done { @parts()[at].false_positive_rate() == highest }

    highest = max(highest, part.false_positive_rate())
  }

  highest
}

// The positions to change by one. A position may be listed many times, and in both lists. They run
// on from each part to the next.
pub data Delta { increments: List<u16>, decrements: List<u16> }

pub type DeltaFault =
  | bad_position(position: u16)
  | underflow(position: u16)
  | overflow(position: u16)

pub fn DeltaFault.position(self) -> u16 {
  match self {
    :bad_position(position) | :underflow(position) | :overflow(position) => position
  }
}

spec fn times_listed(positions: [u16], at: Int) -> Int {
  positions.count(position => position == at)
}

// What a counter of one part would come to, if it had no bounds.
spec fn Delta.total_at(self, before: Summary, part: Int, at: Int) -> Int {
  position = part * before.part_size() + at
  before.parts()[part].counters[at]
    + times_listed(@increments, position)
    - times_listed(@decrements, position)
}

pub spec fn Delta.fits(self, before: Summary) -> Bool {
  (every position in @increments { position < before.size() })
    and (every position in @decrements { position < before.size() })
    and every part in 0..before.parts().size { @fits_part(before, part) }
}

spec fn Delta.fits_part(self, before: Summary, part: Int) -> Bool {
  every at in 0..before.part_size() { 0 <= @total_at(before, part, at) <= 15 }
}

pub spec fn Delta.turns(self, before: Summary, after: Summary) -> Bool {
  after.parts().size == before.parts().size
    and every part in 0..before.parts().size { @turns_part(before, part, after.parts()[part]) }
}

spec fn Delta.turns_part(self, before: Summary, part: Int, after: Filter) -> Bool {
  after.has_shape_of(before.parts()[part])
    and every at in 0..before.part_size() { after.counters[at] == @total_at(before, part, at) }
}

// Whether a fault names something that's really wrong with this delta.
pub spec fn Delta.has_fault(self, before: Summary, fault: DeltaFault) -> Bool {
  size = before.part_size()
  match fault {
    :bad_position(at) => at >= before.size() and (@increments.has(at) or @decrements.has(at))
    :underflow(at) => at < before.size() and @total_at(before, at / size, at % size) < 0
    :overflow(at) => at < before.size() and @total_at(before, at / size, at % size) > 15
  }
}

// Returns the summary that a delta leads to. Only each counter's net change matters, so a node can
// swap one service for another where a counter is full.
pub fn Summary.after(self, delta: Delta) -> Summary fails DeltaFault {
  // **Rule 1.** A delta is refused exactly if it doesn't fit, and is otherwise applied in full.
  claim succeeds == delta.fits(self)
  claim if succeeds { delta.turns(self, result) }
  claim if fails fault { delta.has_fault(self, fault) }

  check_positions(delta.increments, @size())
  check_positions(delta.decrements, @size())
  if self is :unsplit(_) { return Summary.of(@part_after(delta, 0)) }
  :split(Split { filters: List.filled_by(@parts().size, part => @part_after(delta, part)) })
}

fn check_positions(positions: [u16], size: Int) fails DeltaFault {
  for position in positions {
    if position >= size { fail :bad_position(position) }
  }
}

fn Summary.part_after(self, delta: Delta, part: Int) -> Filter fails DeltaFault {
  require 0 <= part < @parts().size
  claim succeeds == delta.fits_part(self, part)
  claim if succeeds { delta.turns_part(self, part, result) }
  claim if fails fault { delta.has_fault(self, fault) }

  first = part * @part_size()
  ups = tally(delta.increments, first, @part_size())
  downs = tally(delta.decrements, first, @part_size())

  // This has no spare room, since deltas are still taken when memory is short.
  var counters = List<Counter>()
  counters.reserve_exact(@part_size())
  for at, counter in @parts()[part].counters {
    count = counter + ups[at] - downs[at]
    if count < 0 { fail :underflow(u16(first + at)) }
    if count > max_count { fail :overflow(u16(first + at)) }
    counters.push(u8(count))
  }

  Filter { hash_count: @parts()[part].hash_count, counters }
}

// Counts how often each of one part's positions is listed. They begin at `first`.
fn tally(positions: [u16], first: Size, size: FilterSize) -> List<Size> {
  claim result.size == size
  claim every at in 0..size { result[at] == times_listed(positions, first + at) }

  var counts = List.filled(size, Size(0))
  for position in positions {
    at = Int(position) - first
    if 0 <= at < size { counts[at] += 1 }
  }

  counts
}

// ## Why a service that's held is always found
// These link a summary to the services that its node holds, which the registry never sees.
// src/history.stet carries them through to a query's answer.

pub type PartCount = Int where 1 <= it <= max_parts
pub data Shape { part_count: PartCount, hash_count: HashCount, size: FilterSize }

// What a node holds as of one of its updates, and its summary's shape. `added` and `removed` are
// the change since the version that a delta builds on, and don't matter to a whole summary.
pub data Holding { shape: Shape, kept: List<Service>, added: List<Service>, removed: List<Service> }

pub spec fn Holding.services(self) -> [Service] { @kept + @added }

// What these services add to one counter of one part.
spec fn Shape.load(self, services: [Service], part: Int, at: Int) -> Int {
  services.sum(service => @share(service, part, at))
}

spec fn Shape.share(self, service: Service, part: Int, at: Int) -> Int {
  if service.part_hash % @part_count != part { return 0 }
  range_list(0, @hash_count).count(index => service.hashes[index] % @size == at)
}

pub spec fn Filter.is_part_of(self, holding: Holding, part: Int) -> Bool {
  @hash_count == holding.shape.hash_count
    and @counters.size == holding.shape.size
    and every at in 0..holding.shape.size {
      @counters[at] == holding.shape.load(holding.services(), part, at)
    }
}

pub spec fn Summary.summarizes(self, holding: Holding) -> Bool {
  @parts().size == holding.shape.part_count
    and every part in 0..@parts().size { @parts()[part].is_part_of(holding, part) }
}

// Whether a delta lists the positions of the services that came and went, and removes only
// services that were held.
pub spec fn Delta.describes(self, before: Holding, after: Holding) -> Bool {
  shape = after.shape
  shape == before.shape
    and is_permutation(before.services(), after.kept + after.removed)
    and every part in 0..shape.part_count {
      every at in 0..shape.size {
        position = part * shape.size + at
        times_listed(@increments, position) == shape.load(after.added, part, at)
          and times_listed(@decrements, position) == shape.load(after.removed, part, at)
      }
    }
}

// **Rule 3.** A summary never hides one of its services.
pub proof fn held_service_is_found(summary: Summary, holding: Holding, service: Service) {
  require summary.summarizes(holding) and holding.services().has(service)
  claim summary.may_hold(service)
}

// **Rule 3.** It's still a summary of what the node holds after any services come and go, even
// those that share counters with the ones that are kept.
pub proof fn delta_keeps_the_summary(
  before: Summary,
  delta: Delta,
  after: Summary,
  held: Holding,
  next: Holding,
) {
  require before.summarizes(held) and delta.describes(held, next) and delta.turns(before, after)
  claim after.summarizes(next)

  // What was held loads each counter just as the kept and the removed services do together.
  prove every part in 0..after.parts().size {
    every at in 0..next.shape.size {
      after.parts()[part].counters[at] == next.shape.load(next.services(), part, at)
    }
  } by {
    // They're the same services in another order.
    permutation_sum(
      held.services(),
      next.kept + next.removed,
      service => next.shape.share(service, part, at),
    )
  }
}
