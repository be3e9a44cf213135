// A counting Bloom filter of one node's service names.
must not panic

pub const max_size = 16_384  // Packed, these are 8 KiB, which any system sends in one datagram.
pub const max_hash_count = 16
pub const max_count = 15

pub type Counter = u8 where it <= max_count
pub type FilterSize = Int where 1 <= it <= max_size

// How many positions each service takes.
pub type HashCount = Int where 1 <= it <= max_hash_count

pub data Filter { hash_count: HashCount, counters: List<Counter> }
  where 1 <= counters.size <= max_size

// A service's name, hashed under the registry's key. It has enough hashes for any filter.
pub data Service { hashes: [u64; max_hash_count] }

pub fn Service.position(self, index: Int, size: FilterSize) -> Int {
  require 0 <= index < max_hash_count

  // **Rule 4.** A position is always below the filter's size.
  claim 0 <= result < size
  claim result == @hashes[index] % size

  Int(@hashes[index] % u64(size))
}

pub fn Filter.may_hold(self, service: Service) -> Bool {
  claim result
    == every index in 0..@hash_count { @counters[service.hashes[index] % @counters.size] > 0 }

  for index in 0..@hash_count {
    if @counters[service.position(index, @counters.size)] == 0 { return false }
  }

  true
}

// A probability, such as a false-positive rate.
pub type Rate = Decimal(12) where 0 <= it <= 1
const certain = 1_000_000_000_000  // A Rate of 1, in its units.

spec fn power(base: Int, exponent: Int) -> Int {
  claim if base >= 0 { result >= 0 }

  if exponent <= 0 { 1 } else { base * power(base, exponent - 1) }
}

proof fn rounding_adds_at_most_one(units: Int, next: Int, used: Int, size: Int, done: Int) {
  require 0 <= used <= size and done >= 0
  require (next - 1) * size <= units * used
  require (units - done) * power(size, done) <= certain * power(used, done)
  claim (next - done - 1) * power(size, done + 1) <= certain * power(used, done + 1)

  prove (next - done - 1) * size * power(size, done) <= (units - done) * used * power(size, done)
}

// The chance that all of an absent service's positions are in use, which is the share of counters
// in use to the power of the hash count. It's rounded up, so that no filter gets under a budget by
// rounding.
pub fn Filter.false_positive_rate(self) -> Rate {
  spec in_use = @counters.count(counter => counter != 0)
  spec numerator = certain * power(in_use, @hash_count)
  spec denominator = power(@counters.size, @hash_count)

  // It's never below the exact rate, and is above it by at most a trillionth for each hash.
  claim result.units * denominator >= numerator
  claim (result.units - @hash_count) * denominator <= numerator

  used = @counters.count(counter => counter != 0)
  var units = certain
  for done in 0..@hash_count {
    invariant 0 <= units <= certain
    invariant units * power(@counters.size, done) >= certain * power(used, done)
    invariant (units - done) * power(@counters.size, done) <= certain * power(used, done)

    next = (units * used).ceil_div(@counters.size)
    proof rounding_adds_at_most_one(units, next, used, @counters.size, done)
    units = next
  }

  Rate.units(units)
}

// The positions to change by one. A position may be listed many times, and in both lists.
pub data Delta { increments: List<u16>, decrements: List<u16> }

pub type DeltaFault =
  | bad_position(position: u16)
  | underflow(position: u16)
  | overflow(position: u16)

pub fn DeltaFault.position(self) -> u16 {
  match self {
    :bad_position(position) | :underflow(position) | :overflow(position) => position
  }
}

spec fn times_listed(positions: [u16], at: Int) -> Int {
  positions.count(position => position == at)
}

// What a counter would come to, if it had no bounds.
spec fn Delta.total_at(self, before: Filter, at: Int) -> Int {
  before.counters[at] + times_listed(@increments, at) - times_listed(@decrements, at)
}

pub spec fn Delta.fits(self, before: Filter) -> Bool {
  (every position in @increments { position < before.counters.size })
    and (every position in @decrements { position < before.counters.size })
    and every at in 0..before.counters.size { 0 <= @total_at(before, at) <= 15 }
}

pub spec fn Delta.turns(self, before: Filter, after: Filter) -> Bool {
  after.hash_count == before.hash_count
    and after.counters.size == before.counters.size
    and every at in 0..before.counters.size { after.counters[at] == @total_at(before, at) }
}

// Whether a fault names something that's really wrong with this delta.
pub spec fn Delta.has_fault(self, before: Filter, fault: DeltaFault) -> Bool {
  match fault {
    :bad_position(at) => at >= before.counters.size and (@increments.has(at) or @decrements.has(at))
    :underflow(at) => at < before.counters.size and @total_at(before, at) < 0
    :overflow(at) => at < before.counters.size and @total_at(before, at) > 15
  }
}

// Returns the filter that a delta leads to. Only each counter's net change matters, so a node can
// swap one service for another where a counter is full.
pub fn Filter.after(self, delta: Delta) -> Filter fails DeltaFault {
  // **Rule 1.** A delta is refused exactly if it doesn't fit, and is otherwise applied in full.
  claim succeeds == delta.fits(self)
  claim if succeeds { delta.turns(self, result) }
  claim if fails fault { delta.has_fault(self, fault) }

  ups = tally(delta.increments, @counters.size)
  downs = tally(delta.decrements, @counters.size)

  // This has no spare room, since deltas are still taken when memory is short.
  var counters = List<Counter>()
  counters.reserve_exact(@counters.size)
  for at, counter in @counters {
    count = counter + ups[at] - downs[at]
    if count < 0 { fail :underflow(u16(at)) }
    if count > max_count { fail :overflow(u16(at)) }
    counters.push(u8(count))
  }

  Filter { hash_count: @hash_count, counters }
}

// Counts how often each of a filter's positions is listed.
fn tally(positions: [u16], size: FilterSize) -> List<Size> fails DeltaFault {
  claim succeeds == every position in positions { position < size }
  claim if succeeds {
    result.size == size and every at in 0..size { result[at] == times_listed(positions, at) }
  }

  claim if fails fault {
    fault is :bad_position(at) and at >= size and positions.has(at)
  }

  var counts = List.filled(size, Size(0))
  for position in positions {
    if position >= size { fail :bad_position(position) }
    counts[position] += 1
  }

  counts
}

// ## Why a service that's held is always found
// These link a filter to the services that its node holds, which the registry never sees.
// src/history.stet carries them through to a query's answer.

// What a node holds as of one of its updates, and its filter's shape. `added` and `removed` are the
// change since the version that a delta builds on, and don't matter to a whole summary.
pub data Holding {
  hash_count: HashCount,
  size: FilterSize,
  kept: List<Service>,
  added: List<Service>,
  removed: List<Service>,
}

pub spec fn Holding.services(self) -> [Service] { @kept + @added }

// What these services add to one counter of a filter with this shape.
spec fn load(services: [Service], hash_count: HashCount, size: FilterSize, at: Int) -> Int {
  services.sum(service => share(service, hash_count, size, at))
}

spec fn share(service: Service, hash_count: HashCount, size: FilterSize, at: Int) -> Int {
  range_list(0, hash_count).count(index => service.hashes[index] % size == at)
}

pub spec fn Filter.summarizes(self, holding: Holding) -> Bool {
  @hash_count == holding.hash_count
    and @counters.size == holding.size
    and every at in 0..holding.size {
      @counters[at] == load(holding.services(), holding.hash_count, holding.size, at)
    }
}

// Whether a delta lists the positions of the services that came and went, and removes only
// services that were held.
pub spec fn Delta.describes(self, before: Holding, after: Holding) -> Bool {
  after.hash_count == before.hash_count
    and after.size == before.size
    and is_permutation(before.services(), after.kept + after.removed)
    and every at in 0..after.size {
      times_listed(@increments, at) == load(after.added, after.hash_count, after.size, at)
        and times_listed(@decrements, at) == load(after.removed, after.hash_count, after.size, at)
    }
}

// **Rule 3.** A summary never hides one of its services.
pub proof fn held_service_is_found(filter: Filter, holding: Holding, service: Service) {
  require filter.summarizes(holding) and holding.services().has(service)
  claim filter.may_hold(service)
}

// **Rule 3.** It's still a summary of what the node holds after any services come and go, even
// those that share counters with the ones that are kept.
pub proof fn delta_keeps_the_summary(
  before: Filter,
  delta: Delta,
  after: Filter,
  held: Holding,
  next: Holding,
) {
  require before.summarizes(held) and delta.describes(held, next) and delta.turns(before, after)
  claim after.summarizes(next)

  // What was held loads each counter just as the kept and the removed services do together.
  prove every at in 0..next.size {
    after.counters[at] == load(next.services(), next.hash_count, next.size, at)
  } by {
    // They're the same services in another order.
    permutation_sum(
      held.services(),
      next.kept + next.removed,
      service => share(service, next.hash_count, next.size, at),
    )
  }
}
