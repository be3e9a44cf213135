// A counting Bloom filter of one node's service names.
must not panic

pub const max_size = 16_384  // Packed, these are 8 KiB, which any system sends in one datagram.
pub const max_hash_count = 16
pub const max_count = 15

pub type Counter = u8 where it <= max_count
pub type FilterSize = Int where 1 <= it <= max_size

// How many positions each service takes.
pub type HashCount = Int where 1 <= it <= max_hash_count

pub data Filter { hash_count: HashCount, counters: List<Counter> }
  where 1 <= counters.size <= max_size
