// The secret that the registry shares with its nodes, and all that's derived from it.
must not panic

import codec
import siphash { siphash }
import ./filter { Service, max_hash_count }

pub type Key { bytes: [u8; 16] }

pub fn Key.from_hex(text: Str) -> Key? {
  decoded = try codec.from_hex(text)
  if decoded.size != 16 { return none }
  var bytes = [u8(0); 16]
  for at, byte in decoded { bytes[at] = byte }

  Key { bytes }
}

// The first byte keeps the key's uses apart. It's a position's index, which is below 16, a letter,
// or 255 to choose a part.
fn Key.hash(self, first: u8, rest: [u8]) -> u64 { siphash(@bytes, concat([[first], rest])) }

// Each position has a hash of its own. Stepping through the filter from just two hashes would be
// cheaper, but gives a small filter more false positives than its estimate says.
pub fn Key.service(self, name: [u8]) -> Service {
  var hashes = [u64(0); max_hash_count]
  for index in 0..max_hash_count { hashes[index] = @hash(u8(index), name) }

  Service { part_hash: @hash(255, name), hashes }
}

// `kind` is the letter in the update's header.
pub fn Key.signature(self, kind: u8, body: [u8]) -> u64 { @hash(kind, body) }

// This is saved in place of the key, to tell when the key has changed.
pub fn Key.fingerprint(self) -> u64 { @hash('K', []) }
