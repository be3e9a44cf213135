// The secret that the registry shares with its nodes, and all that's derived from it.
must not panic

import arrays
import codec
import siphash { siphash }
import ./filter { Service }

pub type Key { bytes: [u8; 16] }

pub fn Key.from_hex(text: Str) -> Key? {
  bytes = try codec.from_hex(text)
  if bytes.size == 16 { Key { bytes: arrays.filled_by(at => bytes[at]) } } else { none }
}

// The first byte keeps the key's uses apart. It's a position's index, which is below 16, or a
// letter.
fn Key.hash(self, first: u8, rest: [u8]) -> u64 { siphash(@bytes, concat([[first], rest])) }

// Each position has a hash of its own. Stepping through the filter from just two hashes would be
// cheaper, but gives a small filter more false positives than its estimate says.
pub fn Key.service(self, name: [u8]) -> Service {
  Service { hashes: arrays.filled_by(index => @hash(u8(index), name)) }
}

// `kind` is the letter in the update's header.
pub fn Key.signature(self, kind: u8, body: [u8]) -> u64 { @hash(kind, body) }

// This is saved in place of the key, to tell when the key has changed.
pub fn Key.fingerprint(self) -> u64 { @hash('K', []) }
