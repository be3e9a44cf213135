// The secret that the registry shares with its nodes, and all that's derived from it.
must not panic

import arrays
import codec
import siphash { siphash }
import ./filter { Service }

pub type Key { bytes: [u8; 16] }

pub fn Key.from_hex(text: Str) -> Key? {
  bytes = try codec.from_hex(text)
  if bytes.size == 16 { Key { bytes: arrays.filled_by(at => bytes[at]) } } else { none }
}

// Each position has a hash of its own. Stepping through the filter from just two hashes would be
// cheaper, but gives a small filter more false positives than its estimate says.
pub fn Key.service(self, name: [u8]) -> Service {
  Service { hashes: arrays.filled_by(index => siphash(@bytes, concat([[u8(index)], name]))) }
}
