// Picks out one file's fingerprints from another's, fast enough to run over the whole archive.

// `bits` has a bit set for the hash of each member. It's small enough to stay in the processor's
// cache, and it turns away nearly every other fingerprint before the Set is asked.
pub type Sieve { members: Set<u64>, bits: List<u64>, unused_hash_bits: UnusedHashBits }

type UnusedHashBits = Int where 1 <= it <= 58

const bits_per_member = 64

pub fn Sieve.new(fingerprints: [u64]) -> Sieve {
  members = Set.of(fingerprints)
  var hash_bits = 6
  while (1 << hash_bits) < members.size * bits_per_member { hash_bits += 1 }

  var bits = List.filled(1 << (hash_bits - 6), u64(0))
  for member in members {
    bucket = hash(member, 64 - hash_bits)
    bits[bucket / 64] |= u64(1) << (bucket % 64)
  }

  Sieve { members, bits, unused_hash_bits: 64 - hash_bits }
}

// Fibonacci hashing, since similar pictures have similar fingerprints.
fn hash(fingerprint: u64, unused_bits: UnusedHashBits) -> Size {
  Size((fingerprint *% 0x9e37_79b9_7f4a_7c15) >> unused_bits)
}

// Returns the members that are in `theirs`, each once.
pub fn Sieve.shared_with(self, theirs: [u64]) -> List<u64> {
  var found = Set<u64>()
  for fingerprint in theirs {
    bucket = hash(fingerprint, @unused_hash_bits)
    may_be_member = ((@bits[bucket / 64] >> (bucket % 64)) & 1) == 1
    if may_be_member and @members.has(fingerprint) { found.add(fingerprint) }
  }

  found.keys()
}
