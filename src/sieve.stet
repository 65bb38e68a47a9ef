// Picks out one file's fingerprints from another's, fast enough to run over the whole archive.

// `bits` has a bit set for the hash of each member. It's small enough to stay in the processor's
// cache, and it turns away nearly every other fingerprint before the Set is asked.
pub type Sieve { pub readonly members: Set<u64>, bits: List<u64>, unused_hash_bits: UnusedHashBits }
  claim every member in @members { is_set(@bits, hash(member, @unused_hash_bits)) }

// With at least 8, a hash fits in a Size.
type UnusedHashBits = Int where 8 <= it <= 58

const bits_per_member = 64

spec fn is_set(bits: [u64], bucket: Size) -> Bool {
  bucket / 64 < bits.size and has_bit(bits[bucket / 64], bucket % 64)
}

type Bit = Int where 0 <= it < 64

fn has_bit(word: u64, bit: Bit) -> Bool { ((word >> bit) & 1) == 1 }

fn with_bit(word: u64, bit: Bit) -> u64 {
  claim every other in 0..64 {
    has_bit(result, other) == (other == bit or has_bit(word, other))
  }

  word | (u64(1) << bit)
}

pub fn Sieve.new(fingerprints: [u64]) -> Sieve {
  claim every fingerprint: u64 {
    result.members.has(fingerprint) == fingerprints.has(fingerprint)
  }

  members = Set.of(fingerprints)
  var hash_bits = 6
  while (1 << hash_bits) < members.size * bits_per_member { hash_bits += 1 }

  unused_hash_bits: UnusedHashBits = 64 - hash_bits
  var bits = List.filled(1 << (hash_bits - 6), u64(0))
  for member in members {
    invariant every done in members {
      _rest.has(done) or is_set(bits, hash(done, unused_hash_bits))
    }

    bucket = hash(member, unused_hash_bits)
    bits[bucket / 64] = with_bit(bits[bucket / 64], bucket % 64)
  }

  Sieve { members, bits, unused_hash_bits }
}

// Fibonacci hashing, since similar pictures have similar fingerprints.
fn hash(fingerprint: u64, unused_bits: UnusedHashBits) -> Size {
  Size((fingerprint *% 0x9e37_79b9_7f4a_7c15) >> unused_bits)
}

// Returns the members that are in `theirs`, each once.
pub fn Sieve.shared_with(self, theirs: [u64]) -> List<u64> {
  claim every fingerprint: u64 {
    result.has(fingerprint) == (@members.has(fingerprint) and theirs.has(fingerprint))
  }

  claim result.all_distinct(fingerprint => fingerprint)

  var found = Set<u64>()
  for done, fingerprint in theirs {
    invariant every seen: u64 {
      found.has(seen) == (@members.has(seen) and theirs[..done].has(seen))
    }

    bucket = hash(fingerprint, @unused_hash_bits)
    may_be_member = has_bit(@bits[bucket / 64], bucket % 64)
    if may_be_member and @members.has(fingerprint) { found.add(fingerprint) }
  }

  found.keys()
}
