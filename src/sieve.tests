test "picks out just what both lists have" (ours: List<u64>, theirs: List<u64>, both: List<u64>) {
  expect Set.of(Sieve(ours + both).shared_with(both + theirs))
    == Set.of(ours + both).intersection(Set.of(both + theirs))
}

test "loses nothing from a long list" {
  ours = List.filled_by(20_000, i => u64(3 * i))
  expect Sieve(ours).shared_with(List.filled_by(60_000, i => u64(i))) == ours
}
