fn at(offsets: [Size]) -> List<Frame> {
  offsets.map(offset => Frame { fingerprint: Fingerprint { bits: 7 }, offset })
}

test "a frame's bytes run to the next frame, and the last one's to the given end" {
  frames = Frames(at([8, 10, 15]), 19, 30)
  expect frames.extent(Span { start: 0, end: 1 }).bytes == Span { start: 8, end: 10 }
  expect frames.extent(Span { start: 1, end: 3 }).bytes == Span { start: 10, end: 19 }
}

test "every frame has bytes of its own, inside the video" {
  expect Frames(at([]), 9, 9) fails :empty
  expect Frames(at([0, 4, 4]), 9, 9) fails :has_no_bytes(1)
  expect Frames(at([5, 2]), 9, 9) fails :has_no_bytes(0)
  expect Frames(at([0, 4]), 4, 9) fails :has_no_bytes(1)
  expect Frames(at([0, 9]), 9, 9) fails :past_the_video
  expect Frames(at([0, 4]), 10, 9) fails :past_the_video
}

test "a fingerprint reads back as it's written" (fingerprint: Fingerprint) {
  expect json.decode<Fingerprint>(json.encode(fingerprint)) == fingerprint
}

test "a fingerprint is 16 hex digits, in either case" {
  expect json.decode<Fingerprint>(`"FFFFffffFFFFfffe"`).bits == u64.max_value() - 1
  bad = each("", "ff", "00000000000000001", "+000000000000001", "000000000000000g")
  expect json.try_decode<Fingerprint>(json.quote(bad)) is none
}

expect stretches("aabccc".bytes).map(span => (span.start, span.end)) == [(0, 2), (2, 3), (3, 6)]
