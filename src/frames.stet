// A file's frames: what each looks like, and where its bytes are.
import codec
import json { Json }
import server/store

// Frames or bytes, counted from 0, from `start` up to but not including `end`.
pub data Span { start: Size, end: Size } where start < end
pub Span is Json

pub fn Span.size(self) -> Size { @end - @start }

pub fn Span.has(self, at: Int) -> Bool { @start <= at < @end }

pub fn Span.overlaps(self, other: Span) -> Bool { @start < other.end and other.start < @end }

pub fn Span.shifted(self, by: Int) -> Span { Span { start: @start + by, end: @end + by } }

// Two frames show the same picture if their fingerprints are equal. It's written as 16 hex digits.
pub data Fingerprint { bits: u64 }

pub Fingerprint is Shown {
  fn text(self) -> Text { @bits.hex(16) }
}

pub Fingerprint is FromText {
  misfit = "must be 16 hex digits"

  fn read(text: Str) -> Fingerprint? {
    if text.size != 16 { return none }
    Fingerprint { bits: try (try codec.from_hex(text)).be64(0) }
  }
}

// A frame as it's uploaded. Its bytes run from `offset` to the next frame's.
pub data Frame is Json { fingerprint: Fingerprint, offset: Size }

// `offsets` has one more item than `fingerprints`, which is where the last frame ends.
pub type Frames { pub readonly fingerprints: List<u64>, pub readonly offsets: List<Size> }
  claim @fingerprints.size >= 1 and @offsets.size == @fingerprints.size + 1
  claim every i in 1..@offsets.size { @offsets[i - 1] < @offsets[i] }

pub Frames is store.Row

pub type BadFrames = empty | has_no_bytes(frame: Size) | past_the_video

// `end` is where the last frame ends, in a video of `video_size` bytes.
pub fn Frames.new(listed: [Frame], end: Size, video_size: Size) -> Frames {
  claim succeeds
    == (listed.size >= 1
      and (every i in 1..listed.size { listed[i - 1].offset < listed[i].offset })
      and listed[listed.size - 1].offset < end <= video_size)
  claim if succeeds {
    result.fingerprints == listed.map(frame => frame.fingerprint.bits)
      and result.offsets == listed.map(frame => frame.offset) + [end]
  }

  last = listed.last() else fail BadFrames.empty
  if end > video_size or last.offset >= video_size { fail BadFrames.past_the_video }
  for i in 1..listed.size {
    if listed[i - 1].offset >= listed[i].offset { fail BadFrames.has_no_bytes(i - 1) }
  }

  if last.offset >= end { fail BadFrames.has_no_bytes(listed.size - 1) }
  var offsets: List<Size> = listed.map(frame => frame.offset)
  offsets.push(end)
  Frames { fingerprints: listed.map(frame => frame.fingerprint.bits), offsets }
}

pub fn Frames.count(self) -> Size { @fingerprints.size }

// Some frames of a file, and the bytes that they take up.
pub data Extent is Json { frames: Span, bytes: Span }

// Whether `bytes` runs between the offsets that were uploaded for `frames`.
pub spec fn Frames.are_at(self, frames: Span, bytes: Span) -> Bool {
  @offsets.get(frames.start) == some(bytes.start) and @offsets.get(frames.end) == some(bytes.end)
}

pub fn Frames.extent(self, frames: Span) -> Extent {
  require frames.end <= @count()
  claim result.frames == frames and @are_at(frames, result.bytes)

  Extent { frames, bytes: Span { start: @offsets[frames.start], end: @offsets[frames.end] } }
}

pub spec fn differing(ours: Frames, frames: Span, theirs: Frames, shift: Int) -> Int {
  range_list(frames.start, frames.end)
    .count(frame => ours.fingerprints.get(frame) != theirs.fingerprints.get(frame + shift))
}

// Counts those of `frames` that aren't the same as the other file's, `shift` frames on.
pub fn Frames.differences(self, frames: Span, other: Frames, shift: Int) -> Size {
  claim result == differing(self, frames, other, shift)

  var count = 0
  for frame in frames.start..frames.end {
    if @fingerprints[frame] != other.fingerprints[frame + shift] { count += 1 }
  }

  count
}

// Whether the spans follow one another from `start` to `end`, with no gap and no overlap.
pub spec fn tiles(spans: [Span], start: Int, end: Int) -> Bool {
  (every i, span in spans {
    span.start == (if i == 0 { start } else { spans[i - 1].end }) and span.end <= end
  }) and end == (if spans.size == 0 { start } else { spans[spans.size - 1].end })
}

// Whether the spans are in order, and any two that touch begin with different items.
pub spec fn are_apart<T: Exact + Equal>(spans: [Span], items: [T]) -> Bool {
  every later in 0..spans.size, earlier in 0..later {
    (one, other) = (spans[earlier], spans[later])
    one.end < other.start
      or (one.end == other.start and items.get(one.start) != items.get(other.start))
  }
}

// Splits a list that has an item for each frame, wherever one item differs from the next.
pub fn stretches<T: Equal>(items: [T]) -> List<Span> {
  claim tiles(result, 0, items.size)
  claim every frame in 0..items.size {
    any span in result { span.has(frame) }
  }

  claim every span in result, frame in span.start..span.end { items[frame] == items[span.start] }
  claim are_apart(result, items)

  var spans = List<Span>(), start = 0
  for end in 1..items.size + 1 {
    if end == items.size or items[end] != items[start] {
      spans.push(Span { start, end })
      start = end
    }
  }

  spans
}
