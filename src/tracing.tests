import ./comparison { compare }
import ./model { Limits, Reel, sketch }
import ./sketches { add, new_archive }

const usual = Limits { min_run: 4, max_mismatches: 1 }

// Returns the segments, and the ids that their origins stand for. Source i has the id "i".
fn traced(program: Str, sources: [Text], limits: Limits = usual) -> (List<Segment>, List<Text>) {
  var state = new_archive(limits.min_run, limits.max_mismatches)
  add(edit state, "program", :program, program)
  for i, source in sources { add(edit state, "{i}", :source, source) }
  found = compare(state, "program", [:source])
  (
    trace_frames(found.pictures, found.related.map(other => other.matches)),
    found.related.map(other => other.id),
  )
}

// Returns a letter for each frame: t, a or u for its status, or f if it's untraced filler.
fn statuses(program: Str, sources: [Text]) -> Text {
  traced(program, sources).0
    .map(segment => {
      (if segment.is_filler { "f" } else { segment.status().name[..1] }).repeat(
        segment.frames.size()
      )
    })
    .join("")
}

expect statuses("..abXde..QQ", ["abcde"]) == "fftttttffuu"
expect statuses("ab..cd", ["ab..cd"]) == "tttttt"
expect statuses("abcd", []) == "uuuu"

test "frames that two sources have are ambiguous, and only those" {
  expect statuses("abcdefgh", ["abcdefgh", "cdef"]) == "ttaaaatt"
}

test "a shot that one source has twice is ambiguous, unless its neighbors settle it" {
  expect statuses("abcd", ["abcdXYZabcd"]) == "aaaa"
  expect statuses("abcde", ["abcdXYZabcde"]) == "ttttt"
}

test "a slow shot is traced to its true place" {
  (segments, _) = traced("aaabbbcccddd", ["zzzaaabbbcccdddeee"])
  expect segments.map(segment => segment.origins)
    == [[Origin { source: 0, shift: 3, is_repeated: false }]]
}

test "each frame gets the origins that the model gives it" (
  program: Reel,
  first: Reel,
  second: Reel,
  limits: Limits,
) {
  sources = [sketch(first), sketch(second)]
  (segments, ids) = traced(sketch(program), sources, limits)
  for frame in 0..program.size {
    [segment] = segments.filter(it => it.frames.has(frame)) else panic("it isn't reported once")
    places = sources.map(source => model.places(sketch(program), frame, source, limits))
    expect segment.status() == match places.sum(it => it.size) {
      0 => :untraced
      1 => :traced
      else => :ambiguous
    }

    expect segment.is_filler == (segment.status() is :untraced and program[frame] is :black)
    for i, expected in places {
      origins = segment.origins.filter(origin => ids[origin.source] == "{i}")
      expect origins.map(origin => frame + origin.shift) == expected.first_items(1)
      expect origins.any(origin => origin.is_repeated) == (expected.size > 1)
    }
  }
}
