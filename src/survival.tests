import ./comparison { compare }
import ./model { Limits, Reel, sketch }
import ./sketches { add, new_archive }
import ./state { Kind }

// Returns `ours` with an underscore for each frame that isn't listed.
fn survivors(
  ours: Str,
  others: [Text],
  limits: Limits = Limits { min_run: 4, max_mismatches: 1 },
) -> Text {
  var state = new_archive(limits.min_run, limits.max_mismatches)
  add(edit state, "ours", :source, ours)
  for i, other in others { add(edit state, "{i}", Kind.all[i % 2], other) }
  found = compare(state, "ours", Kind.all)
  passages = unique_passages(found.pictures, found.related.flat_map(other => other.matches))
  List
    .filled_by(ours.size, at => if passages.any(passage => passage.has(at)) {
      ours[at..at + 1]
    } else {
      "_"
    })
    .join("")
}

expect survivors("..abcdefghijkl", ["bcde", "hiXkl"]) == "__a____fg_____"

test "footage is listed if another file has too little of it to match, or only this one repeats it" {
  expect survivors("abcdef", ["abc"]) == "abcdef"
  expect survivors("abcdabcd", []) == "abcdabcd"
}

test "footage that another file has blacked out is listed" {
  expect survivors("abcdefghijk", ["abcd...hijk"]) == "____efg____"
}

test "lists just the frames that the model leaves unmatched" (
  ours: Reel,
  first: Reel,
  second: Reel,
  limits: Limits,
) {
  others = [sketch(first), sketch(second)]
  runs = others.flat_map(other => model.all_matches(sketch(ours), other, limits))
  listed = survivors(sketch(ours), others, limits)
  for at, letter in ours {
    expect (listed[at] != '_')
      == (letter is not :black and not runs.any(run => run.start <= at < run.end))
  }
}
