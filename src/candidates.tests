import ./comparison { compare }
import ./model { Limits, Reel, sketch }
import ./sketches { add, new_archive }
import ./state { State }

// Returns each candidate's file and first frame.
fn ranking(state: State, start: Size, end: Size) -> List<(Text, Int)> {
  found = compare(state, "news", [:source])
  ranked(found.frames, Span { start, end }, found.related)
    .map(candidate => (candidate.file, Int(candidate.frames.start)))
}

test "the best source differs least, then has the most bytes, and then came first" {
  var state = new_archive()
  add(edit state, "news", :program, "abcdef")
  add(edit state, "1", :source, "abcdef", width: 1)
  add(edit state, "2", :source, "abXdef", width: 9)
  add(edit state, "3", :source, "zabcdef", width: 5)
  add(edit state, "4", :source, "abcdef", width: 5)
  add(edit state, "5", :source, "abcde", width: 20)
  expect ranking(state, 0, 6) == [("3", 1), ("4", 0), ("1", 0), ("2", 0)]
  expect ranking(state, 3, 5)[..2] == [("5", 3), ("2", 3)]
}

test "a passage may span several overlays, but not a cut" {
  var state = new_archive()
  add(edit state, "news", :program, "abcXefgXijkwxyz")
  add(edit state, "tape", :source, "abcdefghijklmnwxyz")
  expect ranking(state, 0, 11) == [("tape", 0)]
  expect ranking(state, 11, 15) == [("tape", 14)]
  expect ranking(state, 10, 12) == []
}

test "a passage is offered from the model's closest place, and where it's traced if that's as close" (
  program: Reel,
  source: Reel,
  limits: Limits,
) {
  (ours, theirs) = (sketch(program), sketch(source))
  var state = new_archive(limits.min_run, limits.max_mismatches)
  add(edit state, "news", :program, ours)
  add(edit state, "tape", :source, theirs)
  runs = model.all_matches(ours, theirs, limits)
  places = List.filled_by(ours.size, frame => model.places(ours, frame, theirs, limits))
  for start in 0..ours.size {
    for end in start + 1..=ours.size {
      covering = runs.filter(run => every frame in start..end {
        runs.any(other => other.shift == run.shift and other.start <= frame < other.end)
      })

      ranks = covering
        .filter(run => run.start < end and start < run.end)
        .map(run => {
          frames = List.filled_by(end - start, i => start + i)
          (frames.count(at => ours[at] != theirs[at + run.shift]), -run.agreeing, run.shift)
        })
        .sorted()

      offered = ranking(state, start, end).map(((_, first)) => first - start)
      expect offered == ranks.first_items(1).map(rank => rank.2)
      for (differing_frames, _, shift) in ranks {
        is_traced = every frame in start..end { places[frame] == [frame + shift] }
        if is_traced and differing_frames == ranks[0].0 { expect offered == [shift] }
      }
    }
  }
}
