import ./filler { Mark }
import ./sketches { add, fingerprints, new_archive }

fn related_to(state: State, id: Str, kinds: [Kind] = Kind.all) -> List<Text> {
  compare(state, id, kinds).related.map(other => other.id)
}

test "a file is compared with the other files of the kinds that are asked for" {
  var state = new_archive()
  add(edit state, "news", :program, "abcd....wxyz")
  add(edit state, "review", :program, "wxyz")
  add(edit state, "tape1", :source, "abcdef")
  add(edit state, "tape2", :source, "zyxw....")
  expect related_to(state, "news") == ["review", "tape1"]
  expect related_to(state, "news", [:source]) == ["tape1"]
}

test "titles stop matching once they're common, unless they're marked as footage" {
  var state = new_archive(common_in_files: 3)
  add(edit state, "one", :program, "TUVWabcd")
  add(edit state, "two", :program, "TUVWefghTUVW")
  expect related_to(state, "one") == ["two"]

  add(edit state, "zed", :source, "TUVW")
  expect related_to(state, "one") == []

  state.marks.insert("m", Mark {
    label: "Famous",
    treat_as: :footage,
    fingerprints: fingerprints("TUVW"),
  })

  expect related_to(state, "one") == ["two", "zed"]
}

test "a still that's too long to compare is refused, until it's marked as filler" {
  var state = new_archive()
  for id in ["one", "two"] { add(edit state, id, :source, "abcd" + "s".repeat(100)) }
  expect compare(state, "one", Kind.all, steps: 1_000) fails error.Error { status: 422, .. }

  state.marks.insert("m", Mark {
    label: "Blue",
    treat_as: :filler,
    fingerprints: fingerprints("s"),
  })

  expect compare(state, "one", Kind.all, steps: 1_000).related.size == 1
}

test "a single picture that's held for the run length is a match" {
  var state = new_archive()
  for id in ["one", "two"] { add(edit state, id, :source, "ssss") }
  expect related_to(state, "one") == ["two"]
}
