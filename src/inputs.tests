import server/scenarios
import ./scenes { hire, log_in, mark, with_server }
import ./tapes { add, add_harbor, add_news, footage }

with scenarios

test "the lists of files and of marks come in pages" {
  with_server(() => {
    ann = hire("ann", "archivist")
    tapes = [add_harbor(ann), add_news(ann), add(ann, "source", "Market", footage(1000, 1100))]
    marks = tapes.map(tape => mark(ann, "footage", tape.id, 0, 1).text_at("id"))
    for (list, ids) in [("files", tapes.map(tape => copy tape.id)), ("marks", marks)] {
      first = ann.get("/{list}?limit=2")
      expect first.int_at("{list}.size") == 2
      for i in 0..2 { expect first.text_at("{list}.{i}.id") == ids[i] }

      second = ann.get("/{list}?limit=2&from={first.text_at("next")}")
      expect second.int_at("{list}.size") == 1 and second.text_at("{list}.0.id") == ids[2]
      expect second.json_at("next") == "null"
    }
  })
}

test "a page has at least one item, and at most as many as its list allows" {
  with_server(() => {
    ann = hire("ann", "archivist")
    for (list, most) in [("files", 200), ("marks", 200), ("unique", 50)] {
      for limit in [0, most + 1] { expect ann.get("/{list}?limit={limit}").status() == 400 }
      expect ann.get("/{list}?limit={most}").status() == 200
    }
  })
}

test "the list of members has no pages" {
  with_server(() => {
    _ = hire("ann", "archivist")
    expect log_in("root").get("/members?limit=1").int_at("members.size") == 2
  })
}
