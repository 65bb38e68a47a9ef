// What a passage or a pull sends if a file is checked while it's on its way.
import random
import tasks
import server/scenarios { TestClient, write_file }
import ./scenes { download_with_pause, hire, with_server }
import ./tapes { add, footage, video_of }
import ./tar

with scenarios

data Tape { id: Text, video: List<u8> }

fn Tape.new(ann: TestClient, title: Str, frames: [u64], width: Size) -> Tape {
  Tape {
    id: add(ann, "source", title, frames, width).id,
    video: video_of(title, frames.size * width),
  }
}

fn Tape.overwrite(self, at: Size) {
  write_file("data/videos/{@id}", concat([@video[..at], "????????", @video[at + 8..]]))
}

fn Tape.put_back(self) { write_file("data/videos/{@id}", @video) }

// The program Doc is all of Quay and then all of Market, and has nothing of Harbor.
data Shelf { ann: TestClient, quay: Tape, market: Tape, harbor: Tape, pull: Text, passage: Text }

// By default, Market is much more than the server sends to a client that has stopped reading.
fn Shelf.new(market_width: Size = 4_000) -> Shelf {
  ann = hire("ann", "archivist")
  doc = add(ann, "program", "Doc", footage(0, 200)).id
  Shelf {
    ann,
    quay: Tape(ann, "Quay", footage(0, 100), width: 4),
    market: Tape(ann, "Market", footage(100, 200), market_width),
    harbor: Tape(ann, "Harbor", footage(200, 400), width: 4),
    pull: "/files/{doc}/pull/video?start=0&end=200",
    passage: "/files/{doc}/passage/video?start=100&end=200",
  }
}

fn Shelf.passes_check(self, tape: Tape) -> Bool {
  @ann.post("/files/{tape.id}/check", "").json_at("is_damaged") == "false"
}

fn Shelf.upload_again(self, tape: Tape) {
  expect @ann.call_with_bytes("POST", "/files?kind=source&title=Again", tape.video).status() == 200
}

fn Shelf.remove(self, tape: Tape) { expect @ann.delete("/files/{tape.id}").status() == 204 }

// Returns the body, or none if it broke off.
fn Shelf.download(self, path: Str, pause: fn()) -> List<u8>? {
  (length, body) = download_with_pause(@ann, path, pause)
  if body.size < length { none } else { body }
}

fn clips_in(pull: [u8]) -> List<List<u8>> { tar.unpack(pull)[1..].map(((_, clip)) => copy clip) }

type Ending = nothing | uploaded_again | removed | put_back_and_checked

fn Shelf.fail_check(self, tape: Tape, ending: Ending) {
  expect not @passes_check(tape)
  match ending {
    :nothing => {}
    :uploaded_again => @upload_again(tape)
    :removed => @remove(tape)
    :put_back_and_checked => {
      tape.put_back()
      expect @passes_check(tape)
    }
  }
}

test "a pull breaks off if a source fails a check after its clip was sent, whatever follows" {
  with_server(() => {
    (shelf, ending) = (Shelf(), each(Ending.all))
    shelf.quay.overwrite(100)
    expect shelf.download(shelf.pull, () => shelf.fail_check(shelf.quay, ending)) is none
    if ending is :uploaded_again | :put_back_and_checked {
      expect clips_in(shelf.ann.get(shelf.pull).bytes()) == [shelf.quay.video, shelf.market.video]
    }
  })
}

test "a passage breaks off if its source fails a check, whatever follows" {
  with_server(() => {
    (shelf, ending) = (Shelf(), each(Ending.all))
    shelf.market.overwrite(390_000)
    expect shelf.download(shelf.passage, () => shelf.fail_check(shelf.market, ending)) is none
  })
}

test "a passage breaks off if its video is written to while it's being read" {
  with_server(() => {
    shelf = Shelf()
    expect shelf.download(shelf.passage, () => shelf.market.overwrite(390_000)) is none
  })
}

test "nothing breaks off for a check that passes, or for one that another file fails" {
  with_server(() => {
    shelf = Shelf()
    for path in [shelf.pull, shelf.passage] {
      whole = shelf.ann.get(path).bytes()
      arrived = shelf.download(path, () => {
        expect shelf.passes_check(shelf.quay) and shelf.passes_check(shelf.market)
        shelf.harbor.overwrite(0)
        expect not shelf.passes_check(shelf.harbor)
      })

      expect arrived == some(whole)
    }

    expect clips_in(shelf.ann.get(shelf.pull).bytes()) == [shelf.quay.video, shelf.market.video]
    expect shelf.ann.get(shelf.passage).bytes() == shelf.market.video
  })
}

type Event = overwritten | put_back | checked | uploaded_again | removed

// What has become of a tape since the download began.
data Fate {
  is_whole: Bool,
  is_replaced: Bool = false,
  is_removed: Bool = false,
  has_failed_check: Bool = false,

  // This is about the copy that was in place when the download began.
  was_written_to: Bool = false,
}

fn Shelf.apply(self, event: Event, tape: Tape, edit fate: Fate) {
  if fate.is_removed { return }
  match event {
    :overwritten | :put_back => {
      fate.is_whole = event is :put_back
      if fate.is_whole { tape.put_back() } else { tape.overwrite(100) }
      if not fate.is_replaced { fate.was_written_to = true }
    }
    :checked => {
      expect @passes_check(tape) == fate.is_whole
      if not fate.is_whole { fate.has_failed_check = true }
    }
    :uploaded_again => {
      @upload_again(tape)
      (fate.is_whole, fate.is_replaced) = (true, true)
    }
    :removed => {
      @remove(tape)
      fate.is_removed = true
    }
  }
}

test "a download breaks off just if a file that it takes bytes from went bad meanwhile" (
  seed: u64,
) {
  set_time_limit(120s)
  with_server(() => {
    var rng = random.new(seed)
    (shelf, is_pull) = (Shelf(market_width: 2_000), rng.below(2) == 0)
    path = if is_pull { shelf.pull } else { shelf.passage }
    tapes = [shelf.quay, shelf.market, shelf.harbor]
    var fates = List.filled_by(tapes.size, _ => Fate { is_whole: rng.below(2) == 0 })
    for i, tape in tapes {
      // A check that failed before the download began has no bearing on it.
      if rng.below(2) == 0 {
        tape.overwrite(100)
        shelf.fail_check(tape, :uploaded_again)
      }

      if not fates[i].is_whole { tape.overwrite(100) }
    }

    undisturbed = shelf.ann.get(path).bytes()
    arrived = shelf.download(path, () => {
      for i, tape in tapes {
        for _ in 0..rng.below(5) {
          shelf.apply(Event.all[rng.below(Event.all.size)], tape, edit fates[i])
        }
      }
    })

    // Only a pull takes bytes from Quay, and it has read them before the pause.
    (quay, market) = (fates[0], fates[1])
    if market.has_failed_check or market.was_written_to or (is_pull and quay.has_failed_check) {
      expect arrived is none
    } else {
      expect arrived == some(undisturbed)
    }
  })
}

// The server may be waiting to send any of its last bytes, even those that follow the last clip.
test "a failed check breaks a download off however little is left to send" {
  set_time_limit(120s)
  (is_pull, unsent) = (each(true, false), each(600, 1_500, 5_000, 20_000, 70_000))
  with_server(() => {
    besides_market = if is_pull { 4_096 } else { 0 }
    shelf = Shelf(market_width: (65_536 + unsent - besides_market) / 100)
    shelf.market.overwrite(100)
    path = if is_pull { shelf.pull } else { shelf.passage }
    expect shelf.ann.get(path).bytes().size > 65_536
    expect shelf.download(path, () => shelf.fail_check(shelf.market, :nothing)) is none
  })
}

test "a passage that races with its best source's failed check is never refused" {
  set_time_limit(120s)
  with_server(() => {
    shelf = Shelf(market_width: 4)
    proxy = Tape(shelf.ann, "Proxy", footage(100, 200), width: 1)
    shelf.market.overwrite(100)
    undisturbed = shelf.ann.get(shelf.passage).bytes()
    (download, _) = simulate(
      only: [],
      () => tasks.all(() => shelf.ann.get(shelf.passage), () => shelf.passes_check(shelf.market)),
    )

    expect download.end is :truncated or [undisturbed, proxy.video].has(download.bytes())
  })
}
