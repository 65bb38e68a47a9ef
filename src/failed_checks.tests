// What a passage or a pull sends if a file is checked while it's on its way.
import random
import tasks
import server/scenarios
import ./pauses { Documentary }
import ./replies { clips_in }
import ./scenes { with_server }
import ./tapes { Event, Tape, add, footage }

with scenarios

// The pull takes bytes from Quay and Market, and the passage from Market alone.
const pull = "pull/video?start=0&end=200"
const passage = "passage/video?start=100&end=200"

// A check, and what may follow if it fails.
const aftermaths: List<List<Event>> = [
  [:checked],
  [:checked, :uploaded_again],
  [:checked, :removed],
  [:checked, :put_back, :checked],
]

test "a pull breaks off if a source fails a check after its clip was sent, whatever follows" {
  with_server(() => {
    (doc, events) = (Documentary(), each(aftermaths))
    doc.quay.overwrite(at: 100)
    expect doc.download(pull, () => doc.quay.undergo_all(events)) is none
    if events.has(:uploaded_again) or events.has(:put_back) {
      expect clips_in(doc.program.get(pull).bytes()) == [doc.quay.video, doc.market.video]
    }
  })
}

test "a passage breaks off if its source fails a check, whatever follows" {
  with_server(() => {
    (doc, events) = (Documentary(), each(aftermaths))
    doc.market.overwrite(at: 390_000)
    expect doc.download(passage, () => doc.market.undergo_all(events)) is none
  })
}

test "a passage breaks off if its video is written to while it's being read" {
  with_server(() => {
    doc = Documentary()
    expect doc.download(passage, () => doc.market.overwrite(at: 390_000)) is none
  })
}

test "nothing breaks off for a check that passes, or for one that another file fails" {
  with_server(() => {
    doc = Documentary()
    for route in [pull, passage] {
      whole = doc.program.get(route).bytes()
      arrived = doc.download(route, () => {
        for tape in [doc.quay, doc.market] { tape.undergo(:checked) }
        doc.harbor.undergo_all([:overwritten, :checked])
      })

      expect arrived == some(whole)
    }

    expect clips_in(doc.program.get(pull).bytes()) == [doc.quay.video, doc.market.video]
    expect doc.program.get(passage).bytes() == doc.market.video
  })
}

const drawn_events: List<Event> = [:overwritten, :put_back, :checked, :uploaded_again, :removed]

// What has become of a tape since the download began.
data Fate {
  is_whole: Bool,
  is_replaced: Bool = false,
  is_removed: Bool = false,
  has_failed_check: Bool = false,

  // This is about the copy that was in place when the download began.
  was_written_to: Bool = false,
}

fn Fate.follow(edit self, tape: Tape, event: Event) {
  if @is_removed { return }
  tape.undergo(event)
  match event {
    :overwritten | :put_back => {
      @is_whole = event is :put_back
      if not @is_replaced { @was_written_to = true }
    }
    :checked => if not @is_whole { @has_failed_check = true }
    :uploaded_again => (@is_whole, @is_replaced) = (true, true)
    :removed => @is_removed = true
    else => panic("it isn't drawn")
  }

  if not @is_removed { expect (tape.on_disk() == some(tape.video)) == @is_whole }
}

test "a download breaks off just if a file that it takes bytes from went bad meanwhile" (
  seed: u64,
) {
  set_time_limit(120s)
  with_server(() => {
    var rng = random.new(seed)
    (doc, is_pull) = (Documentary(market_width: 2_000), rng.below(2) == 0)
    (route, tapes) = (if is_pull { pull } else { passage }, doc.sources())
    var fates = List.filled_by(tapes.size, _ => Fate { is_whole: rng.below(2) == 0 })
    for i, tape in tapes {
      // A check that failed before the download began has no bearing on it.
      if rng.below(2) == 0 { tape.undergo_all([:overwritten, :checked, :uploaded_again]) }
      if not fates[i].is_whole { tape.undergo(:overwritten) }
    }

    undisturbed = doc.program.get(route).bytes()
    arrived = doc.download(route, () => {
      for i, tape in tapes {
        for _ in 0..rng.below(5) {
          fates[i].follow(tape, drawn_events[rng.below(drawn_events.size)])
        }
      }
    })

    // Only a pull takes bytes from Quay, and it has read them before the pause.
    (quay, market) = (fates[0], fates[1])
    if market.has_failed_check or market.was_written_to or (is_pull and quay.has_failed_check) {
      expect arrived is none
    } else {
      expect arrived == some(undisturbed)
    }
  })
}

// The server may be waiting to send any of its last bytes, even those that follow the last clip.
test "a failed check breaks a download off however little is left to send" {
  set_time_limit(120s)
  (is_pull, unsent) = (each(true, false), each(600, 1_500, 5_000, 20_000, 70_000))
  with_server(() => {
    besides_market = if is_pull { 4_096 } else { 0 }
    doc = Documentary(market_width: (65_536 + unsent - besides_market) / 100)
    doc.market.overwrite(at: 100)
    route = if is_pull { pull } else { passage }
    expect doc.program.get(route).bytes().size > 65_536
    expect doc.download(route, () => doc.market.undergo(:checked)) is none
  })
}

test "a passage that races with its best source's failed check is never refused" {
  set_time_limit(120s)
  with_server(() => {
    doc = Documentary(market_width: 4)
    proxy = add(doc.program.client, "source", "Proxy", footage(100, 200))
    doc.market.overwrite(at: 100)
    undisturbed = doc.program.get(passage).bytes()
    (download, _) =
      simulate(only: [], () => tasks.all(() => doc.program.get(passage), () => doc.market.check()))

    expect download.end is :truncated or [undisturbed, proxy.video].has(download.bytes())
  })
}
