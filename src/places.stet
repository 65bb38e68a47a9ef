// Chooses the place that each frame of a passage is pulled from.
import ./alignment { Match, is_covered }
import ./comparison { Related }
import ./frames { Frames, Span }
import ./offers { Offer, Place, best_of_each_source }

pub spec fn holds_at(source: Related, shift: Int, frame: Int) -> Bool {
  any found in source.matches { found.shift == shift and found.frames.has(frame) }
}

pub spec fn is_held(frame: Int, sources: [Related]) -> Bool {
  any source in sources { is_covered(frame, source.matches) }
}

// Whether any of the dubs holds the frame, or else any of the originals.
spec fn is_held_by(are_dubs: Bool, frame: Int, sources: [Related]) -> Bool {
  any source in sources {
    source.is_dub == are_dubs and is_covered(frame, source.matches)
  }
}

// Whether the place holds the frame, or else there's no place that does. It's only in a dub if no
// original holds the frame.
pub spec fn is_place_of(place: Place?, frame: Int, sources: [Related]) -> Bool {
  match place {
    some(it) => it.source < sources.size
      and holds_at(sources[it.source], it.shift, frame)
      and not (sources[it.source].is_dub and is_held_by(are_dubs: false, frame, sources))
    none => not is_held(frame, sources)
  }
}

// Frames that a place holds without a break, and the matches that cover them, in order.
data Hold { place: Place, frames: Span, matches: List<Match> }

spec fn are_true(holds: [Hold], sources: [Related], are_dubs: Bool) -> Bool {
  every hold in holds, frame in hold.frames.start..hold.frames.end {
    hold.place.source < sources.size
      and sources[hold.place.source].is_dub == are_dubs
      and holds_at(sources[hold.place.source], hold.place.shift, frame)
  }
}

spec fn is_in_any(frame: Int, holds: [Hold]) -> Bool {
  any hold in holds { hold.frames.has(frame) }
}

// Goes forward through some holds, which are in the order of their first frames. `open` has the
// positions of those that have the frame that it's at, and the first `opened` have been reached.
data Sweep { holds: List<Hold>, open: List<Size> = [], opened: Size = 0 }

spec fn are_in_order(holds: [Hold]) -> Bool {
  every later in 0..holds.size, earlier in 0..later {
    holds[earlier].frames.start <= holds[later].frames.start
  }
}

// Whether it has opened no hold that starts after the frame, and closed none that has it.
spec fn Sweep.can_move_to(self, frame: Int) -> Bool {
  @opened <= @holds.size
    and (every at in @open { at < @opened and @holds[at].frames.start <= frame })
    and every at in 0..@opened { @holds[at].frames.end <= frame or @open.has(at) }
}

// Moves on to the first of the frames, and returns as many of them as have just the same holds.
fn Sweep.move_to(edit self, frames: Span) -> Span {
  proved require are_in_order(@holds) and @can_move_to(frames.start)
  claim @holds == old @holds and @can_move_to(frames.start)
  claim result.start == frames.start and result.end <= frames.end
  claim every at in @open { result.end <= @holds[at].frames.end }
  claim if @open.is_empty() {
    every frame in result.start..result.end { not is_in_any(frame, @holds) }
  }

  while @opened < @holds.size and @holds[@opened].frames.start <= frames.start {
    @open.push(@opened)
    @opened += 1
  }

  @open.retain(at => frames.start < @holds[at].frames.end)
  var end = frames.end
  if @opened < @holds.size { end = min(end, @holds[@opened].frames.start) }
  for at in @open { end = min(end, @holds[at].frames.end) }
  Span { start: frames.start, end }
}

// Returns a place for each frame of the passage, or none where no source holds it. Dubs are passed
// over wherever an original holds a frame, and so they make no cut there.
//
// This goes through the passage once, with the holds that are open at each cut. To rank each
// stretch as a passage would go through every match again, for each of thousands of stretches.
pub fn choose_places(program: Frames, passage: Span, sources: [Related]) -> List<Place?> {
  claim result.size == passage.size()
  claim every i, place in result { is_place_of(place, passage.start + i, sources) }

  var originals = Sweep { holds: holds_in(passage, sources, are_dubs: false) }
  var dubs = Sweep { holds: holds_in(passage, sources, are_dubs: true) }
  var places = List<Place?>(), start = passage.start
  while start < passage.end {
    invariant start == passage.start + places.size and start <= passage.end

    // Each frame before `start` has its place.
    invariant every i, place in places { is_place_of(place, passage.start + i, sources) }
    invariant originals.can_move_to(start) and dubs.can_move_to(start)

    var stretch = originals.move_to(Span { start, end: passage.end })
    if originals.open.is_empty() { stretch = dubs.move_to(stretch) }
    holders = if originals.open.is_empty() { dubs } else { originals }
    offers = holders.open.map(at => {
      hold = holders.holds[at]
      Offer(program, stretch, sources, hold.place, hold.longest_match(stretch))
    })

    chosen = choose(offers, before: places.last() else none)
    places.grow_by(stretch.size(), chosen)
    start = stretch.end
  }

  places
}

// Returns the holds of the dubs, or else of the originals, that reach into the passage. They're in
// the order of their first frames.
fn holds_in(passage: Span, sources: [Related], are_dubs: Bool) -> List<Hold> {
  claim are_true(result, sources, are_dubs) and are_in_order(result)
  claim every hold in result { passage.start < hold.frames.end }
  claim every frame in passage.start..passage.end {
    if is_held_by(are_dubs, frame, sources) { is_in_any(frame, result) }
  }

  var holds = List<Hold>()
  for source, related in sources {
    invariant every frame in passage.start..passage.end {
      if is_held_by(are_dubs, frame, sources[..source]) { is_in_any(frame, holds) }
    }

    if related.is_dub != are_dubs { continue }
    var matches = related.matches.filter(found => found.frames.overlaps(passage))
    matches.sort_by(found => (found.shift, found.frames.start))
    for found in matches {
      add_match(edit holds, Place { source, shift: found.shift }, found)
    }
  }

  holds.sort_by_int(hold => hold.frames.start)
  holds
}

fn add_match(edit holds: List<Hold>, place: Place, found: Match) {
  claim every frame: Int {
    if is_in_any(frame, old holds) or found.frames.has(frame) { is_in_any(frame, holds) }
  }

  if edit holds.last() is some(last)
      and last.place == place
      and last.frames.start <= found.frames.start <= last.frames.end {
    last.frames = Span { ..last.frames, end: max(last.frames.end, found.frames.end) }
    last.matches.push(found)
  } else {
    holds.push(Hold { place, frames: found.frames, matches: [found] })
  }
}

// The length of its longest match that reaches into the stretch. No match lies within another at
// the same place, so their ends are in order too.
fn Hold.longest_match(self, stretch: Span) -> Size {
  first = @matches.partition_point(found => found.frames.end <= stretch.start)
  var longest = 0
  for found in @matches[first..] {
    if found.frames.start >= stretch.end { break }
    longest = max(longest, found.agreeing)
  }

  longest
}

// `before` is the place of the stretch just before. To stay there saves a cut that a viewer of the
// program wouldn't see.
fn choose(offers: [Offer], before: Place?) -> Place? {
  claim match result {
    some(place) => offers.any(offer => offer.place == place)
    none => offers.is_empty()
  }

  best = try best_of_each_source(offers).min_by(offer => offer.rank())
  stays = offers.any(offer => {
    some(offer.place) == before
      and offer.place.source == best.place.source
      and offer.differing_frames <= best.differing_frames
  })

  if stays { before } else { best.place }
}
