// Chooses the place that each frame of a passage is pulled from.
import ./alignment { Match, is_covered }
import ./comparison { Related }
import ./frames { Frames, Span }

// A source, lined up so that it has the program's frames `shift` frames on. `source` is a position
// in the list of sources.
pub data Place { source: Size, shift: Int }

pub spec fn holds_at(source: Related, shift: Int, frame: Int) -> Bool {
  any found in source.matches { found.shift == shift and found.frames.has(frame) }
}

pub spec fn is_held(frame: Int, sources: [Related]) -> Bool {
  any source in sources { is_covered(frame, source.matches) }
}

// Whether the place holds the frame, or else there's no place that does.
pub spec fn is_place_of(place: Place?, frame: Int, sources: [Related]) -> Bool {
  match place {
    some(it) => it.source < sources.size and holds_at(sources[it.source], it.shift, frame)
    none => not is_held(frame, sources)
  }
}

// Frames that a place holds without a break, and the matches that cover them, in order.
data Hold { place: Place, frames: Span, matches: List<Match> }

spec fn are_true(holds: [Hold], sources: [Related]) -> Bool {
  every hold in holds, frame in hold.frames.start..hold.frames.end {
    is_place_of(hold.place, frame, sources)
  }
}

spec fn is_in_any(frame: Int, holds: [Hold]) -> Bool {
  any hold in holds { hold.frames.has(frame) }
}

// Returns a place for each frame of the passage, or none where no source holds it.
//
// This goes through the passage once, with the holds that are open at each cut. To rank each
// stretch as a passage would go through every match again, for each of thousands of stretches.
pub fn choose_places(program: Frames, passage: Span, sources: [Related]) -> List<Place?> {
  claim result.size == passage.size()
  claim every i, place in result { is_place_of(place, passage.start + i, sources) }

  holds = holds_in(passage, sources)
  var places = List<Place?>(), open = List<Size>(), opened = 0, start = passage.start
  while start < passage.end {
    invariant start == passage.start + places.size and start <= passage.end
    invariant every i, place in places { is_place_of(place, passage.start + i, sources) }
    invariant 0 <= opened <= holds.size
    invariant every at in open { at < opened and holds[at].frames.start <= start }
    invariant every at in 0..opened { holds[at].frames.end <= start or open.has(at) }
    invariant every at in opened..holds.size { start < holds[at].frames.end }

    open.retain(at => start < holds[at].frames.end)
    while opened < holds.size and holds[opened].frames.start <= start {
      invariant every at in open { at < opened and holds[at].frames.has(start) }
      invariant every at in 0..opened { holds[at].frames.end <= start or open.has(at) }

      open.push(opened)
      opened += 1
    }

    var end = passage.end
    if opened < holds.size { end = min(end, holds[opened].frames.start) }
    for done, at in open {
      invariant opened == holds.size or end <= holds[opened].frames.start
      invariant every earlier in open[..done] { end <= holds[earlier].frames.end }

      end = min(end, holds[at].frames.end)
    }

    stretch = Span { start, end }
    offers = open.map(at => Offer(program, stretch, sources, holds[at]))
    chosen = choose(offers, before: places.last() else none)
    places.grow_by(stretch.size(), chosen)
    start = end
  }

  places
}

// Returns the holds that reach into the passage, by their first frames.
fn holds_in(passage: Span, sources: [Related]) -> List<Hold> {
  claim are_true(result, sources)
  claim every hold in result { passage.start < hold.frames.end }
  claim every frame in passage.start..passage.end {
    if is_held(frame, sources) { is_in_any(frame, result) }
  }

  claim every later in 0..result.size, earlier in 0..later {
    result[earlier].frames.start <= result[later].frames.start
  }

  var holds = List<Hold>()
  for source, related in sources {
    var matches = related.matches.filter(found => found.frames.overlaps(passage))
    matches.sort_by(found => (found.shift, found.frames.start))
    for found in matches {
      add_match(edit holds, Place { source, shift: found.shift }, found)
    }
  }

  holds.sort_by_int(hold => hold.frames.start)
  holds
}

fn add_match(edit holds: List<Hold>, place: Place, found: Match) {
  claim every frame: Int {
    if is_in_any(frame, old holds) or found.frames.has(frame) { is_in_any(frame, holds) }
  }

  if edit holds.last() is some(last)
      and last.place == place
      and last.frames.start <= found.frames.start <= last.frames.end {
    last.frames = Span { ..last.frames, end: max(last.frames.end, found.frames.end) }
    last.matches.push(found)
  } else {
    holds.push(Hold { place, frames: found.frames, matches: [found] })
  }
}

// The length of its longest match that reaches into the stretch. No match lies within another at
// the same place, so their ends are in order too.
fn Hold.longest_match(self, stretch: Span) -> Size {
  first = @matches.partition_point(found => found.frames.end <= stretch.start)
  var longest = 0
  for found in @matches[first..] {
    if found.frames.start >= stretch.end { break }
    longest = max(longest, found.agreeing)
  }

  longest
}

// What one place has for a stretch.
data Offer { place: Place, differing_frames: Size, longest_match: Size, byte_count: Size }

fn Offer.new(program: Frames, stretch: Span, sources: [Related], hold: Hold) -> Offer {
  (theirs, shift) = (sources[hold.place.source].frames, hold.place.shift)
  Offer {
    place: hold.place,
    differing_frames: program.differences(stretch, theirs, shift),
    longest_match: hold.longest_match(stretch),
    byte_count: theirs.extent(stretch.shifted(shift)).bytes.size(),
  }
}

// `before` is the place of the stretch just before. To stay there saves a cut that a viewer of the
// program wouldn't see.
fn choose(offers: [Offer], before: Place?) -> Place? {
  claim match result {
    some(place) => offers.any(offer => offer.place == place)
    none => offers.is_empty()
  }

  best = try best_offer(offers)
  stays = offers.any(offer => {
    some(offer.place) == before
      and offer.place.source == best.place.source
      and offer.differing_frames <= best.differing_frames
  })

  if stays { before } else { best.place }
}

// This is the order of `candidates.ranked`: each source offers its closest place, and then the
// sources are compared.
fn best_offer(offers: [Offer]) -> Offer? {
  var closest = Map<Size, Offer>()
  for offer in offers {
    edit held = closest.get_or_insert(offer.place.source, offer)
    if offer.rank_in_source() < held.rank_in_source() { held = offer }
  }

  closest.values().min_by(offer => (offer.differing_frames, -offer.byte_count, offer.place.source))
}

fn Offer.rank_in_source(self) -> (Int, Int, Int) {
  (@differing_frames, -@longest_match, @place.shift)
}
