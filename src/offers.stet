// Decides which source is best for some of a program's frames, and which place in it. A passage and
// a pull both choose this way.
import ./comparison { Related }
import ./frames { Frames, Span }

// A source, lined up so that it has the program's frames `shift` frames on. `source` is a position
// in the list of sources, which is in the order of their uploads.
pub data Place { source: Size, shift: Int }

// What one place has for the frames. `longest_match` is the length of its longest match that
// reaches into them.
pub data Offer { place: Place, differing_frames: Size, longest_match: Size, byte_count: Size }

pub fn Offer.new(
  program: Frames,
  frames: Span,
  sources: [Related],
  place: Place,
  longest_match: Size,
) -> Offer {
  theirs = sources[place.source].frames
  Offer {
    place,
    differing_frames: program.differences(frames, theirs, place.shift),
    longest_match,
    byte_count: theirs.extent(frames.shifted(place.shift)).bytes.size(),
  }
}

// The lowest is best. A longer match may only bridge the frames that differ, as it would an
// overlay. So it just breaks ties, in the way that a trace does.
fn Offer.rank_in_source(self) -> (Int, Int, Int) {
  (@differing_frames, -@longest_match, @place.shift)
}

// Returns each source's best offer.
pub fn best_of_each_source(offers: [Offer]) -> List<Offer> {
  claim every kept in result { offers.has(kept) }
  claim result.all_distinct(kept => kept.place.source)
  claim every offer in offers {
    any kept in result {
      kept.place.source == offer.place.source and kept.differing_frames <= offer.differing_frames
    }
  }

  var best = Map<Size, Offer>()
  for done, offer in offers {
    invariant every source, held in best { held.place.source == source and offers.has(held) }
    invariant every earlier in offers[..done] {
      best.get(earlier.place.source) is some(held)
        and held.differing_frames <= earlier.differing_frames
    }

    edit held = best.get_or_insert(offer.place.source, offer)
    if offer.rank_in_source() < held.rank_in_source() { held = offer }
  }

  best.values()
}

// This compares the best offers of different sources, and the lowest is best. More bytes for the
// same frames is the only sign of quality that an opaque file gives.
pub fn Offer.rank(self) -> (Int, Int, Int) { (@differing_frames, -@byte_count, @place.source) }
