// The places where a passage of a program can be had.
import json { Json }
import ./alignment { Match }
import ./comparison { Related, is_in_upload_order }
import ./frames { Frames, Span, differing }
import ./offers { Offer, Place, best_of_each_source }

// A passage of a program, as a source holds it. `differing_frames` counts the frames that the
// program shows differently, as under a caption.
pub data Candidate is Json { file: Text, frames: Span, bytes: Span, differing_frames: Size }

// Whether it has the source's own offsets for the frames that are `shift` on from the passage.
pub spec fn Candidate.is_exactly(
  self,
  program: Frames,
  passage: Span,
  source: Related,
  shift: Int,
) -> Bool {
  @file == source.id
    and @frames.start == passage.start + shift
    and @frames.end == passage.end + shift
    and source.frames.are_at(@frames, @bytes)
    and @differing_frames == differing(program, passage, source.frames, shift)
}

pub fn Candidate.new(program: Frames, passage: Span, source: Related, shift: Int) -> Candidate {
  claim result.is_exactly(program, passage, source, shift)

  theirs = source.frames.extent(passage.shifted(shift))
  Candidate {
    file: source.id,
    frames: theirs.frames,
    bytes: theirs.bytes,
    differing_frames: program.differences(passage, source.frames, shift),
  }
}

// Returns a candidate for each source that holds all of the passage, with the best first.
pub fn ranked(program: Frames, passage: Span, sources: [Related]) -> List<Candidate> {
  proved require is_in_upload_order(sources)
  claim is_ranking(result, program, passage, sources)

  best_of_each_source(offers_for(program, passage, sources))
    .sorted_by(offer => offer.rank())
    .map(offer => Candidate(program, passage, sources[offer.place.source], offer.place.shift))
}

// Whether these are just the sources that hold the passage, each once, from the best to the worst.
pub spec fn is_ranking(
  offered: [Candidate],
  program: Frames,
  passage: Span,
  sources: [Related],
) -> Bool {
  are_all_held(offered, program, passage, sources)
    and offers_each_holder(offered, program, passage, sources)
    and every later in 0..offered.size, earlier in 0..later {
      is_better(offered[earlier], offered[later])
    }
}

spec fn is_better(one: Candidate, other: Candidate) -> Bool {
  (size, other_size) = (one.bytes.end - one.bytes.start, other.bytes.end - other.bytes.start)
  if one.differing_frames != other.differing_frames {
    one.differing_frames < other.differing_frames
  } else if size != other_size {
    size > other_size
  } else {
    one.file < other.file
  }
}

spec fn are_all_held(
  offered: [Candidate],
  program: Frames,
  passage: Span,
  sources: [Related],
) -> Bool {
  every candidate in offered {
    any source in sources {
      shift = candidate.frames.start - passage.start
      candidate.is_exactly(program, passage, source, shift)
        and covers(source.matches, shift, passage.start, passage.end)
    }
  }
}

// Whether each source that holds the passage is offered, and has no place that's closer to it.
spec fn offers_each_holder(
  offered: [Candidate],
  program: Frames,
  passage: Span,
  sources: [Related],
) -> Bool {
  every source in sources, shift: Int {
    if covers(source.matches, shift, passage.start, passage.end) {
      any candidate in offered {
        candidate.file == source.id
          and candidate.differing_frames <= differing(program, passage, source.frames, shift)
      }
    }
  }
}

spec fn covers(matches: [Match], shift: Int, start: Int, end: Int) -> Bool {
  every frame in start..end {
    any found in matches { found.shift == shift and found.frames.has(frame) }
  }
}

// How far from the passage's start the matches at one shift reach, and the longest of them.
data Chain { end: Size, longest: Size }

spec fn reach(chains: Map<Int, Chain>, shift: Int, passage: Span) -> Int {
  chains.get(shift)?.end else passage.start
}

// Whether its place holds the passage, with as many differing frames and bytes as it says.
spec fn is_true_offer(offer: Offer, program: Frames, passage: Span, sources: [Related]) -> Bool {
  shift = offer.place.shift
  sources.get(offer.place.source) is some(source)
    and covers(source.matches, shift, passage.start, passage.end)
    and offer.differing_frames == differing(program, passage, source.frames, shift)
    and source.frames.offsets.get(passage.start + shift) is some(first)
    and source.frames.offsets.get(passage.end + shift) == some(first + offer.byte_count)
}

// Returns an offer from each place that holds all of the passage.
fn offers_for(program: Frames, passage: Span, sources: [Related]) -> List<Offer> {
  claim every offer in result { is_true_offer(offer, program, passage, sources) }
  claim every source, related in sources, shift: Int {
    if covers(related.matches, shift, passage.start, passage.end) {
      any offer in result { offer.place == Place { source, shift } }
    }
  }

  var offers = List<Offer>()
  for source, related in sources {
    invariant every offer in offers { is_true_offer(offer, program, passage, sources) }

    // No place of an earlier source has been missed.
    invariant every earlier in 0..source, shift: Int {
      if covers(sources[earlier].matches, shift, passage.start, passage.end) {
        any offer in offers { offer.place == Place { source: earlier, shift } }
      }
    }

    offers.append(covering_shifts(related.matches, passage).map(((shift, longest_match)) => {
      Offer(program, passage, sources, Place { source, shift }, longest_match)
    }))
  }

  offers
}

// Returns each shift at which the matches cover the whole passage, and its longest match there.
fn covering_shifts(matches: [Match], passage: Span) -> List<(Int, Size)> {
  claim every shift: Int {
    result.any(it => it.0 == shift) == covers(matches, shift, passage.start, passage.end)
  }

  overlapping =
    matches.filter(found => found.frames.overlaps(passage)).sorted_by(found => found.frames.start)
  var chains = Map<Int, Chain>()
  for done, found in overlapping {
    invariant every shift, chain in chains {
      passage.start <= chain.end and covers(matches, shift, passage.start, chain.end)
    }

    // Each chain stops at a frame that none of its shift's matches so far has.
    invariant every earlier in overlapping[..done] {
      not earlier.frames.has(reach(chains, earlier.shift, passage))
    }

    chain = chains.get(found.shift) else Chain { end: passage.start, longest: 0 }
    if found.frames.start <= chain.end {
      chains[found.shift] = Chain {
        end: max(chain.end, found.frames.end),
        longest: max(chain.longest, found.agreeing),
      }
    }
  }

  prove every found in matches {
    reach(chains, found.shift, passage) >= passage.end
      or not found.frames.has(reach(chains, found.shift, passage))
  }

  prove every shift: Int {
    if covers(matches, shift, passage.start, passage.end) {
      reach(chains, shift, passage) >= passage.end
    }
  }

  whole = chains.entry_list().filter(entry => entry.value.end >= passage.end)
  whole.map(entry => (entry.key, entry.value.longest))
}
