// Finds the footage that survives in only one file.
import ./alignment { Match, Picture }
import ./frames { Span, stretches }

spec fn is_alone(picture: Picture, frame: Int, matches: [Match]) -> Bool {
  not picture.is_filler and every found in matches { not found.frames.has(frame) }
}

// Returns the passages that aren't filler, and that none of `matches` covers.
pub fn unique_passages(pictures: [Picture], matches: [Match]) -> List<Span> {
  claim every frame, picture in pictures {
    result.any(passage => passage.has(frame)) == is_alone(picture, frame, matches)
  }

  var is_unique = pictures.map(picture => not picture.is_filler)
  for done, found in matches {
    invariant every at, picture in pictures {
      is_unique[at] == is_alone(picture, at, matches[..done])
    }

    for frame in found.frames.start..found.frames.end { is_unique[frame] = false }
  }

  stretches(is_unique).filter(passage => is_unique[passage.start])
}
