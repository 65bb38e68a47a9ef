// Says where a program uses a file's footage.
import json { Json }
import ./alignment { Match, Picture }
import ./comparison { Related }
import ./frames { Extent, Frames, Span, are_apart, differing, stretches }
import ./tracing { origins_by_frame }

// `frames` and `bytes` are in the file that was asked about.
pub data Use is Json {
  program: Text,
  frames: Span,
  bytes: Span,
  in_program: Extent,
  differing_frames: Size,
}

// These take the matches as they were found, so that they don't rely on `Match.reversed`.
spec fn reaches(found: Match, program_frame: Int) -> Bool {
  found.frames.start + found.shift <= program_frame < found.frames.end + found.shift
}

// Whether `shift` is that of the longest match to reach the frame, or of the first if several tie.
spec fn is_best_shift(shift: Int, program_frame: Int, matches: [Match]) -> Bool {
  any best in matches {
    best.shift == shift and reaches(best, program_frame) and every other in matches {
      if reaches(other, program_frame) {
        other.agreeing < best.agreeing or (other.agreeing == best.agreeing and other.shift <= shift)
      }
    }
  }
}

spec fn Use.is_exact(self, ours: Frames, program: Related) -> Bool {
  theirs = @in_program.frames
  shift = theirs.start - @frames.start
  @program == program.id
    and theirs.end == @frames.end + shift
    and ours.are_at(@frames, @bytes)
    and program.frames.are_at(theirs, @in_program.bytes)
    and @differing_frames == differing(program.frames, theirs, ours, -shift)
    and every frame in theirs.start..theirs.end { is_best_shift(shift, frame, program.matches) }
}

// Whether each of the program's frames that a match reaches is in just one use, and each is exact.
pub spec fn are_uses_in(uses: [Use], ours: Frames, program: Related) -> Bool {
  are_exact = every use in uses { use.is_exact(ours, program) }
  are_all = every found in program.matches, frame in 0..program.frames.count() {
    if reaches(found, frame) {
      any use in uses { use.in_program.frames.has(frame) }
    }
  }

  // Two uses only touch where there's a cut.
  are_in_order = every later in 0..uses.size, earlier in 0..later {
    gap = uses[later].in_program.frames.start - uses[earlier].in_program.frames.end
    gap > 0 or (gap == 0 and uses[later].frames.start != uses[earlier].frames.end)
  }

  are_exact and are_all and are_in_order
}

// Traces the program against our one file, so a shot that it uses twice is listed twice.
pub fn uses_in(ours: Frames, program: Related) -> List<Use> {
  claim are_uses_in(result, ours, program)

  shifts = shifts_to_ours(program)
  shots = stretches(shifts).filter(frames => shifts[frames.start] is not none)
  prove are_apart(shots, shifts)
  shots.map(frames => {
    shift = shifts[frames.start] else panic("a shot has a shift")
    used = ours.extent(frames.shifted(shift))
    Use {
      program: program.id,
      frames: used.frames,
      bytes: used.bytes,
      in_program: program.frames.extent(frames),
      differing_frames: program.frames.differences(frames, ours, shift),
    }
  })
}

// Returns how far on our file has each of the program's frames, if it does.
fn shifts_to_ours(program: Related) -> List<Int?> {
  claim result.size == program.frames.count()
  claim every frame, to_ours in result {
    match to_ours {
      some(shift) => is_best_shift(-shift, frame, program.matches)
      none => every found in program.matches { not reaches(found, frame) }
    }
  }

  reversed = program.matches.map(found => found.reversed())
  origins_by_frame(program.frames.count(), [reversed]).map(origins => origins.first()?.shift)
}

// Returns the frames that can't make a use only because so many files have them.
pub fn common_stretches(pictures: [Picture]) -> List<Span> {
  claim every frame, picture in pictures {
    result.any(stretch => stretch.has(frame)) == picture.is_common
  }

  claim every later in 0..result.size, earlier in 0..later {
    result[earlier].end < result[later].start
  }

  is_common = pictures.map(picture => picture.is_common)
  stretches(is_common).filter(stretch => is_common[stretch.start])
}
