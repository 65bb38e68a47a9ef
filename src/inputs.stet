// What several routes read from a request.
import error
import server/http
import ./frames { Frames, Span }
import ./state { State }

pub type PageSize = Int where 1 <= it <= 200
pub data Paging is http.Query { from: Text = "", limit: PageSize = 50 }

pub fn check_within(frames: Frames, wanted: Span) {
  claim succeeds == (wanted.end <= frames.count())

  error.check(
    wanted.end <= frames.count(),
    "The file has only {frames.count()} frames.",
    code: "bad_span",
  )
}

pub fn passage_of(state: State, id: Str, start: Size, end: Size) -> Span {
  error.check(start < end, "A passage has to end after it starts.", code: "bad_span")
  frames = Span { start, end }
  check_within(state.frames_of(id), frames)
  frames
}
