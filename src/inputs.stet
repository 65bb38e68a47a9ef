// What several routes read from a request.
import error
import server/http
import ./frames { Frames, Span }

pub type PageSize = Int where 1 <= it <= 200
pub data Paging is http.Query { from: Text = "", limit: PageSize = 50 }

pub fn check_within(frames: Frames, wanted: Span) {
  claim succeeds == (wanted.end <= frames.count())

  error.check(
    wanted.end <= frames.count(),
    "The file has only {frames.count()} frames.",
    code: "bad_span",
  )
}
