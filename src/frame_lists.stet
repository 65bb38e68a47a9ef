// The route by which an archivist gives a file its frames.
import error
import json { Json }
import server/http { Request, Response }
import server/verbs { Verbs }
import ./access { Archivist, check_archivist }
import ./catalog { view }
import ./damage
import ./frames { BadFrames, Frame, Frames }
import ./state { database }

// This is 11 hours at 25 frames a second.
const max_frames = 1_000_000

pub fn add_routes(edit router: http.Router<Text>) {
  router.with(
    http.Options { max_body: 128 << 20, memory: 1 << 30, cpu: 10s, time_limit: 30m },
    group => { group.write("PUT /files/:id/frames", set_frames) },
  )
}

type ListedFrames = List<Frame> where it.size <= max_frames

// `end` is where the last frame ends, if something follows it in the video.
data FrameList is Json { frames: ListedFrames, end: Size? }

fn set_frames(archivist: Archivist, request: Request, id: Str, listed: FrameList) -> Response {
  size = error.found(database.state().files.get(id)).video.size
  frames = Frozen.of(Frames(listed.frames, listed.end else size, size)) catch e { fail refusal(e) }
  is_damaged = error.found(damage.is_damaged(id))
  database.write(request, archivist.caller, (state, tx) => {
    check_archivist(tx)
    file = error.found(state.files.get(id))
    if frames.offsets[frames.count()] > file.video.size { fail refusal(:past_the_video) }
    state.frames.put(id, frames)
    http.json_of(200, view(state, id, file, is_damaged))
  })
}

fn refusal(problem: BadFrames) -> error.Error {
  reason: error.Sentence = match problem {
    :empty => "A file has at least one frame."
    :has_no_bytes(frame) => "Frame {frame} has to end after it starts."
    :past_the_video => "The frames run past the end of the video."
  }

  error.bad_request(reason, code: "bad_frames")
}
