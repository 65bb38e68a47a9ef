// The route that sends a file's own video.
import error
import server/http { Request, SignedIn, Stream }
import server/verbs { Verbs }
import ./damage
import ./state { database }

pub fn add_routes(edit router: http.Router<Text>) {
  router.stream("GET /files/:id/video", download)
}

// A video never changes, so this serves any range that's asked for, as a player needs.
fn download(_: SignedIn<Text>, edit out: Stream, request: Request, id: Str) {
  file = error.found(database.state().files.get(id))
  video = match damage.open_if_sound(id) {
    :sound(video) => video
    :damaged => fail damage.refusal()
    :no_such_file => fail error.not_found()
  }

  out.send_file(
    request,
    video,
    http.download(file.title, []).header("etag", "\"{file.video.sha256}\""),
  )
}
