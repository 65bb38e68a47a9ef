// Keeps each file's video in DATA/videos, under the file's id. server/attachments isn't used, since
// a passage is a range of bytes that the server chooses, and `attachments.send` can't send one.
//
// A video that no file holds, because it's still arriving or has been removed, is listed in the
// store as loose. Only a loose video is ever deleted, so a store that's empty or restored from an
// old backup can't take the videos with it.
import codec
import error
import io
import sha256
import server/http { Request, Stream }
import server/rules
import ./state { Video, database }

pub const max_bytes = 1 << 40

fn folder() -> Path { "{database.upload_folder().path}/videos" }

fn path_of(id: Str) -> Path { "{folder()}/{id}" }

// Call this before serving, when no video can still be arriving.
pub fn prepare() {
  io.make_private_folders(folder())
  for id in database.state().loose_videos.all().keys() { delete_if_loose(id) }
}

// Saves the request's body as a loose video, and returns its id once it's safely on disk.
pub fn receive(request: Request, edit out: Stream) -> (Text, Video) {
  id = database.change(rules.no_caller(), (state, tx) => {
    new_id = tx.new_id()
    state.loose_videos.insert(new_id, tx.now)
    new_id
  })

  video = write_body(id, request, edit out) catch e {
    delete_if_loose(id)
    fail e
  }

  (id, video)
}

fn write_body(id: Str, request: Request, edit out: Stream) -> Video {
  file = io.create_new(path_of(id), none)
  var hash = sha256.Sha256.new()
  out.each_chunk(request, chunk => {
    hash.add(chunk)
    file.add(chunk)
  })

  size = file.size()
  error.check(size > 0, "The video is empty.", code: "empty_video")
  file.sync()
  io.sync_parent(path_of(id))
  Video { size, sha256: codec.hex(hash.digest()) }
}

// A failure is only logged, since the video stays loose and the next start tries again.
pub fn delete_if_loose(id: Str) {
  if not database.state().loose_videos.has(id) { return }
  as_cleanup(() => {
    io.remove(path_of(id))
    database.change(rules.no_caller(), (state, _) => state.loose_videos.remove(id))
  }) catch e {
    Log.line("couldn't delete a loose video: {e}")
  }
}

pub fn open(id: Str) -> io.File {
  io.open(path_of(id)) catch e {
    // The file may have been removed since the caller looked it up.
    if e.reason is :missing and not database.state().files.has(id) { fail error.not_found() }
    fail e
  }
}
