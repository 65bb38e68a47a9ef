// Takes an upload's bytes into the videos' folder as a part, and then keeps or discards it.
import codec
import error
import io
import sha256
import server/http { Request, Stream }
import server/rules
import server/saved_state
import ./state { State, Video, database }
import ./videos { part_name_of }

// It holds the folder open, and does everything through that. So an upload that has its bytes opens
// nothing more to put them in place, and a shortage of open files can't leave it half done.
pub type Part { folder: io.Folder, pub readonly id: Text }

fn open_folder() -> io.Folder { io.Folder.open_to_edit(videos.folder()) }

// Keeps or discards each part that the last run left. Call this before serving, when no video can
// be arriving.
pub fn settle_leftovers() {
  for name in open_folder().list_names() {
    id = name.strip_suffix(".part") else continue
    part = Part { folder: open_folder(), id }

    // A folder that was restored from backups may have an early part beside the finished video.
    if database.state().files.has(id) and not videos.is_in_place(id) {
      part.keep(id) catch e { Log.line("couldn't put video {id} in its place: {e}") }
    } else {
      part.discard()
    }
  }
}

// Saves the request's body under a new id, and returns once it's safely on disk. Follow it with
// `keep` or `discard`.
pub fn receive(request: Request, edit out: Stream) -> (Part, Video) {
  folder = open_folder()
  part = Part { folder, id: database.change(rules.no_caller(), (_, tx) => tx.new_id()) }
  video = part.write_body(request, edit out) catch e {
    part.discard()
    fail e
  }

  (part, video)
}

fn Part.write_body(self, request: Request, edit out: Stream) -> Video {
  // It never opens a video that's already there.
  claim never uses files except [
    files.read,
    io.Folder.create_new,
    io.File.add,
    io.File.sync,
    io.Folder.sync,
  ]

  file = @folder.create_new(part_name_of(@id), none)
  var hash = sha256.Sha256.new()
  out.each_chunk(request, chunk => {
    hash.add(chunk)
    file.add(chunk)
  })

  size = file.size()
  error.check(size > 0, "The video is empty.", code: "empty_video")
  file.sync()
  @folder.sync()
  Video { size, sha256: codec.hex(hash.digest()) }
}

// Makes it the video of a file. Call this once the store has that file, with the upload's hash.
pub fn Part.keep(self, file: Str) {
  claim if succeeds { io.Folder.rename returned _ }
  claim if succeeds {
    after io.Folder.rename returned _ { io.Folder.sync returned _ }
  }

  claim before io.Folder.rename(_, from, to, _, into) {
    from == part_name_of(@id) and to == file and into is none
  }

  // It only deletes the video of a file that's gone.
  claim before io.Folder.remove(_, name, _) {
    last saved_state.Database<State>.state returned state
      and not state.files.has(file)
      and name == file
  }

  claim never uses files except [
    io.Folder.rename,
    io.Folder.sync,
    io.Folder.remove,
    saved_state.Store,
  ]

  as_cleanup(() => {
    // The part has been synced, and a durable rename would open it to do that again.
    @folder.rename(part_name_of(@id), file, durable: false)
    @folder.sync()

    // An archivist who removed the file just before that found nothing to delete.
    if not database.state().files.has(file) { @folder.remove(file) }
  })
}

// Deletes an upload that wasn't accepted. A failure is only logged, since the next start tries
// again.
pub fn Part.discard(self) {
  claim before io.Folder.remove(_, name, _) { name == part_name_of(@id) }
  claim never uses files except [io.Folder.remove]

  as_cleanup(() => @folder.remove(part_name_of(@id))) catch e {
    Log.line("couldn't delete an upload that wasn't accepted: {e}")
  }
}
