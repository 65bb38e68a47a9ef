// Keeps each file's video in DATA/videos, under the file's id. server/attachments isn't used, since
// a passage is a range of bytes that the server chooses, and `attachments.send` can't send one.
//
// A video arrives as ID.part, and loses the suffix once the store has its file. After that, it's
// only deleted if an archivist removes the file, which lists it in the store as loose. So a store
// that's empty, or restored from any backup, can't take an accepted video with it.
import codec
import error
import io
import sha256
import server/http { Request, Stream }
import server/rules
import server/saved_state
import ./state { State, Video, database }

pub const max_bytes = 1 << 40

fn folder() -> Path { "{database.upload_folder().path}/videos" }

fn path_of(id: Str) -> Path { "{folder()}/{id}" }

fn part_name_of(id: Str) -> Text { "{id}.part" }

fn part_path_of(id: Str) -> Path { "{folder()}/{part_name_of(id)}" }

// An upload holds this from start to end. So once it has its part, it opens nothing more, and a
// shortage of open files can't leave it half done.
pub fn open_folder() -> io.Folder { io.Folder.open_to_edit(folder()) }

// Finishes what the last run left undone. Call this before serving, when no video can be arriving.
pub fn prepare() {
  io.make_private_folders(folder())
  for id in database.state().loose_videos.all().keys() { delete_if_loose(id) }
  place = open_folder()
  for name in place.list_names() {
    id = name.strip_suffix(".part") else continue

    // A folder that was restored from backups may have an early part beside the finished video.
    if database.state().files.has(id) and not io.exists(path_of(id)) {
      keep(place, id, id) catch e { Log.line("couldn't put video {id} in its place: {e}") }
    } else {
      discard(place, id)
    }
  }
}

// Saves the request's body under a new id, and returns once it's safely on disk. Follow it with
// `keep` or `discard`.
pub fn receive(place: io.Folder, request: Request, edit out: Stream) -> (Text, Video) {
  id = database.change(rules.no_caller(), (_, tx) => tx.new_id())
  video = write_body(place, id, request, edit out) catch e {
    discard(place, id)
    fail e
  }

  (id, video)
}

fn write_body(place: io.Folder, id: Str, request: Request, edit out: Stream) -> Video {
  // It never opens a video that's already there.
  claim never uses files except [
    files.read,
    io.Folder.create_new,
    io.File.add,
    io.File.sync,
    io.Folder.sync,
  ]

  file = place.create_new(part_name_of(id), none)
  var hash = sha256.Sha256.new()
  out.each_chunk(request, chunk => {
    hash.add(chunk)
    file.add(chunk)
  })

  size = file.size()
  error.check(size > 0, "The video is empty.", code: "empty_video")
  file.sync()
  place.sync()
  Video { size, sha256: codec.hex(hash.digest()) }
}

// Makes the upload `part` the video of the file `id`. Call this once the store has that file, with
// the upload's hash.
pub fn keep(place: io.Folder, part: Str, id: Str) {
  claim if succeeds { io.Folder.rename returned _ }
  claim if succeeds {
    after io.Folder.rename returned _ { io.Folder.sync returned _ }
  }

  claim before io.Folder.rename(_, from, to, _, into) {
    from == part_name_of(part) and to == id and into is none
  }

  // It only deletes the video of a file that's gone.
  claim before io.Folder.remove(_, name, _) {
    last saved_state.Database<State>.state returned state and not state.files.has(id) and name == id
  }

  claim never uses files except [
    io.Folder.rename,
    io.Folder.sync,
    io.Folder.remove,
    saved_state.Store,
  ]

  as_cleanup(() => {
    // The part has been synced, and a durable rename would open it to do that again.
    place.rename(part_name_of(part), id, durable: false)
    place.sync()

    // An archivist who removed the file just before that found nothing to delete.
    if not database.state().files.has(id) { place.remove(id) }
  })
}

// Deletes an upload that wasn't accepted. A failure is only logged, since the next start tries
// again.
pub fn discard(place: io.Folder, id: Str) {
  claim before io.Folder.remove(_, name, _) { name == part_name_of(id) }
  claim never uses files except [io.Folder.remove]

  as_cleanup(() => place.remove(part_name_of(id))) catch e {
    Log.line("couldn't delete an upload that wasn't accepted: {e}")
  }
}

// A failure is only logged, since the video stays loose and the next start tries again.
pub fn delete_if_loose(id: Str) {
  // It deletes only this video, and only if the store has just listed it as loose.
  claim before io.remove(path, _) {
    last saved_state.Database<State>.state returned state
      and state.loose_videos.has(id)
      and last path_of(named) returned made
      and named == id
      and made == path
  }

  claim never uses files except [io.remove, saved_state.Store]

  if not database.state().loose_videos.has(id) { return }
  as_cleanup(() => {
    io.remove(path_of(id))
    database.change(rules.no_caller(), (state, _) => state.loose_videos.remove(id))
  }) catch e {
    Log.line("couldn't delete a loose video: {e}")
  }
}

// Returns none if the file's video is missing, or the disk can't look it up.
pub fn look_up(id: Str) -> io.Stat? { find(id, path => look_up_path(path)) }

// The same, but opens it.
pub fn open(id: Str) -> io.File? { find(id, path => open_path(path)) }

// A video is still a part if `keep` hasn't finished, and may be moved between the first two tries.
fn find<T: Owned, E>(id: Str, try_at: fn(Path) -> T? fails E) -> T? fails E {
  path = path_of(id)
  try_at(path) else try_at(part_path_of(id)) else try_at(path)
}

// A video that the disk can't even look up is as good as missing. To fail here would let it stop
// the very lists that should show it. But a lookup takes an open file, and may lack only that.
fn look_up_path(path: Path) -> io.Stat? {
  io.stat(path) catch e {
    if e.reason is :too_many { fail e }
    Log.line("couldn't look up a video: {e}")
    none
  }
}

fn open_path(path: Path) -> io.File? {
  io.open(path) catch e {
    if e.reason is :too_many { fail e }
    if e.reason is :missing or look_up_path(path) is none { return none }
    fail e
  }
}
