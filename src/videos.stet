// Keeps each file's video in DATA/videos, under the file's id. server/attachments isn't used, since
// a passage is a range of bytes that the server chooses, and `attachments.send` can't send one.
//
// A video arrives as ID.part, which parts.stet puts in place once the store has its file. After
// that, it's only deleted if an archivist removes the file, which lists it in the store as loose.
// So a store that's empty, or restored from any backup, can't take an accepted video with it.
import io
import server/rules
import server/saved_state
import ./state { State, database }

pub fn folder() -> Path { "{database.upload_folder().path}/videos" }

fn path_of(id: Str) -> Path { "{folder()}/{id}" }

pub fn part_name_of(id: Str) -> Text { "{id}.part" }

fn part_path_of(id: Str) -> Path { "{folder()}/{part_name_of(id)}" }

// Finishes the removals that the last run left undone. Call this before serving.
pub fn prepare() {
  io.make_private_folders(folder())
  for id in database.state().loose_videos.all().keys() { delete_if_loose(id) }
}

// Whether the file has a video that's no longer a part.
pub fn is_in_place(id: Str) -> Bool { io.exists(path_of(id)) }

// A failure is only logged, since the video stays loose and the next start tries again.
pub fn delete_if_loose(id: Str) {
  // It deletes only this video, and only if the store has just listed it as loose.
  claim before io.remove(path, _) {
    last saved_state.Database<State>.state returned state
      and state.loose_videos.has(id)
      and last path_of(named) returned made
      and named == id
      and made == path
  }

  claim never uses files except [io.remove, saved_state.Store]

  if not database.state().loose_videos.has(id) { return }
  as_cleanup(() => {
    io.remove(path_of(id))
    database.change(rules.no_caller(), (state, _) => state.loose_videos.remove(id))
  }) catch e {
    Log.line("couldn't delete a loose video: {e}")
  }
}

// Returns none if the file's video is missing, or the disk can't look it up.
pub fn look_up(id: Str) -> io.Stat? { find(id, path => look_up_path(path)) }

// The same, but opens it.
pub fn open(id: Str) -> io.File? { find(id, path => open_path(path)) }

// A video is still a part until it has been kept, and may be moved between the first two tries.
fn find<T: Owned, E>(id: Str, try_at: fn(Path) -> T? fails E) -> T? fails E {
  path = path_of(id)
  try_at(path) else try_at(part_path_of(id)) else try_at(path)
}

// A video that the disk can't even look up is as good as missing. To fail here would let it stop
// the very lists that should show it. But a lookup takes an open file, and may lack only that.
fn look_up_path(path: Path) -> io.Stat? {
  io.stat(path) catch e {
    if e.reason is :too_many { fail e }
    Log.line("couldn't look up a video: {e}")
    none
  }
}

fn open_path(path: Path) -> io.File? {
  io.open(path) catch e {
    if e.reason is :too_many { fail e }
    if e.reason is :missing or look_up_path(path) is none { return none }
    fail e
  }
}
