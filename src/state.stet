// The stored data, and the rules that every change to it follows.
import error
import json { Json }
import server/saved_state { Tx }
import server/store
import ./access { Role }
import ./checks { Checks }
import ./filler { Mark, Policy, first_policy }
import ./frames { Frames }

// A source is a camera recording, and a program is a finished edit.
pub type Kind = source | program
pub Kind is Json

pub type Title = Text where 1 <= it.char_count() <= 500

pub data Video { size: Size, sha256: Text }

pub data File {
  kind: Kind,
  title: Title,
  video: Video,
  uploaded_at: Moment,
  checks: Checks = Checks(),

  // A dub is a source that's a copy of a camera tape. Any other source is an original.
  is_dub: Bool = false,
}

pub data FileIndexes { sha256: store.Index<Text> }

pub FileIndexes is store.Indexes<Text, File> {
  fn add_keys(edit self, _id: Text, file: File) { @sha256.add_unique(file.video.sha256) }
}

// How many checks each file has failed since the server started.
pub type FailureCounts = store.Table<Text, Int, store.Unsaved>

pub type State {
  pub files: store.Table<Text, File, store.InMemory, FileIndexes> = store.Table(),

  // By file. A file takes no part in matching until it has a row here. An index by fingerprint
  // would take four times the memory, and hold up every other write for seconds at each upload.
  pub frames: store.Table<Text, Frozen<Frames>> = store.Table(),

  pub marks: store.Table<Text, Mark> = store.Table(),
  pub policy: Policy = first_policy,

  // The files that were removed, and when, until their videos have been deleted.
  pub loose_videos: store.Table<Text, Moment> = store.Table(),

  // A count outlasts its file's mending or removal, for the downloads that are under way.
  pub failed_checks: FailureCounts = store.Table(),
}

pub State is store.Tables

pub const database = saved_state.Database<State>.new()

pub fn State.frames_of(self, id: Str) -> Frozen<Frames> {
  if not @files.has(id) { fail error.not_found() }
  @frames.get(id) else fail error.conflict("The file has no list of frames yet.", code: "no_frames")
}

fn State.holds_its_frames(self, id: Str) -> Bool {
  frames = @frames.get(id) else return true
  @files.get(id) is some(file) and frames.offsets[frames.count()] <= file.video.size
}

// Each list of frames belongs to a file.
spec fn State.is_valid(self) -> Bool {
  every id: Text { @frames.row(id) is none or @files.row(id) is not none }
}

pub proof fn new_state_is_valid() { claim State {}.is_valid() }

pub State is saved_state.Stored {
  keeps_members = true

  fn rules(before: State, after: State, edit tx: Tx) {
    // A new table won't compile until it's listed here.
    State { files, frames, marks, policy, loose_videos, failed_checks } = after

    is_untouched = files.all_changes(before.files, (_, _, _) => false)
      and frames.all_changes(before.frames, (_, _, _) => false)
      and marks.all_changes(before.marks, (_, _, _) => false)
      and policy == before.policy
      and failed_checks.all_changes(before.failed_checks, (_, _, _) => false)
    kept_only_archivists = tx.keeps_rule(
      "only archivists change the archive",
      is_untouched or tx.role >= Role.archivist.level,
    )
    proved require kept_only_archivists

    same_video = files.all_changes(before.files, (_, was, now) => {
      was is none or now is none or was?.video == now?.video
    })

    kept_same_video = tx.keeps_rule("a file's video never changes", same_video)
    proved require kept_same_video

    none_loose = files.all_changes(
      before.files,
      (id, was, now) => was is not none or now is none or not loose_videos.has(id),
    )
      and loose_videos.all_changes(
        before.loose_videos,
        (id, _, now) => now is none or not files.has(id),
      )

    kept_none_loose = tx.keeps_rule("a file's video can't be deleted", none_loose)
    proved require kept_none_loose

    // A backup may keep this list as it is at any moment, so a video that's on it has to be one
    // that will never be wanted again.
    only_removed = loose_videos.all_changes(
      before.loose_videos,
      (id, _, now) => now is none or before.files.has(id),
    )

    kept_only_removed = tx.keeps_rule("only a removed file's video is deleted", only_removed)
    proved require kept_only_removed

    all_counted = files.all_changes(before.files, (id, was, now) => {
      now?.checks.has_failed != some(true)
        or now?.checks == was?.checks
        or failed_checks.get(id) != before.failed_checks.get(id)
    })
      and failed_checks.all_changes(
        before.failed_checks,
        (_, was, now) => now is some(count) and count > (was else 0),
      )

    kept_all_counted = tx.keeps_rule("a failed check is counted, and stays counted", all_counted)
    proved require kept_all_counted

    frames_fit = files.all_changes(
      before.files,
      (id, was, now) => was?.video == now?.video or after.holds_its_frames(id),
    ) and frames.all_changes(before.frames, (id, _, _) => after.holds_its_frames(id))

    tx.guard_rule("a file's frames lie within its video", frames_fit)

    // That one's proof needs to know that no frames were left behind under a new file's id.
    if not tx.skips_proof {
      proved require if before.is_valid() { after.is_valid() }
      proved require if before.is_valid() { frames_fit }
    }
  }
}
