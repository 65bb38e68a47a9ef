// The stored data, and the rules that every change to it follows.
import json { Json }
import server/saved_state { Tx }
import server/store
import ./access { Role }

// A source is a camera recording, and a program is a finished edit.
pub type Kind = source | program
pub Kind is Json

pub type Title = Text where 1 <= it.char_count() <= 500

pub data Video { size: Size, sha256: Text }
pub data File { kind: Kind, title: Title, video: Video, uploaded_at: Moment }

pub data FileIndexes { sha256: store.Index<Text> }

pub FileIndexes is store.Indexes<Text, File> {
  fn add_keys(edit self, _id: Text, file: File) { @sha256.add_unique(file.video.sha256) }
}

pub type State {
  pub files: store.Table<Text, File, store.InMemory, FileIndexes> = store.Table(),

  // The videos that may be deleted, and since when (see videos.stet).
  pub loose_videos: store.Table<Text, Moment> = store.Table(),
}

pub State is store.Tables

pub const database = saved_state.Database<State>.new()

pub State is saved_state.Stored {
  keeps_members = true

  fn rules(before: State, after: State, edit tx: Tx) {
    // A new table won't compile until it's listed here.
    State { files, loose_videos } = after

    is_untouched = files.all_changes(before.files, (_, _, _) => false)
    tx.guard_rule(
      "only archivists change the archive",
      is_untouched or tx.role >= Role.archivist.level,
    )

    same_video = files.all_changes(before.files, (_, was, now) => {
      was is none or now is none or was?.video == now?.video
    })

    tx.guard_rule("a file's video never changes", same_video)

    none_loose = files.all_changes(
      before.files,
      (id, _, now) => now is none or not loose_videos.has(id),
    )
      and loose_videos.all_changes(
        before.loose_videos,
        (id, _, now) => now is none or not files.has(id),
      )

    tx.guard_rule("a file's video can't be deleted", none_loose)
  }
}
