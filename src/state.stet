// The stored data, and the rules that every change to it follows.
import json { Json }
import server/saved_state { Tx }
import server/store
import ./access { Role }

// A source is a camera recording, and a program is a finished edit.
pub type Kind = source | program
pub Kind is Json

pub type Title = Text where 1 <= it.char_count() <= 500

pub data File { kind: Kind, title: Title, uploaded_at: Moment }

pub type State { pub files: store.Table<Text, File> = store.Table() }
pub State is store.Tables

pub const database = saved_state.Database<State>.new()

pub State is saved_state.Stored {
  keeps_members = true

  fn rules(before: State, after: State, edit tx: Tx) {
    // A new table won't compile until it's listed here.
    State { files } = after

    is_untouched = files.all_changes(before.files, (_, _, _) => false)
    tx.guard_rule(
      "only archivists change the archive",
      is_untouched or tx.role >= Role.archivist.level,
    )
  }
}
