// Helpers that read the server's replies, in forms that are short enough to compare.
import server/scenarios { Reply }
import ./tar

pub fn says_damaged(described: Reply) -> Bool { described.json_at("is_damaged") == "true" }

pub fn is_refused_as_damaged(reply: Reply) -> Bool {
  reply.status() == 500 and reply.text_at("error") == "damaged_video"
}

// Returns the id of each source in a passage's list, and whether it's damaged.
pub fn sources_in(passage: Reply) -> List<(Text, Bool)> {
  List.filled_by(passage.int_at("sources.size"), i => {
    (passage.text_at("sources.{i}.file"), passage.json_at("sources.{i}.is_damaged") == "true")
  })
}

// Returns the frames and the bytes at `path` in a reply, as in "2..7 at 8..13".
pub fn extent_at(reply: Reply, path: Str) -> Text {
  ["frames", "bytes"]
    .map(unit => "{reply.int_at("{path}.{unit}.start")}..{reply.int_at("{path}.{unit}.end")}")
    .join(" at ")
}

// The same, for each item of the list at `path`.
pub fn extents_at(reply: Reply, path: Str) -> List<Text> {
  List.filled_by(reply.int_at("{path}.size"), i => extent_at(reply, "{path}.{i}"))
}

fn clip_at(reply: Reply, path: Str) -> Text {
  if reply.json_at(path) == "null" { return "null" }
  differing = reply.int_at("{path}.differing_frames")
  note = if differing == 0 { "" } else { ", {differing} differing" }
  "{reply.text_at("{path}.title")} {extent_at(reply, path)}{note}"
}

// Returns the frames, status and clip of each piece of a pull, and any clip underneath.
pub fn pieces_in(reply: Reply) -> List<Text> {
  List.filled_by(reply.int_at("pieces.size"), i => {
    frames = "{reply.int_at("pieces.{i}.frames.start")}..{reply.int_at("pieces.{i}.frames.end")}"
    piece = "{frames} {reply.text_at("pieces.{i}.status")}: {clip_at(reply, "pieces.{i}.clip")}"
    underneath = clip_at(reply, "pieces.{i}.underneath")
    if underneath == "null" { piece } else { "{piece}, over {underneath}" }
  })
}

// Returns the clips that follow the list in a pull's download.
pub fn clips_in(pull: [u8]) -> List<List<u8>> {
  tar.unpack(pull)[1..].map(((_, clip)) => copy clip)
}
