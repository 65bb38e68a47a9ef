// What the archive says and sends while some of its videos are damaged.
import file_details
import server/scenarios { Reply }
import ./replies { is_refused_as_damaged, says_damaged, sources_in }
import ./scenes { hire, with_server }
import ./tapes { Tape, add, footage, video_folder }

with scenarios

// A tape, a proxy of it at half the size, and a program that has their frames 10 to 90.
data Copies { tape: Tape, proxy: Tape, news: Tape }

fn Copies.new() -> Copies {
  ann = hire("ann", "archivist")
  Copies {
    tape: add(ann, "source", "Tape", footage(0, 100), width: 2),
    proxy: add(ann, "source", "Proxy", footage(0, 100)),
    news: add(ann, "program", "News", footage(10, 90)),
  }
}

fn Copies.all(self) -> List<Tape> { [@tape, @proxy, @news] }

fn Copies.damaged_ids(self) -> List<Text> {
  @all().filter(it => says_damaged(it.describe())).map(it => copy it.id)
}

// Lists the sources of the program's first 40 frames, and whether each is damaged.
fn Copies.sources(self) -> List<(Text, Bool)> { sources_in(@news.get("passage?start=0&end=40")) }

// Downloads those frames.
fn Copies.download(self) -> Reply { @news.get("passage/video?start=0&end=40") }

fn Copies.expect_all_sound(self) {
  expect @download().bytes() == @tape.video[20..100]
  expect @sources() == [(@tape.id, false), (@proxy.id, false)]
  expect @damaged_ids() == []
  for it in @all() { expect it.unique() == [] }
}

fn Copies.expect_tape_damaged(self) {
  expect @download().status() == 200 and @download().bytes() == @proxy.video[10..50]
  expect @sources() == [(@proxy.id, false), (@tape.id, true)]
  expect @damaged_ids() == [@tape.id]
  expect @proxy.unique() == ["0..10 at 0..10", "90..100 at 90..100"]
  expect @tape.unique() == [] and @news.unique() == []
  for client in [@tape.client, @tape.client.with_header("range", "bytes=0-1")] {
    expect is_refused_as_damaged(@tape.via(client).get("video"))
  }

  expect @news.get("trace").int_at("totals.ambiguous") == 80
}

test "a proxy takes the place of its tape for as long as the tape is cut short" {
  with_server(() => {
    copies = Copies()
    copies.expect_all_sound()
    copies.tape.write(copies.tape.video[..25])
    copies.expect_tape_damaged()
    for it in copies.all() { expect it.describe().json_at("checked_at") == "null" }
    copies.tape.undergo(:put_back)
    copies.expect_all_sound()
  })
}

test "a program is the only copy once its sources' videos are gone" {
  with_server(() => {
    copies = Copies()
    for it in [copies.tape, copies.proxy] { it.undergo(:lost) }
    expect copies.news.unique() == ["0..80 at 0..80"]
    expect copies.tape.unique() == ["0..10 at 0..20", "90..100 at 180..200"]
    expect copies.proxy.unique() == ["0..10 at 0..10", "90..100 at 90..100"]
    expect copies.sources() == [(copies.tape.id, true), (copies.proxy.id, true)]
    expect is_refused_as_damaged(copies.download())
  })
}

test "a check finds damage that kept the size, and that outlasts a power failure" {
  with_server(() => {
    copies = Copies()
    copies.tape.overwrite(at: 199)
    copies.expect_all_sound()

    checked = copies.tape.check()
    expect checked.status() == 200 and says_damaged(checked)
    expect checked.is_time_near("checked_at", 0s)
    copies.expect_tape_damaged()

    scenarios.power_loss()
    scenarios.start([])
    expect copies.tape.describe().body == checked.body
    copies.expect_tape_damaged()
  })
}

test "uploading a file's bytes again makes up for a failed check" {
  with_server(() => {
    copies = Copies()
    copies.tape.overwrite(at: 199)
    checked_at = copies.tape.check().json_at("checked_at")
    scenarios.wait(1m)

    again = copies.tape.upload_again()
    expect again.status() == 200 and again.text_at("id") == copies.tape.id
    expect again.json_at("is_damaged") == "false" and again.json_at("checked_at") == checked_at
    expect copies.tape.describe().body == again.body
    copies.expect_all_sound()
  })
}

test "a video that's put back after a failed check is damaged until it's checked again" {
  with_server(() => {
    copies = Copies()
    copies.tape.overwrite(at: 199)

    // A check reads the video each time, even if it repeats a key.
    keyed = copies.tape.via(copies.tape.client.with_header("idempotency-key", "k"))
    first = keyed.check()
    copies.tape.undergo(:put_back)
    copies.expect_tape_damaged()

    second = keyed.check()
    expect second.json_at("is_damaged") == "false"
    expect second.text_at("checked_at") > first.text_at("checked_at")
    copies.expect_all_sound()
  })
}

test "a damaged file can be given frames, and the reply says that it's damaged" {
  with_server(() => {
    copies = Copies()
    copies.tape.undergo(:lost)
    expect copies.tape.put_frames([1]).json_at("is_damaged") == "true"
    expect copies.proxy.put_frames([1]).json_at("is_damaged") == "false"
  })
}

test "a video that the disk can't look up is damaged, and stops no report" {
  with_server(() => {
    copies = Copies()
    copies.tape.undergo(:lost)
    for name in ["loop", copies.tape.id] {
      file_details.make_symlink("loop", "{video_folder}/{name}")
    }

    since = scenarios.checkpoint()
    copies.expect_tape_damaged()
    expect since.was_logged("couldn't look up a video")
  })
}
