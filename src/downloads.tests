import time
import server/scenarios
import ./replies { clips_in }
import ./scenes { hire, with_server }
import ./tapes { add_harbor, add_news }
import ./tar

with scenarios

test "a passage and a pull are named for their frames, and are sent whole despite a Range" {
  with_server(() => {
    ann = hire("ann", "archivist")
    (harbor, news) = (add_harbor(ann), add_news(ann).via(ann.with_header("range", "bytes=0-9")))
    passage = news.get("passage/video?start=30&end=60")
    expect passage.status() == 200 and passage.bytes() == harbor.video[200..320]
    expect passage.header("content-disposition").contains("filename=\"{harbor.id}-50-80\"")

    pull = news.get("pull/video?start=30&end=60")
    expect pull.status() == 200 and clips_in(pull.bytes()) == [copy harbor.video[200..320]]
    expect pull.header("content-disposition").contains("filename=\"{news.id}-30-60.tar\"")
  })
}

test "the files in a pull are dated when the program was uploaded" {
  with_server(() => {
    ann = hire("ann", "archivist")
    _ = add_harbor(ann)
    scenarios.wait(1h)
    news = add_news(ann)
    uploaded_at = time.parse(news.describe().text_at("uploaded_at")) else panic("it's a time")
    for delay in [0s, 48h] {
      scenarios.wait(delay)
      pull = news.get("pull/video?start=30&end=60").bytes()
      expect tar.unpack_dated(pull).map(file => (file.name[..], file.modified))
        == ["pull.json", "0001"].map(name => (name, uploaded_at.seconds()))
    }
  })
}
