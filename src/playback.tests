import server/scenarios { anonymous, power_loss, start }
import ./replies { is_refused_as_damaged, says_damaged }
import ./scenes { hire, with_server }
import ./tapes { add_harbor, post_video }

with scenarios

test "a video survives a power failure, and can be read whole or in part" {
  with_server(() => {
    (ann, pat) = (hire("ann", "archivist"), hire("pat", "producer"))
    id = post_video(ann, "abc").text_at("id")
    power_loss()
    start([])

    expect pat.get("/files/{id}").text_at("sha256")
      == "ba7816bf8f01cfea414140de5dae2223b00361a396177a9cb410ff61f20015ad"
    expect pat.get("/files/{id}/video").body == "abc"
    part = pat.with_header("range", "bytes=1-1").get("/files/{id}/video")
    expect part.status() == 206 and part.body == "b"
    expect anonymous().get("/files/{id}/video").status() == 401
  })
}

test "a video's etag is its hash, which a damaged one isn't sent for and a mended one keeps" {
  with_server(() => {
    harbor = add_harbor(hire("ann", "archivist"))
    etag = "\"{harbor.describe().text_at("sha256")}\""
    cached = harbor.via(harbor.client.with_header("if-none-match", etag))
    expect harbor.get("video").header("etag") == etag and cached.get("video").status() == 304

    harbor.undergo(:overwritten)
    expect says_damaged(harbor.check()) and is_refused_as_damaged(cached.get("video"))

    harbor.undergo(:uploaded_again)
    expect harbor.get("video").header("etag") == etag and cached.get("video").status() == 304
  })
}
