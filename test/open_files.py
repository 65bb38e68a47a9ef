#!/usr/bin/env python3
# Runs the built server out of open files, which a simulated disk never is.
#
# It starts in an empty folder, with the program's path in PROGRAM and its port in PORT.
import contextlib, http.client, json, os, pathlib, resource, subprocess, time

ADMIN = {"name": "root", "password": "a long password"}
VIDEOS = pathlib.Path("data/videos")
headers = {}


def connect():
    """Returns a connection that the server has already accepted, as it can't in a shortage."""
    connection = http.client.HTTPConnection("127.0.0.1", int(os.environ["PORT"]), timeout=30)
    connection.request("GET", "/healthz")
    connection.getresponse().read()
    return connection


def send(method, path, body=None):
    if isinstance(body, dict):
        as_json = {"content-type": "application/json"}
        connection.request(method, path, json.dumps(body), headers | as_json)
    else:
        connection.request(method, path, body, headers)


def receive():
    """Returns the status and the body, which is None if it broke off."""
    reply = connection.getresponse()
    try:
        return reply.status, reply.read()
    except http.client.IncompleteRead:
        return reply.status, None


def call(method, path, body=None):
    send(method, path, body)
    return receive()


def ask(method, path, body=None):
    status, reply = call(method, path, body)
    assert status in (200, 201), (method, path, status, reply)
    return json.loads(reply)


def add(kind, frames, width):
    video = os.urandom(len(frames) * width)
    id = ask("POST", f"/files?kind={kind}&title=Any", video)["id"]
    listed = [{"fingerprint": f"{f + 1:016x}", "offset": i * width} for i, f in enumerate(frames)]
    ask("PUT", f"/files/{id}/frames", {"frames": listed})
    return id, video


@contextlib.contextmanager
def shortage(spare=0):
    """Lets the server open only `spare` more files. At 0, closing others doesn't help it."""
    global connection
    usual = resource.prlimit(server.pid, resource.RLIMIT_NOFILE)
    used = {int(name) for name in os.listdir(f"/proc/{server.pid}/fd")}
    free = [number for number in range(max(used) + spare + 2) if number not in used]
    resource.prlimit(server.pid, resource.RLIMIT_NOFILE, (free[spare] if spare else 0, usual[1]))
    try:
        yield
    finally:
        resource.prlimit(server.pid, resource.RLIMIT_NOFILE, usual)

    # The server may have closed it after a failure.
    connection.close()
    connection = connect()
    time.sleep(0.02)


def check_sound_video_stays_sound():
    passage = f"/files/{news}/passage/video?start=30&end=60"
    paths = [f"/files/{harbor}", f"/files/{harbor}/video", f"/files/{news}/unique", passage,
             f"/files/{news}/pull?start=30&end=60"]
    usual = [call("GET", path) for path in paths]
    with shortage():
        for path, answer in zip(paths, usual):
            reply = call("GET", path)
            assert reply == answer or reply[0] == 503, (path, reply)
        assert call("POST", f"/files/{harbor}/check")[0] == 503

    described = ask("GET", f"/files/{harbor}")
    assert described["is_damaged"] is False and described["checked_at"] is None
    assert call("GET", passage) == (200, harbor_video[200:320])


def check_reads(spare):
    routes = ["", "/video", "/trace", "/uses", "/unique"]
    selections = ["passage", "passage/video", "pull", "pull/video"]
    for path in (["/files", "/unique", "/policy", "/marks", "/members", "/healthz"]
                 + [f"/files/{id}{route}" for id in (harbor, news) for route in routes]
                 + [f"/files/{news}/{route}?start=30&end=60" for route in selections]):
        usual = call("GET", path)
        with shortage(spare):
            reply = call("GET", path)
        assert reply in (usual, (200, None)) or reply[0] == 503, (spare, path, reply)


def whole_archive():
    lists = [ask("GET", path) for path in ("/files?limit=200", "/policy", "/marks", "/members")]
    return lists, {video.name: video.stat().st_ino for video in VIDEOS.iterdir()}


def check_write(usual_status, attempt):
    """Expects the usual answer, or else 503 and no change. Returns whether it was done."""
    before = whole_archive()
    status, reply = attempt()
    after = whole_archive()
    if status == 503:
        assert after == before, "a request that got 503 changed something"
        return False

    assert status == usual_status, (status, reply)
    assert b'"is_damaged":true' not in reply
    assert not any(name.endswith(".part") for name in after[1])
    return True


def wait_until_open(suffix):
    """Returns once the server has such a file open, or after a second if that was too brief."""
    for _ in range(1000):
        with contextlib.suppress(FileNotFoundError):
            if any(os.readlink(it).endswith(suffix) for it in os.scandir(f"/proc/{server.pid}/fd")):
                return
        time.sleep(0.001)


def call_in_shortage(spare, *request):
    with shortage(spare):
        return call(*request)


def upload_in_shortage(spare, video):
    return call_in_shortage(spare, "POST", "/files?kind=source&title=Any", video)


def upload_into_shortage(spare, video):
    """The shortage begins when the last byte is still to come."""
    length = {"content-length": len(video)}
    connection.request("POST", "/files?kind=source&title=Any", video[:-1], headers | length)
    wait_until_open(".part")
    with shortage(spare):
        connection.send(video[-1:])
        return receive()


def check_into_shortage(spare, id):
    send("POST", f"/files/{id}/check")
    wait_until_open(id)
    with shortage(spare):
        return receive()


def check_writes(spare):
    id, video = add("source", range(1000, 1010), 1)
    for upload in (upload_in_shortage, upload_into_shortage):
        check_write(201, lambda: upload(spare, os.urandom(10)))
        (VIDEOS / id).write_bytes(bytes(10))
        assert ask("POST", f"/files/{id}/check")["is_damaged"]
        if check_write(200, lambda: upload(spare, video)):
            assert call("GET", f"/files/{id}/video") == (200, video)

    ask("POST", "/files?kind=source&title=Any", video)
    check_write(200, lambda: check_into_shortage(spare, long))
    mark = {"label": "Bars", "treat_as": "filler", "file": id, "frames": {"start": 0, "end": 1}}
    policy = {"min_run": 25, "max_mismatches": 5, "common_in_files": 20 + spare}
    member = {"name": f"pat{spare}", "password": "p4t's own", "role": "producer"}
    for status, *request in [
        (200, "POST", f"/files/{id}/check"),
        (200, "PUT", f"/files/{id}/dub", {"is_dub": True}),
        (200, "PUT", f"/files/{id}/frames", {"frames": [{"fingerprint": "f" * 16, "offset": 0}]}),
        (201, "POST", "/marks", mark),
        (200, "PUT", "/policy", policy),
        (201, "POST", "/members", member),
        (200, "POST", "/login", ADMIN),
        (204, "DELETE", f"/files/{id}"),
    ]:
        check_write(status, lambda: call_in_shortage(spare, *request))


settings = {"ADMIN_NAME": ADMIN["name"], "ADMIN_PASSWORD": ADMIN["password"]}
server = subprocess.Popen(os.environ["PROGRAM"], env=os.environ | settings, stdout=subprocess.PIPE)
try:
    server.stdout.readline()
    connection = connect()
    headers["authorization"] = "Bearer " + ask("POST", "/login", ADMIN)["token"]
    harbor, harbor_video = add("source", range(200), 4)
    dub, _ = add("source", range(40, 140), 10)
    news, _ = add("program", range(20, 170), 1)
    ask("PUT", f"/files/{dub}/dub", {"is_dub": True})
    long, _ = add("source", [2000], 100 << 20)
    check_sound_video_stays_sound()

    # With a few to spare, a request runs out partway.
    for spare in range(5):
        check_reads(spare)
        check_writes(spare)
finally:
    server.terminate()
    server.wait()
