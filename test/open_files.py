#!/usr/bin/env python3
# Runs the built server out of open files, which a simulated disk never is.
#
# It starts in an empty folder, with the program's path in PROGRAM and its port in PORT.
import contextlib, http.client, json, os, resource, subprocess

ADMIN = {"name": "root", "password": "a long password"}
headers = {}


def connect():
    """Returns a connection that the server has already accepted."""
    connection = http.client.HTTPConnection("127.0.0.1", int(os.environ["PORT"]), timeout=30)
    connection.request("GET", "/healthz")
    connection.getresponse().read()
    return connection


def call(method, path, body=None):
    """Returns the status and the body. They all go on one connection."""
    if isinstance(body, dict):
        connection.request(method, path, json.dumps(body), headers | {"content-type": "application/json"})
    else:
        connection.request(method, path, body, headers)
    reply = connection.getresponse()
    return reply.status, reply.read()


def ask(method, path, body=None):
    status, reply = call(method, path, body)
    assert status in (200, 201), (method, path, status, reply)
    return json.loads(reply)


def add(kind, frames, width):
    video = os.urandom(len(frames) * width)
    id = ask("POST", f"/files?kind={kind}&title=Any", video)["id"]
    listed = [{"fingerprint": f"{f + 1:016x}", "offset": i * width} for i, f in enumerate(frames)]
    ask("PUT", f"/files/{id}/frames", {"frames": listed})
    return id, video


@contextlib.contextmanager
def shortage(spare=0):
    """Lets the server open only `spare` more files."""
    usual = resource.prlimit(server.pid, resource.RLIMIT_NOFILE)
    used = {int(name) for name in os.listdir(f"/proc/{server.pid}/fd")}
    free = [number for number in range(max(used) + spare + 2) if number not in used]
    resource.prlimit(server.pid, resource.RLIMIT_NOFILE, (free[spare] if spare else 0, usual[1]))
    try:
        yield
    finally:
        resource.prlimit(server.pid, resource.RLIMIT_NOFILE, usual)


def check_sound_video_stays_sound():
    passage = f"/files/{news}/passage/video?start=30&end=60"
    paths = [f"/files/{harbor}", f"/files/{harbor}/video", f"/files/{news}/unique", passage,
             f"/files/{news}/pull?start=30&end=60"]
    usual = [call("GET", path) for path in paths]
    with shortage():
        for path, answer in zip(paths, usual):
            reply = call("GET", path)
            assert reply == answer or reply[0] == 503, (path, reply)
        assert call("POST", f"/files/{harbor}/check")[0] == 503

    described = ask("GET", f"/files/{harbor}")
    assert described["is_damaged"] is False and described["checked_at"] is None
    assert call("GET", passage) == (200, harbor_video[200:320])


settings = {"ADMIN_NAME": ADMIN["name"], "ADMIN_PASSWORD": ADMIN["password"]}
server = subprocess.Popen(os.environ["PROGRAM"], env=os.environ | settings, stdout=subprocess.PIPE)
try:
    server.stdout.readline()
    connection = connect()
    headers["authorization"] = "Bearer " + ask("POST", "/login", ADMIN)["token"]
    harbor, harbor_video = add("source", range(200), 4)
    dub, _ = add("source", range(40, 140), 10)
    news, _ = add("program", range(20, 170), 1)
    ask("PUT", f"/files/{dub}/dub", {"is_dub": True})
    check_sound_video_stays_sound()
finally:
    server.terminate()
    server.wait()
