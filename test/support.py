"""What the scripts share: running the built server, calling it, and reading its database."""
import collections, contextlib, json, os, signal, subprocess, threading, time, urllib.error, urllib.request
from concurrent.futures import ThreadPoolExecutor

ADMIN = "the operator's token for this script"
PORT = int(os.environ["PORT"])


def sql(statements):
    command = ["psql", os.environ["DATABASE_URL"], "-qAt", "-v", "ON_ERROR_STOP=1", "-c", statements]
    return subprocess.run(command, check=True, stdout=subprocess.PIPE, text=True).stdout.strip()


def send(token, method, path, body=None, port=PORT):
    """Returns the reply's status and its JSON."""
    headers = {"authorization": f"Bearer {token}", "content-type": "application/json"}
    data = None if body is None else json.dumps(body).encode()
    request = urllib.request.Request(f"http://127.0.0.1:{port}{path}", data, headers, method=method)
    try:
        reply = urllib.request.urlopen(request, timeout=300)
    except urllib.error.HTTPError as refusal:
        reply = refusal
    text = reply.read()
    return reply.status, json.loads(text) if text else None


def call(token, method, path, body=None, status=200, quiet=False):
    began = time.time()
    got, reply = send(token, method, path, body)
    if not quiet:
        print(f"{time.time() - began:6.2f} s  {method} {path} {got}", flush=True)
    assert got == status, (method, path, got, reply)
    return reply


def join(name, allowance):
    body = {"name": name, "allowance_bytes": allowance}
    account = call(ADMIN, "POST", "/accounts", body, 201, quiet=True)["id"]
    return call(ADMIN, "POST", f"/accounts/{account}/token", status=201, quiet=True)["token"]


def add_photos(token, count):
    """Gives the member that many more uploads of a byte each, and returns their ids."""
    member = call(token, "GET", "/me", quiet=True)["id"]
    return [int(photo) for photo in sql(f"""
        update account set used_bytes = used_bytes + {count} where id = {member};
        with added as (
          insert into photo (title, bytes, uploader_id, holder_id)
            select 'x', 1, {member}, {member} from generate_series(1, {count}) returning id)
        insert into save (member_id, photo_id, willing)
          select {member}, id, true from added returning photo_id""").split()]


def place_all(token, album, places, in_flight, ports=(PORT,)):
    """Sends each photo's body, to the ports by turns. Returns how long that took."""
    def place(photo):
        path = f"/albums/{album}/photos/{photo}"
        return send(token, "PUT", path, places[photo], ports[photo % len(ports)])[0]

    began = time.time()
    with ThreadPoolExecutor(in_flight) as pool:
        statuses = collections.Counter(pool.map(place, places))
    took = time.time() - began
    print(f"{took:6.2f} s  {len(places)} photos placed, {in_flight} in flight", flush=True)
    assert statuses == {200: len(places)}, statuses
    return took


def check_album(token, album, photos):
    """The album has to have each of the photos once. Returns its cover."""
    shown = call(token, "GET", f"/albums/{album}", quiet=True)
    assert sorted(photo["id"] for photo in shown["photos"]) == photos
    assert [photo["position"] for photo in shown["photos"]] == list(range(1, len(photos) + 1))
    return shown["cover_photo_id"]


def fill_album(token, photos, in_flight, ports=(PORT,)):
    album = call(token, "POST", "/albums", {"title": "x"}, 201, quiet=True)["id"]
    place_all(token, album, {photo: {} for photo in photos}, in_flight, ports)
    check_album(token, album, photos)
    return album


@contextlib.contextmanager
def meanwhile(actions, pause):
    """Repeats each action in a thread of its own. Yields a list of how long each call took."""
    done, times = threading.Event(), []

    def repeat(action):
        while not done.wait(pause):
            began = time.time()
            action()
            times.append(time.time() - began)

    with ThreadPoolExecutor(len(actions)) as pool:
        repeats = [pool.submit(repeat, action) for action in actions]
        try:
            yield times
        finally:
            done.set()
        for each in repeats:
            each.result()


def wait_until_up(port):
    for _ in range(300):
        try:
            return urllib.request.urlopen(f"http://127.0.0.1:{port}/healthz")
        except OSError:
            time.sleep(0.1)
    raise SystemExit("the server didn't start")


@contextlib.contextmanager
def running_server(port=PORT):
    environment = {**os.environ, "ADMIN_TOKEN": ADMIN, "PORT": str(port)}
    with open(f"server-{port}.log", "w") as log:
        server = subprocess.Popen([os.environ["PROGRAM"]], env=environment, stderr=log)
    try:
        wait_until_up(port)
        yield
    except BaseException:
        subprocess.run(f"grep -v audit: server-{port}.log | tail -20", shell=True)
        raise
    finally:
        server.send_signal(signal.SIGTERM)
        server.wait()
