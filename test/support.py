"""What the scripts share: running the built server, calling it, and reading its database."""
import collections, contextlib, json, os, random, signal, subprocess, threading, time, urllib.error, urllib.request
from concurrent.futures import ThreadPoolExecutor

# `id` is that of a member's account. The operator has none.
Caller = collections.namedtuple("Caller", "id token")
OPERATOR = Caller(None, "the operator's token for this script")

running_ports = []


def sql(statements):
    """Runs them in one transaction. They go by standard input, since they may list thousands of ids."""
    command = ["psql", os.environ["DATABASE_URL"], "-qAt", "-v", "ON_ERROR_STOP=1", "-1", "-f", "-"]
    return subprocess.run(command, input=statements, check=True, stdout=subprocess.PIPE, text=True).stdout.strip()


def sql_ids(statements):
    return sorted(int(each) for each in sql(statements).split())


def analyze():
    """Postgres plans badly until it has seen rows that were added in bulk."""
    sql("analyze account, photo, save, album, entry")


def send(caller, method, path, body=None):
    """Picks one of the running copies of the server. Returns its reply's status and JSON."""
    headers = {"authorization": f"Bearer {caller.token}", "content-type": "application/json"}
    data = None if body is None else json.dumps(body).encode()
    url = f"http://127.0.0.1:{random.choice(running_ports)}{path}"
    request = urllib.request.Request(url, data, headers, method=method)
    try:
        reply = urllib.request.urlopen(request, timeout=300)
    except urllib.error.HTTPError as refusal:
        reply = refusal
    text = reply.read()
    return reply.status, json.loads(text) if text else None


def call(caller, method, path, body=None, allowed=(200,)):
    """Returns the reply's JSON. Its status has to be one of those allowed."""
    status, reply = send(caller, method, path, body)
    assert status in allowed, (method, path, body, status, reply)
    return reply


def timed_call(caller, method, path, body=None, allowed=(200,)):
    began = time.time()
    reply = call(caller, method, path, body, allowed)
    print(f"{time.time() - began:6.2f} s  {method} {path}", flush=True)
    return reply


def join(name, allowance):
    account = call(OPERATOR, "POST", "/accounts", {"name": name, "allowance_bytes": allowance}, [201])["id"]
    return Caller(account, call(OPERATOR, "POST", f"/accounts/{account}/token", allowed=[201])["token"])


def add_accounts(count, allowance):
    """Adds accounts that never call the server, and returns their ids."""
    return sql_ids(f"""
        insert into account (name, allowance_bytes)
          select 'fan', {allowance} from generate_series(1, {count}) returning id""")


def add_photos(member, count, standing="uploaded", title="x"):
    """Gives the member that many more photos of a byte each, saved and willing. Returns their ids."""
    uploader, holder, deadline = {
        "uploaded": (member.id, member.id, "null"),
        "inherited": ("null", member.id, "null"),
        "in grace": ("null", "null", "now() + '1 day'"),
    }[standing]
    return sql_ids(f"""
        update account set used_bytes = used_bytes + {count} where id = {holder};
        with added as (
          insert into photo (title, bytes, uploader_id, holder_id, grace_ends_at)
            select '{title}', 1, {uploader}, {holder}, {deadline} from generate_series(1, {count}) returning id)
        insert into save (member_id, photo_id, willing)
          select {member.id}, id, true from added returning photo_id""")


def add_saves(accounts, photos):
    """Each account saves all the photos and is willing. They're in line in the order of their ids."""
    sql(f"""
        insert into save (member_id, photo_id, willing)
          select account, photo, true from unnest(array{accounts}) account, unnest(array{photos}) photo
          order by account, photo""")


def place_all(member, album, places, in_flight):
    """Sends each photo's body. Returns how long that took."""
    def place(photo):
        return send(member, "PUT", f"/albums/{album}/photos/{photo}", places[photo])[0]

    began = time.time()
    with ThreadPoolExecutor(in_flight) as pool:
        statuses = collections.Counter(pool.map(place, places))
    took = time.time() - began
    print(f"{took:6.2f} s  {len(places)} photos placed, {in_flight} in flight", flush=True)
    assert statuses == {200: len(places)}, statuses
    return took


def check_album(member, album, photos):
    """The album has to have each of the photos once. Returns its cover."""
    shown = call(member, "GET", f"/albums/{album}")
    assert sorted(photo["id"] for photo in shown["photos"]) == photos
    assert [photo["position"] for photo in shown["photos"]] == list(range(1, len(photos) + 1))
    return shown["cover_photo_id"]


def fill_album(member, photos, in_flight):
    album = call(member, "POST", "/albums", {"title": "x"}, [201])["id"]
    place_all(member, album, {photo: {} for photo in photos}, in_flight)
    check_album(member, album, photos)
    return album


@contextlib.contextmanager
def meanwhile(actions, pause):
    """Repeats each action in a thread of its own. Yields a list of how long each call took."""
    done, times = threading.Event(), []

    def repeat(action):
        while not done.wait(pause):
            began = time.time()
            action()
            times.append(time.time() - began)

    with ThreadPoolExecutor(len(actions)) as pool:
        repeats = [pool.submit(repeat, action) for action in actions]
        try:
            yield times
        finally:
            done.set()
        for each in repeats:
            each.result()


def wait_until_up(port):
    for _ in range(300):
        try:
            return urllib.request.urlopen(f"http://127.0.0.1:{port}/healthz")
        except OSError:
            time.sleep(0.1)
    raise SystemExit("the server didn't start")


@contextlib.contextmanager
def running_server():
    """Starts a copy of the server, on the port after those that are running."""
    port = int(os.environ["PORT"]) + len(running_ports)
    environment = {**os.environ, "ADMIN_TOKEN": OPERATOR.token, "PORT": str(port)}
    with open(f"server-{port}.log", "w") as log:
        server = subprocess.Popen([os.environ["PROGRAM"]], env=environment, stderr=log)
    running_ports.append(port)
    try:
        wait_until_up(port)
        yield
    except BaseException:
        subprocess.run(f"grep -v audit: server-{port}.log | tail -20", shell=True)
        raise
    finally:
        running_ports.remove(port)
        server.send_signal(signal.SIGTERM)
        server.wait()
