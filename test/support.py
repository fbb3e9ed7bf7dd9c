"""What the scripts share: running the built server, calling it, and reading its database."""
import contextlib, json, os, signal, subprocess, time, urllib.error, urllib.request

ADMIN = "the operator's token for this script"
PORT = int(os.environ["PORT"])


def sql(statements):
    command = ["psql", os.environ["DATABASE_URL"], "-qAt", "-v", "ON_ERROR_STOP=1", "-c", statements]
    return subprocess.run(command, check=True, stdout=subprocess.PIPE, text=True).stdout.strip()


def send(token, method, path, body=None, port=PORT):
    """Returns the reply's status and its JSON."""
    headers = {"authorization": f"Bearer {token}", "content-type": "application/json"}
    data = None if body is None else json.dumps(body).encode()
    request = urllib.request.Request(f"http://127.0.0.1:{port}{path}", data, headers, method=method)
    try:
        reply = urllib.request.urlopen(request, timeout=300)
    except urllib.error.HTTPError as refusal:
        reply = refusal
    text = reply.read()
    return reply.status, json.loads(text) if text else None


def call(token, method, path, body=None, status=200, quiet=False):
    began = time.time()
    got, reply = send(token, method, path, body)
    if not quiet:
        print(f"{time.time() - began:6.2f} s  {method} {path} {got}", flush=True)
    assert got == status, (method, path, got, reply)
    return reply


def join(name, allowance):
    body = {"name": name, "allowance_bytes": allowance}
    account = call(ADMIN, "POST", "/accounts", body, 201, quiet=True)["id"]
    return call(ADMIN, "POST", f"/accounts/{account}/token", status=201, quiet=True)["token"]


def wait_until_up(port):
    for _ in range(300):
        try:
            return urllib.request.urlopen(f"http://127.0.0.1:{port}/healthz")
        except OSError:
            time.sleep(0.1)
    raise SystemExit("the server didn't start")


@contextlib.contextmanager
def running_server(port=PORT):
    environment = {**os.environ, "ADMIN_TOKEN": ADMIN, "PORT": str(port)}
    with open(f"server-{port}.log", "w") as log:
        server = subprocess.Popen([os.environ["PROGRAM"]], env=environment, stderr=log)
    try:
        wait_until_up(port)
        yield
    except BaseException:
        subprocess.run(f"grep -v audit: server-{port}.log | tail -20", shell=True)
        raise
    finally:
        server.send_signal(signal.SIGTERM)
        server.wait()
