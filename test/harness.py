"""Starts the built server and calls it, for the scripts beside this file. Each has its own database."""
import contextlib, json, os, statistics, subprocess, time, urllib.error, urllib.request

ADMIN = "the admin's token for this script"
URL = os.environ["URL"]
opener = urllib.request.build_opener(urllib.request.ProxyHandler({}))


def wait_until_up():
    for _ in range(600):
        try:
            return opener.open(URL + "/healthz", timeout=5).close()
        except OSError:
            time.sleep(0.1)
    raise SystemExit("the server didn't start")


@contextlib.contextmanager
def running_server():
    server = subprocess.Popen([os.environ["PROGRAM"]], env={**os.environ, "ADMIN_TOKEN": ADMIN})
    try:
        wait_until_up()
        yield
    finally:
        server.terminate()
        server.wait()


def run_sql(statements):
    subprocess.run(["psql", os.environ["DATABASE_URL"], "-qc", statements], check=True)


def call(token, method, path, body=None, expected=200):
    data = None if body is None else json.dumps(body).encode()
    headers = {"authorization": f"Bearer {token}", "content-type": "application/json"}
    request = urllib.request.Request(URL + path, data, headers, method=method)
    try:
        reply = opener.open(request, timeout=60)
    except urllib.error.HTTPError as refusal:
        reply = refusal
    text = reply.read()
    assert reply.status == expected, (method, path, reply.status, text[:300])
    return json.loads(text) if text else None


def timed(token, method, path, body=None, expected=200):
    started = time.monotonic()
    reply = call(token, method, path, body, expected)
    print(f"  {method} {path}: {time.monotonic() - started:.3f} s", flush=True)
    return reply


def join(role):
    account = call(ADMIN, "POST", "/accounts", {"name": role, "role": role}, 201)
    return call(ADMIN, "POST", f"/accounts/{account['id']}/token", None, 201)["token"]


def publish(tutor, question, send=call):
    """Saves and publishes the question, and returns the reply to saving it."""
    saved = send(tutor, "POST", "/questions", question, 201)
    send(tutor, "POST", f"/questions/{saved['id']}/publish", None, 204)
    return saved


def publish_page(tutor, question):
    """Returns the ids of 100 copies of the question, and the path of the page that has them.

    They follow one more copy, so that the page is reached by a cursor. Nothing else may be published.
    """
    publish(tutor, question)
    numbers = [publish(tutor, question)["id"] for _ in range(100)]
    return numbers, "/practice?limit=100&after=" + call(tutor, "GET", "/practice?limit=1")["next"]


def check_page(label, reader, path, results):
    """Checks that the page has these results, and usually takes under a second."""
    seconds = []
    for _ in range(9):
        started = time.monotonic()
        page = call(reader, "GET", path)
        seconds.append(time.monotonic() - started)
        assert [each["results"] for each in page["items"]] == results
    print(f"  {label}: {min(seconds):.3f} to {max(seconds):.3f} s", flush=True)
    assert statistics.median(seconds) < 1, seconds
