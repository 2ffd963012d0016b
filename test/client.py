"""Starts the built server and calls it, for the scripts in this folder."""
import contextlib
import http.client
import json
import os
import subprocess
import time

ADMIN = "the-admin-token-for-this-script"
slowest = {}


def call(token, method, path, body=None, status=None):
    started = time.monotonic()
    connection = http.client.HTTPConnection("127.0.0.1", int(os.environ["PORT"]), timeout=60)
    headers = {"authorization": f"Bearer {token}", "content-type": "application/json"}
    connection.request(method, path, None if body is None else json.dumps(body), headers)
    reply = connection.getresponse()
    text = reply.read()
    connection.close()
    assert reply.status == (status or {"GET": 200, "POST": 201, "PUT": 204}[method]), (path, reply.status, text)
    route = method + " /" + "/".join(word for word in path.split("/") if word.islower())
    slowest[route] = max(slowest.get(route, 0), time.monotonic() - started)
    return json.loads(text) if text else None


def add(token, path, **body):
    return (call(token, "POST", path, body) or {}).get("id")


def user(role, **more):
    return call(ADMIN, "POST", "/accounts", {"name": role, "role": role, **more})["token"]


def minute(number):
    return time.strftime("%Y-%m-%dT%H:%M:%SZ", time.gmtime(1_700_000_000 + 60 * number))


def in_time(request, *arguments, seconds=10):
    started = time.monotonic()
    reply = request(*arguments)
    assert time.monotonic() - started < seconds, (request.__name__, arguments)
    return reply


def run_sql(statements):
    psql = ["psql", "-qX1", "-v", "ON_ERROR_STOP=1", "-f", "-", os.environ["DATABASE_URL"]]
    subprocess.run(psql, input=statements, text=True, check=True)


def wait_until_up():
    for _ in range(600):
        try:
            return call(ADMIN, "GET", "/crews")
        except ConnectionError:
            time.sleep(0.1)
    raise SystemExit("the server didn't start")


@contextlib.contextmanager
def server(**settings):
    with open("server.log", "w") as log:
        environment = {**os.environ, "ADMIN_TOKEN": ADMIN, **settings}
        process = subprocess.Popen([os.environ["PROGRAM"]], env=environment, stderr=log)
        try:
            wait_until_up()
            yield
        finally:
            process.terminate()
            process.wait()
            for route, seconds in sorted(slowest.items()):
                print(f"{seconds:6.2f} s at most for {route}")
