"""What the scripts share: starting the built server, calling it, and checking its heats."""
import json
import os
import subprocess
import time
import urllib.error
import urllib.request
from collections import Counter
from contextlib import contextmanager

PASSWORD = "a password for this script"
LANES_BY_RANK = [{3, 4, 5, 6}] * 4 + [{2, 7}] * 2 + [{1, 8}] * 2


@contextmanager
def running(copy=0):
    """Starts a copy of the server, on a port of its own, and stops it afterward."""
    port = int(os.environ["PORT"]) + copy
    settings = {**os.environ, "PORT": str(port), "SECRETARY_PASSWORD": PASSWORD}
    process = subprocess.Popen([os.environ["PROGRAM"]], env=settings)
    try:
        server = Server(f"http://127.0.0.1:{port}")
        server.wait_until_up()
        yield server
    finally:
        process.terminate()
        process.wait()


class Server:
    def __init__(self, url):
        self.url = url

    def send(self, method, path, token=None, body=None, headers=()):
        """Returns the reply's status and body."""
        headers = {"content-type": "application/json", **dict(headers)}
        if token:
            headers["authorization"] = f"Bearer {token}"
        data = None if body is None else json.dumps(body).encode()
        request = urllib.request.Request(self.url + path, data, headers, method=method)
        try:
            reply = urllib.request.urlopen(request, timeout=60)
        except urllib.error.HTTPError as refusal:
            reply = refusal
        text = reply.read().decode()
        is_json = "json" in reply.headers.get("content-type", "")
        return reply.status, json.loads(text) if is_json else text

    def call(self, method, path, token=None, body=None, status=200, headers=()):
        """Returns the reply's body, once it has checked the status."""
        got, reply = self.send(method, path, token, body, headers)
        assert got == status, (method, path, got, reply)
        return reply

    def wait_until_up(self):
        for _ in range(300):
            try:
                return self.call("GET", "/healthz")
            except OSError:
                time.sleep(0.1)
        raise SystemExit("the server didn't start")

    def sign_in(self, name):
        login = {"name": name, "password": PASSWORD}
        return self.call("POST", "/session", body=login, status=201)["token"]

    def add_coach(self, secretary, name):
        """Adds a club and its coach, and signs the coach in."""
        club = self.call("POST", "/clubs", secretary, {"name": f"Club of {name}"}, 201)
        account = {"name": name, "password": PASSWORD, "club_id": club["id"]}
        self.call("POST", "/coaches", secretary, account, 201)
        return self.sign_in(name)

    def add_event(self, secretary):
        """Adds a meet with one event on eight lanes, and returns the event's path."""
        meet = self.call("POST", "/meets", secretary, {"name": "Open", "day": "2027-03-06"}, 201)
        event = self.call("POST", f"/meets/{meet['id']}/events", secretary, {"name": "100 m"}, 201)
        return f"/events/{event['id']}"


def check_lanes_kept(before, after):
    """Compares the heats from before a scratch with those after it."""
    for earlier, heat in zip(before, after):
        had = {lane["athlete_id"]: lane["lane"] for lane in earlier["lanes"]}
        for rank, lane in enumerate(sorted(heat["lanes"], key=lambda lane: lane["seed"])):
            if had.get(lane["athlete_id"]) in LANES_BY_RANK[rank]:
                assert lane["lane"] == had[lane["athlete_id"]]


def check_heats(heats, marks):
    """`marks` has each entered athlete's time, in hundredths."""
    starters = sorted(
        (lane["seed"], heat["heat"], lane["lane"], lane["athlete_id"])
        for heat in heats
        for lane in heat["lanes"]
    )
    assert sorted(athlete for *_, athlete in starters) == sorted(marks)
    assert [seed for seed, *_ in starters] == list(range(1, len(marks) + 1))
    assert [marks[athlete] for *_, athlete in starters] == sorted(marks.values())
    assert len({(heat, lane) for _, heat, lane, _ in starters}) == len(marks)
    assert len(heats) == -(-len(marks) // 8)

    outward = list(range(1, len(heats) + 1))
    serpentine = (outward + outward[::-1]) * 4
    sizes = Counter()
    for seed, heat, lane, _ in starters:
        assert heat == serpentine[seed - 1]
        assert lane in LANES_BY_RANK[sizes[heat]]
        sizes[heat] += 1
    assert max(sizes.values()) - min(sizes.values()) <= 1
