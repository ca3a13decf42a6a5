"""What the scripts share: the built server, a client for it, and some shapes."""
import json
import math
import os
import subprocess
import time
import urllib.error
import urllib.request
import uuid

PASSWORD = "a long password"
LONGEST_NAME = "\N{ROCK}" * 80


class Server:
    """Runs the program for the length of a `with` block, with any further settings."""

    def __init__(self, **more):
        self.settings = {**os.environ, "ADMIN_NAME": "admin", "ADMIN_PASSWORD": PASSWORD, **more}

    def __enter__(self):
        self.start()
        return self

    def __exit__(self, *_):
        self.kill()

    def start(self):
        program = os.environ["PROGRAM"]
        self.process = subprocess.Popen([program], env=self.settings, stdout=subprocess.PIPE)
        assert self.process.stdout.readline(), "the server didn't start"

    def kill(self):
        self.process.kill()
        self.process.wait()

    def stop(self):
        self.process.terminate()
        assert self.process.wait(10) == 0, "the server didn't stop cleanly"


def send(token, method, path, body=None, label=None):
    """Returns the status and the reply, even for a refusal. With a label, it prints the time."""
    headers = {"content-type": "application/json", "idempotency-key": str(uuid.uuid4())}
    if token:
        headers["authorization"] = f"Bearer {token}"
    data = None if body is None else json.dumps(body).encode()
    request = urllib.request.Request(os.environ["URL"] + path, data, headers, method=method)
    began = time.monotonic()
    try:
        response = urllib.request.urlopen(request, timeout=60)
    except urllib.error.HTTPError as refusal:
        response = refusal
    with response:
        reply = response.read()
    if label:
        print(f"{label}: {time.monotonic() - began:.2f} s, {len(reply)} bytes")
    return response.status, json.loads(reply) if reply else None


def call(token, method, path, body=None, label=None):
    """Returns the reply to a request that has to succeed."""
    status, reply = send(token, method, path, body, label)
    assert 200 <= status < 300, f"{method} {path}: {status} {reply}"
    return reply


def token(path, name):
    return call(None, "POST", path, {"name": name, "password": PASSWORD})["token"]


def polar(radius, turns):
    angle = turns * math.tau
    return {"x": round(radius * math.cos(angle), 3), "y": round(radius * math.sin(angle), 3)}


def ring(radius, count):
    return [polar(radius, i / count) for i in range(count)]


def scallops(radius, bulge, count):
    return [
        {"via": polar(radius + bulge, (i + 0.5) / count), "to": polar(radius, (i + 1) / count)}
        for i in range(count)
    ]


class Tunnel:
    def __init__(self):
        self.engineer, self.crew = token("/join", "eva"), token("/join", "cla")
        created = call(token("/login", "admin"), "POST", "/tunnels", {"name": "T", "engineer": "eva"})
        self.path = f"/tunnels/{created['id']}"
        call(self.engineer, "PUT", f"{self.path}/team/cla", {"role": "crew"})

    def design(self, name, segments, start, end, margins):
        terms = dict(zip(["underbreak_tolerance", "overbreak_tolerance", "pay_limit"], margins))
        outline = {"name": name, "start": segments[-1]["to"], "segments": segments}
        call(self.engineer, "POST", f"{self.path}/outlines", outline, f"{name} outline")
        rock_class = {"name": name, **terms, "max_gap": 0.5, "price": 200}
        call(self.engineer, "POST", f"{self.path}/rock-classes", rock_class)
        stretch = {"from": start, "to": end, "outline": name, "rock_class": name}
        call(self.engineer, "POST", f"{self.path}/stretches", stretch)

    def add_section(self, chainage, points, label=None):
        body = {"chainage": chainage, "points": points}
        return call(self.crew, "POST", f"{self.path}/sections", body, label)

    def reassess(self, section, label=None):
        return call(self.crew, "POST", f"{self.path}/sections/{section}/reassess", {}, label)

    def read_section(self, section):
        return call(self.crew, "GET", f"{self.path}/sections/{section}")

    def add_survey(self, sections, label=None):
        return call(self.crew, "POST", f"{self.path}/surveys", {"sections": sections}, label)

    def accept(self, sections, label=None):
        survey = self.add_survey(sections, label)
        call(self.engineer, "POST", f"{self.path}/surveys/{survey['number']}/accept")

    def read_statement(self, label=None):
        return call(self.engineer, "GET", f"{self.path}/statement", label=label)

    def certify(self, body, label=None):
        return call(self.engineer, "POST", f"{self.path}/certificates", body, label)

    def read_certificate(self, number, label=None):
        return call(self.crew, "GET", f"{self.path}/certificates/{number}", label=label)
