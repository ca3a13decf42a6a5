#!/usr/bin/env python3
"""Runs the built server on real sockets and files, with the largest inputs that it allows."""
import json
import math
import os
import subprocess
import time
import urllib.error
import urllib.request
import uuid
from concurrent.futures import ThreadPoolExecutor

PASSWORD = "a long password"
LONGEST_NAME = "\N{ROCK}" * 80


def start(**more):
    settings = {**os.environ, "ADMIN_NAME": "admin", "ADMIN_PASSWORD": PASSWORD, **more}
    server = subprocess.Popen([os.environ["PROGRAM"]], env=settings, stdout=subprocess.PIPE)
    assert server.stdout.readline(), "the server didn't start"
    return server


def call(token, method, path, body=None, label=None):
    headers = {"content-type": "application/json", "idempotency-key": str(uuid.uuid4())}
    if token:
        headers["authorization"] = f"Bearer {token}"
    data = None if body is None else json.dumps(body).encode()
    request = urllib.request.Request(os.environ["URL"] + path, data, headers, method=method)
    began = time.monotonic()
    try:
        with urllib.request.urlopen(request, timeout=60) as response:
            reply = response.read()
    except urllib.error.HTTPError as error:
        raise AssertionError(f"{method} {path}: {error.code} {error.read()}") from None
    if label:
        print(f"{label}: {time.monotonic() - began:.2f} s, {len(reply)} bytes")
    return json.loads(reply) if reply else None


def token(path, name):
    return call(None, "POST", path, {"name": name, "password": PASSWORD})["token"]


def polar(radius, turns):
    angle = turns * math.tau
    return {"x": round(radius * math.cos(angle), 3), "y": round(radius * math.sin(angle), 3)}


def ring(radius, count):
    return [polar(radius, i / count) for i in range(count)]


def scallops(radius, bulge, count):
    return [
        {"via": polar(radius + bulge, (i + 0.5) / count), "to": polar(radius, (i + 1) / count)}
        for i in range(count)
    ]


class Tunnel:
    def __init__(self):
        self.engineer, self.crew = token("/join", "eva"), token("/join", "cla")
        created = call(token("/login", "admin"), "POST", "/tunnels", {"name": "T", "engineer": "eva"})
        self.path = f"/tunnels/{created['id']}"
        call(self.engineer, "PUT", f"{self.path}/team/cla", {"role": "crew"})

    def design(self, name, segments, start, end, margins):
        terms = dict(zip(["underbreak_tolerance", "overbreak_tolerance", "pay_limit"], margins))
        outline = {"name": name, "start": segments[-1]["to"], "segments": segments}
        call(self.engineer, "POST", f"{self.path}/outlines", outline, f"{name} outline")
        rock_class = {"name": name, **terms, "max_gap": 0.5, "price": 200}
        call(self.engineer, "POST", f"{self.path}/rock-classes", rock_class)
        stretch = {"from": start, "to": end, "outline": name, "rock_class": name}
        call(self.engineer, "POST", f"{self.path}/stretches", stretch)

    def section(self, chainage, points, label=None):
        body = {"chainage": chainage, "points": points}
        return call(self.crew, "POST", f"{self.path}/sections", body, label)

    def reassess(self, section, label=None):
        return call(self.crew, "POST", f"{self.path}/sections/{section}/reassess", {}, label)

    def accept(self, sections, label=None):
        survey = call(self.crew, "POST", f"{self.path}/surveys", {"sections": sections}, label)
        call(self.engineer, "POST", f"{self.path}/surveys/{survey['number']}/accept")

    def statement(self, label=None):
        return call(self.engineer, "GET", f"{self.path}/statement", label=label)

    def certify(self, body, label=None):
        return call(self.engineer, "POST", f"{self.path}/certificates", body, label)

    def certificate(self, number, label=None):
        return call(self.crew, "GET", f"{self.path}/certificates/{number}", label=label)


def largest_section(tunnel):
    """100 arcs and 5,000 points, each nearly 100 m across and 500 m round, with the widest bands."""
    tunnel.design("largest", scallops(48, 1.45, 100), -20, -10, [0.1, 5, 5])
    star = [polar(49.9 + 0.038 * (-1) ** i, i / 5000) for i in range(5000)]
    report = tunnel.section(-15, star, "largest section")
    assert report["passes"] and len(report["offsets"]) == 5000
    assert abs(report["areas"]["excavated"] - math.pi * 49.9**2) < 0.1

    tunnel.design("wider", scallops(48.5, 1.45, 100), -20, -10, [0.1, 5, 5])
    reassessed = tunnel.reassess(report["id"], "largest reassessment")
    sent = tunnel.section(-15, star)
    assert reassessed["reassessed_from"] == report["id"] and reassessed["areas"] != report["areas"]
    assert {**reassessed, **{key: sent[key] for key in ("id", "submitted", "reassessed_from")}} == sent


def longest_survey(tunnel):
    """200 sections, sent by several surveyors at once, that are all past the pay limit."""
    tunnel.design("round", scallops(5, 0, 2), 0, 1000, [0.02, 0.1, 0.3])
    tunnel.section(0, ring(5.4, 200), "usual section")
    with ThreadPoolExecutor(4) as pool:
        ids = list(pool.map(lambda at: tunnel.section(at, ring(5.4, 200))["id"], range(200)))
    tunnel.accept(ids, "longest survey")
    paid_area = round(math.pi * (5.3**2 - 5.1**2), 3)
    assert tunnel.statement()["amount"] == round(paid_area * 199 * 200, 2)


def many_omissions(tunnel):
    """200 old sections, over 199 newer surveys and ten failures in each of their spans."""
    tunnel.design("small", scallops(0.2, 0, 2), 2000, 3000, [0.02, 0.1, 0.3])
    old, new = ([tunnel.section(2000 + at, ring(0.3, 8))["id"] for at in range(200)] for _ in "12")
    for at in range(199):
        tunnel.accept(new[at : at + 2])
    failures = [tunnel.section(2000 + at / 10, ring(0.1, 8))["id"] for at in range(1990)]
    survey = call(tunnel.crew, "POST", f"{tunnel.path}/surveys", {"sections": old}, "omissions")
    assert survey["unresolved_failures"] == failures and survey["dropped_sections"] == new

    # Each failure is within 0.5 m of one of these.
    newest = [tunnel.section(2000 + at, ring(0.3, 8))["id"] for at in range(200)]
    tunnel.accept(newest)

    # Reassessing doesn't make the old sections new, or the newest ones old.
    tunnel.design("revised", scallops(0.2, 0, 2), 2000, 3000, [0.02, 0.05, 0.3])
    old = [tunnel.reassess(section)["id"] for section in old]
    survey = call(tunnel.crew, "POST", f"{tunnel.path}/surveys", {"sections": old}, "reassessed")
    assert survey["unresolved_failures"] == failures and survey["dropped_sections"] == newest
    tunnel.accept([tunnel.reassess(section)["id"] for section in newest])


def with_largest_inputs():
    server = start()
    try:
        tunnel = Tunnel()
        largest_section(tunnel)
        longest_survey(tunnel)
        many_omissions(tunnel)

        statement = tunnel.statement()
        server.kill()
        server.wait()
        server = start()
        assert tunnel.statement() == statement, "the statement changed after a kill"

        server.terminate()
        assert server.wait(10) == 0, "the server didn't stop cleanly"
    finally:
        server.kill()


if __name__ == "__main__":
    with_largest_inputs()
