#!/usr/bin/env python3
"""Has the built server issue a certificate with 5,000 lines, which takes back 5,000 others."""
import sys
from concurrent.futures import ThreadPoolExecutor

sys.dont_write_bytecode = True
from client import LONGEST_NAME, Server, Tunnel, ring, scallops

ENTRIES = 5000


def each_metre(tunnel, radius, count):
    points = ring(radius, 8)
    with ThreadPoolExecutor(4) as pool:
        return list(pool.map(lambda at: tunnel.add_section(at, points)["id"], range(count)))


def short_surveys(tunnel, radius):
    """One long survey, and a short one over every other metre of it."""
    tunnel.accept([tunnel.add_section(at, ring(radius, 8))["id"] for at in (0, ENTRIES)])
    sections = each_metre(tunnel, radius, ENTRIES)
    with ThreadPoolExecutor(4) as pool:
        list(pool.map(lambda at: tunnel.accept(sections[at : at + 2]), range(0, ENTRIES, 2)))


def with_large_certificate(accept_surveys):
    with Server() as server:
        tunnel = Tunnel()
        tunnel.design(LONGEST_NAME, scallops(0.2, 0, 2), 0, 6000, [0.02, 0.1, 0.3])
        accept_surveys(tunnel, 0.4)
        first = tunnel.certify({"retention": 7.77})
        accept_surveys(tunnel, 0.35)
        draft = tunnel.read_certificate("draft", "large draft")
        second = tunnel.certify({"expected_due": draft["due"]}, "large certificate")

        statement = tunnel.read_statement()
        assert len(second["lines"]) == len(second["taken_back"]) == ENTRIES
        assert second["lines"] == statement["lines"] and second["taken_back"] == first["lines"]
        assert second["due"] < 0 and {**second, "number": None, "issued": None} == draft
        assert round(first["due"] + second["due"] + second["retained"], 2) == statement["amount"]

        server.kill()
        server.start()
        assert tunnel.read_certificate(1) == first
        assert tunnel.read_certificate(2, "reading it") == second


if __name__ == "__main__":
    with_large_certificate(short_surveys)
