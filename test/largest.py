#!/usr/bin/env python3
"""Runs the built server on real sockets and files, with the largest inputs that it allows."""
import math
import sys
from concurrent.futures import ThreadPoolExecutor

sys.dont_write_bytecode = True
from client import Server, Tunnel, polar, ring, scallops


def largest_section(tunnel):
    """100 arcs and 5,000 points, each nearly 100 m across and 500 m round, with the widest bands."""
    tunnel.design("largest", scallops(48, 1.45, 100), -20, -10, [0.1, 5, 5])
    star = [polar(49.9 + 0.038 * (-1) ** i, i / 5000) for i in range(5000)]
    report = tunnel.add_section(-15, star, "largest section")
    assert report["passes"] and len(report["offsets"]) == 5000
    assert abs(report["areas"]["excavated"] - math.pi * 49.9**2) < 0.1

    tunnel.design("wider", scallops(48.5, 1.45, 100), -20, -10, [0.1, 5, 5])
    reassessed = tunnel.reassess(report["id"], "largest reassessment")
    sent = tunnel.add_section(-15, star)
    assert reassessed["reassessed_from"] == report["id"] and reassessed["areas"] != report["areas"]
    assert {**reassessed, **{key: sent[key] for key in ("id", "submitted", "reassessed_from")}} == sent


def longest_survey(tunnel):
    """200 sections, sent by several surveyors at once, that are all past the pay limit."""
    tunnel.design("round", scallops(5, 0, 2), 0, 1000, [0.02, 0.1, 0.3])
    tunnel.add_section(0, ring(5.4, 200), "usual section")
    with ThreadPoolExecutor(4) as pool:
        ids = list(pool.map(lambda at: tunnel.add_section(at, ring(5.4, 200))["id"], range(200)))
    tunnel.accept(ids, "longest survey")
    paid_area = round(math.pi * (5.3**2 - 5.1**2), 3)
    assert tunnel.read_statement()["amount"] == round(paid_area * 199 * 200, 2)


def many_omissions(tunnel):
    """200 old sections, over 199 newer surveys and ten failures in each of their spans."""
    tunnel.design("small", scallops(0.2, 0, 2), 2000, 3000, [0.02, 0.1, 0.3])
    old = [tunnel.add_section(2000 + at, ring(0.3, 8))["id"] for at in range(200)]
    new = [tunnel.add_section(2000 + at, ring(0.3, 8))["id"] for at in range(200)]
    for at in range(199):
        tunnel.accept(new[at : at + 2])
    failures = [tunnel.add_section(2000 + at / 10, ring(0.1, 8))["id"] for at in range(1990)]
    survey = tunnel.add_survey(old, "omissions")
    assert survey["unresolved_failures"] == failures and survey["dropped_sections"] == new

    # Each failure is within 0.5 m of one of these.
    newest = [tunnel.add_section(2000 + at, ring(0.3, 8))["id"] for at in range(200)]
    tunnel.accept(newest)

    # Reassessing doesn't make the old sections new, or the newest ones old.
    tunnel.design("revised", scallops(0.2, 0, 2), 2000, 3000, [0.02, 0.05, 0.3])
    old = [tunnel.reassess(section)["id"] for section in old]
    survey = tunnel.add_survey(old, "reassessed")
    assert survey["unresolved_failures"] == failures and survey["dropped_sections"] == newest
    tunnel.accept([tunnel.reassess(section)["id"] for section in newest])


def with_largest_inputs():
    with Server() as server:
        tunnel = Tunnel()
        largest_section(tunnel)
        longest_survey(tunnel)
        many_omissions(tunnel)

        statement = tunnel.read_statement()
        server.kill()
        server.start()
        assert tunnel.read_statement() == statement, "the statement changed after a kill"

        server.stop()


if __name__ == "__main__":
    with_largest_inputs()
