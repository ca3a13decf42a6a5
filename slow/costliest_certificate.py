#!/usr/bin/env python3
"""Like test/large_certificate.py, but each of the 10,000 entries has its own survey of 200 sections.

It takes about three minutes. Run `stet build`, and then:

    PROGRAM=tmp/main DATA=$(mktemp -d) PORT=8099 URL=http://127.0.0.1:8099 slow/costliest_certificate.py
"""
import sys
from pathlib import Path

sys.dont_write_bytecode = True
sys.path.insert(0, str(Path(__file__).resolve().parent.parent / "test"))
from large_certificate import ENTRIES, each_metre, with_large_certificate


def longest_surveys(tunnel, radius):
    """Each is left with its last span, which costs most to price, and has failures to look into."""
    each_metre(tunnel, 0.1, ENTRIES + 199)
    sections = each_metre(tunnel, radius, ENTRIES + 199)
    for at in reversed(range(ENTRIES)):
        tunnel.accept(sections[at : at + 200])


if __name__ == "__main__":
    with_large_certificate(longest_surveys)
