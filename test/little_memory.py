#!/usr/bin/env python3
"""Has the built server store more than fits in its memory."""
import sys
from concurrent.futures import ThreadPoolExecutor

sys.dont_write_bytecode = True
from client import LONGEST_NAME, Server, Tunnel, polar, ring, scallops, send


def many_scans(tunnel):
    """Rough rock that's scanned at 5,000 points."""
    scan = [polar(5.1 + 0.003 * (-1) ** i, i / 5000) for i in range(5000)]
    return [tunnel.add_section(at, scan)["id"] for at in range(450)]


def many_certificates(tunnel):
    """As many as a tunnel holds, each of which changes the retention and holds 200 lines."""
    tunnel.design(LONGEST_NAME, scallops(0.2, 0, 2), 2000, 3000, [0.02, 0.1, 0.3])
    sections = [tunnel.add_section(2000 + at, ring(0.4, 8))["id"] for at in range(201)]
    for at in range(200):
        tunnel.accept(sections[at : at + 2])
        tunnel.add_section(2000.5 + at, ring(0.1, 8))
    for number in range(1, 1001):
        certificate = tunnel.certify({"retention": number / 100})
        assert certificate["number"] == number and len(certificate["held"]) == 200

    status, refusal = send(tunnel.engineer, "POST", f"{tunnel.path}/certificates", {"retention": 0})
    assert status == 409 and "at its quota" in refusal["message"]
    assert tunnel.read_certificate("draft?retention=0")["due"] == certificate["retained"] > 0
    return certificate


def with_little_memory():
    """Sections, surveys, certificates and the replies that are kept for retries each outgrow it."""
    with Server(DATA="small", STET_MEMORY="128M") as server:
        tunnel = Tunnel()
        tunnel.design("round", scallops(5, 0, 2), 0, 1000, [0.02, 0.1, 0.3])
        sections = [tunnel.add_section(at, ring(5.4, 200))["id"] for at in range(200)]
        with ThreadPoolExecutor(4) as pool:
            scanning = pool.submit(many_scans, tunnel)
            list(pool.map(lambda _: tunnel.accept(sections), range(4000)))
        scans = scanning.result()
        tunnel.accept(scans[:200])
        assert [line["survey"] for line in tunnel.read_statement()["lines"]] == [4001]
        certificate = many_certificates(tunnel)

        report = tunnel.read_section(scans[0])
        server.kill()
        server.start()
        assert tunnel.read_section(scans[0]) == report
        assert tunnel.read_certificate(1000) == certificate


if __name__ == "__main__":
    with_little_memory()
