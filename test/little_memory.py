#!/usr/bin/env python3
"""Has the built server store more than fits in its memory."""
import sys
from concurrent.futures import ThreadPoolExecutor

sys.dont_write_bytecode = True
from largest import Tunnel, call, polar, ring, scallops, start


def many_scans(tunnel):
    """Rough rock that's scanned at 5,000 points."""
    scan = [polar(5.1 + 0.003 * (-1) ** i, i / 5000) for i in range(5000)]
    return [tunnel.section(at, scan)["id"] for at in range(450)]


def with_little_memory():
    """The sections, the surveys and the replies that are kept for retries each outgrow it."""
    settings = {"DATA": "small", "STET_MEMORY": "128M"}
    server = start(**settings)
    try:
        tunnel = Tunnel()
        tunnel.design("round", scallops(5, 0, 2), 0, 1000, [0.02, 0.1, 0.3])
        sections = [tunnel.section(at, ring(5.4, 200))["id"] for at in range(200)]
        with ThreadPoolExecutor(4) as pool:
            scanning = pool.submit(many_scans, tunnel)
            list(pool.map(lambda _: tunnel.accept(sections), range(4000)))
        scans = scanning.result()
        tunnel.accept(scans[:200])
        assert [line["survey"] for line in tunnel.statement()["lines"]] == [4001]

        report = call(tunnel.crew, "GET", f"{tunnel.path}/sections/{scans[0]}")
        server.kill()
        server.wait()
        server = start(**settings)
        assert call(tunnel.crew, "GET", f"{tunnel.path}/sections/{scans[0]}") == report
    finally:
        server.kill()


if __name__ == "__main__":
    with_little_memory()
