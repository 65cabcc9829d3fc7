#!/usr/bin/env python3
"""Runs the slowest SHRINK that one session is known to cause, which takes too long for the gate.

Usage, after `stet build`: slow/drops.py tmp/main PORT
"""
import os
import socket
import subprocess
import sys
import tempfile
import time

program, port = sys.argv[1], int(sys.argv[2])
tokens = {"gateway": "gateway-0123456789abcdef", "publisher": "publisher-0123456789abcdef"}
settings = {f"{role.upper()}_TOKENS": f"test:{token}" for role, token in tokens.items()}


def talk(role, lines):
    """Sends the lines, and returns the stream with the last one's reply still to be read."""
    stream = socket.create_connection(("127.0.0.1", port), timeout=900).makefile("rw")
    for line in [f"AUTH {role} {tokens[role]}"] + lines[:-1]:
        print(line, file=stream, flush=True)
        assert stream.readline() == "OK\n", line[:60]
    print(lines[-1], file=stream, flush=True)
    return stream


# Every scroll drops 16 downloads and begins 16, and SHRINK replays that for each of 992 panels.
events = ["download:1:0:1000:99000:10"] + [f"scroll:{n * 20}:{n % 62 * 16}" for n in range(99_999)]
uploads = ["EPISODE e" + " 1:100000000" * 1000, "OPEN e ann 16"]
uploads += [f"EVENTS e ann {n + 1} {' '.join(events[n * 2000:(n + 1) * 2000])}" for n in range(50)]

with tempfile.TemporaryDirectory() as data:
    command = [program, "--listen", f"127.0.0.1:{port}", "--data", data]
    server = subprocess.Popen(command, env=os.environ | settings, stdout=subprocess.PIPE)
    try:
        assert server.stdout.readline().startswith(b"listening on")
        assert talk("gateway", uploads + ["CLOSE e ann 50 1999980"]).readline() == "OK\n"
        began = time.monotonic()
        report = talk("publisher", ["SHRINK e visible+parallel:16+cancel 1"])
        assert [report.readline() for _ in range(3)][::2] == ["OK 2\n", "baseline wait_ms=1999980\n"]
        print(f"SHRINK took {time.monotonic() - began:.0f} s")
    finally:
        server.kill()
        server.wait()
