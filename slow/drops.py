#!/usr/bin/env python3
"""Runs the slowest SHRINK that one session is known to cause, which takes too long for the gate.

Usage, after `stet build`: slow/drops.py tmp/main PORT
"""
import sys
from pathlib import Path

sys.path.insert(0, str(Path(__file__).parent.parent / "test"))
from harness import Server

with Server(sys.argv[1], int(sys.argv[2]), timeout=900) as server:
    # Every scroll drops 16 downloads and begins 16, and SHRINK replays that for each of 992 panels.
    gateway, publisher = server.sign_in("gateway"), server.sign_in("publisher")
    gateway.upload("EPISODE e" + " 1:100000000" * 1000)
    events = ["download:1:0:1000:99000:10"] + [f"scroll:{n * 20}:{n % 62 * 16}" for n in range(99_999)]
    gateway.upload(f"CLOSE e ann {gateway.upload_events('e ann', 16, events)} 1999980")
    assert publisher.ask("SHRINK e visible+parallel:16+cancel 1")[1:] == ["baseline wait_ms=1999980"]
