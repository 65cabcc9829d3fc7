#!/usr/bin/env python3
"""Runs the built server on the largest session, on more sessions than fit in a page, through a kill and
a shutdown, with no room for another connection, and on data that an earlier build saved.

Each check gets a server with no data, and uploads all that it needs. The test runner sets PROGRAM and PORT.
"""
import os
import subprocess
import time
import zipfile
from concurrent.futures import ThreadPoolExecutor
from contextlib import suppress
from pathlib import Path

from harness import SETTINGS, TOKENS, Server


def upload_largest_session(gateway, name):
    # Panel n arrives 10 ms after the reader reaches it, and they scroll 99 times in each.
    gateway.upload("EPISODE long" + " 990:100000000" * 1000)
    events = [f"download:{n + 1}:{n * 9900}:{n * 9900 + 10}:100000000" for n in range(1000)]
    events += [f"scroll:{n * 100}:{n * 10}" for n in range(99_000)]
    return gateway.upload_events(f"long {name}", 1, events)


def upload_largest_closed(gateway, count):
    """Returns the lines that SESSIONS gives for these sessions."""
    for name in range(count):
        gateway.upload(f"CLOSE long {name} {upload_largest_session(gateway, name)} 9900000")
    return [f"{name} closed" for name in range(count)]


def check_largest_session(server):
    gateway, publisher = server.sign_in("gateway"), server.sign_in("publisher")
    batches = upload_largest_session(gateway, "ann")
    assert gateway.send(f"EVENTS long ann {batches + 1} cached:1") == "ERR too_many"
    gateway.upload(f"CLOSE long ann {batches} 9900000")

    report = publisher.ask("SESSION long ann")
    assert report[:2] == ["time total_ms=9900000 wait_ms=10000", "data viewed_bytes=100000000000 wasted_bytes=0"]
    assert len(report) == 4 + 1000
    assert publisher.ask("COMPARE long visible" + " seconds:1000" * 31)[2].startswith("visible wait_ms=10000 ")

    # Uploads go on while the slowest report is worked out.
    with ThreadPoolExecutor(1) as pool:
        shrinking = pool.submit(publisher.ask, "SHRINK long seconds:1000 50")
        time.sleep(0.2)
        gateway.upload("OPEN long bo 1")
        assert not shrinking.done()
        assert shrinking.result()[2] == "shrink panel=1 bytes=100000000 shrunk_bytes=50000000 saved_ms=5"


def check_most_panels_on_screen(server):
    gateway, publisher = server.sign_in("gateway"), server.sign_in("publisher")
    gateway.upload("EPISODE thin" + " 1:100000000" * 1000)
    events = ["download:1:0:86400000:1", "cached:1"] + [f"scroll:{n * 864}:{-(n % 2)}" for n in range(99_998)]
    gateway.upload(f"CLOSE thin ann {gateway.upload_events('thin ann', 1_000_000, events)} 86400000")
    assert publisher.ask("SESSION thin ann")[0] == "time total_ms=86400000 wait_ms=86400000"
    assert publisher.ask("COMPARE thin")[2].startswith("visible wait_ms=86400000 ")
    assert publisher.ask("SHRINK thin all 1")[1:] == ["baseline wait_ms=86400000"]


def check_most_downloads_and_wobbles(server):
    # Half of the downloads are repeats that take 10 ms. The rest hang, and are cut off or come late.
    gateway, publisher = server.sign_in("gateway"), server.sign_in("publisher")
    gateway.upload("EPISODE shaky 1000000:100000000")
    events = [f"download:1:{n * 10}:{n * 10 + 10}:100000000" for n in range(50_000)]
    events += [f"download:1:{n}:86400000:{100_000_000 - n % 2}" for n in range(50_000)]
    gateway.upload(f"CLOSE shaky ann {gateway.upload_events('shaky ann', 1000, events, per_batch=1000)} 86399999")
    assert publisher.ask("SESSION shaky ann")[1:3] == [
        "data viewed_bytes=100000000 wasted_bytes=9999899975000",
        "speed bytes_per_s=10000000000",
    ]

    # Every 800 ms, Bo wobbles back by 100 pixels and flicks on by 110.
    events = [f"scroll:{n * 800 - 100}:{n * 10 - 110}" for n in range(1, 50_001)]
    events += [f"scroll:{n * 800}:{n * 10}" for n in range(1, 50_000)] + ["download:1:0:0:100000000"]
    gateway.upload(f"CLOSE shaky bo {gateway.upload_events('shaky bo', 1000, events)} 40000000")
    assert publisher.ask("SESSION shaky bo")[3] == "pace pixels_per_s=138"
    assert publisher.ask("COMPARE shaky")[2].startswith("visible wait_ms=11 ")
    assert publisher.ask("SHRINK shaky all 50")[2].endswith(" saved_ms=5")


def check_most_dropped_downloads(server):
    # Nothing has time to arrive, and every scroll drops all 16 downloads. Each has 62 bytes by then.
    gateway, publisher = server.sign_in("gateway"), server.sign_in("publisher")
    gateway.upload("EPISODE restless" + " 1:100000000" * 1000)
    events = ["download:1:0:1000:99000:10"] + [f"scroll:{n * 20}:{n % 2 * 16}" for n in range(99_999)]
    gateway.upload(f"CLOSE restless ann {gateway.upload_events('restless ann', 16, events)} 1999980")
    assert publisher.ask("SESSION restless ann")[2] == "speed bytes_per_s=100000 latency_ms=10"
    for line in publisher.ask("COMPARE restless" + " visible+parallel:16+cancel" * 32)[2:]:
        assert line.split()[1:5:3] == ["wait_ms=1999980", f"wasted_bytes={99_999 * 16 * 62}"]
    assert publisher.ask("SHRINK restless visible+parallel:16+cancel 1")[1:] == ["baseline wait_ms=1999980"]


def check_most_first_bytes(server):
    # The waits for a first byte are 0 to 99,999 ms, in a scrambled order, and the bytes all come in one second.
    gateway, publisher = server.sign_in("gateway"), server.sign_in("publisher")
    gateway.upload("EPISODE laggy 1000:1000")
    events = [f"download:1:{n * 7919 % 100_000}:100999:1000:99999" for n in range(100_000)]
    gateway.upload(f"CLOSE laggy ann {gateway.upload_events('laggy ann', 1000, events, per_batch=1000)} 101000")
    assert publisher.ask("SESSION laggy ann")[2] == "speed bytes_per_s=100000000 latency_ms=49999"
    assert publisher.ask("COMPARE laggy all+parallel:16")[2].startswith("all+parallel:16 wait_ms=50000 ")


def check_longest_queue(server):
    # All are asked for at once. The first byte comes after 70 ms, and then they come in a scrambled order, 10 ms each.
    gateway, publisher = server.sign_in("gateway"), server.sign_in("publisher")
    gateway.upload("EPISODE queued 1000:1000")
    first_bytes = [70 + n * 7919 % 100_000 * 10 for n in range(100_000)]
    events = [f"download:1:0:{first + 10}:1000:{first}" for first in first_bytes]
    gateway.upload(f"CLOSE queued ann {gateway.upload_events('queued ann', 1000, events, per_batch=1000)} 1000070")
    assert publisher.ask("SESSION queued ann")[2] == "speed bytes_per_s=100000 latency_ms=70"
    assert publisher.ask("COMPARE queued all")[2].startswith("all wait_ms=80 ")


def check_fastest_pace(server):
    # Ann reads the tallest screen in a millisecond, and the tallest episode 99 times over.
    gateway, publisher = server.sign_in("gateway"), server.sign_in("publisher")
    gateway.upload("EPISODE tall" + " 1000000:100000000" * 1000)
    events = [f"download:{n + 1}:0:0:100000000" for n in range(1000)]
    events += [f"scroll:{n}:{n % 1000 * 1_000_000}" for n in range(99_000)]
    gateway.upload(f"CLOSE tall ann {gateway.upload_events('tall ann', 1_000_000, events)} 99000")
    assert publisher.ask("SESSION tall ann")[3] == "pace pixels_per_s=1000000000"
    for line in publisher.ask("COMPARE tall" + " pace:1000" * 32)[2:]:
        assert line.split()[1:5:3] == ["wait_ms=1", "wasted_bytes=0"]
    assert publisher.ask("SHRINK tall pace:1000 50")[1:] == ["baseline wait_ms=1"]


def check_longest_report(server):
    # The names have 128 bytes, and each scroll begins a new blank.
    gateway, publisher = server.sign_in("gateway"), server.sign_in("publisher")
    name = "탑" * 42 + "ab"
    gateway.upload(f"EPISODE {name} 1:1 1:1")
    batches = gateway.upload_events(f"{name} {name}", 1, [f"scroll:{n * 864}:{n % 2}" for n in range(100_000)])
    gateway.upload(f"CLOSE {name} {name} {batches} 86400000")
    blanks = [f"blank from_ms={n * 864} to_ms={(n + 1) * 864} panel={n % 2 + 1}" for n in range(100_000)]
    assert publisher.ask(f"SESSION {name} {name}")[4:] == blanks


def upload_many_sessions(server):
    def upload_some(first):
        gateway = server.sign_in("gateway")
        gateway.upload("EPISODE short 1000:500 1000:500")
        for number in range(first, first + 50):
            gateway.upload_events(f"short {number:04}", 1000, ["download:1:0:250:500"])
            gateway.upload(f"CLOSE short {number:04} 1 2000")

    with ThreadPoolExecutor(21) as pool:
        list(pool.map(upload_some, range(0, 1050, 50)))


def check_many_sessions_after_kill(server):
    largest = upload_largest_closed(server.sign_in("gateway"), 9)
    upload_many_sessions(server)
    server.kill()
    server.start()

    publisher = server.sign_in("publisher")
    assert publisher.ask("SESSIONS long") == largest
    assert publisher.ask("SESSIONS short") == [f"{n:04} closed" for n in range(1000)]
    assert publisher.ask("SESSIONS short 0999") == [f"{n:04} closed" for n in range(1000, 1050)]
    coverage, _, _, eager = publisher.ask("COMPARE short visible all")
    assert coverage.startswith("sessions replayed=1050 open=0 ")
    assert eager.endswith(" saved_ms=0 extra_wasted_bytes=525000")


def check_full_server(server):
    max_files = 256
    server.sign_in("gateway").upload("EPISODE short 1:1")
    server.kill()
    server.start(max_files=max_files)

    # A newcomer is turned away, and those who have signed in are still served.
    gateway, others, reply = server.sign_in("gateway"), [], b"OK\n"
    while reply == b"OK\n" and len(others) < max_files:
        others.append(server.connect())
        others[-1].sendall(f"AUTH gateway {TOKENS['gateway']}\n".encode())
        reply = others[-1].makefile("rb").readline()
    assert reply == b"ERR busy\n"
    gateway.upload("OPEN short late 1000")


def check_shutdown_during_report(server):
    # With these sessions, SHRINK takes far longer than a shutdown waits.
    gateway, publisher = server.sign_in("gateway"), server.sign_in("publisher")
    sessions = upload_largest_closed(gateway, 6)

    # The answer that's ready comes at once, and the unfinished report gets no reply at all.
    began = time.monotonic()
    assert publisher.ask("SESSIONS long\nSHRINK long seconds:1000 50") == sessions
    assert time.monotonic() - began < 5, "an answer was held back by the next query"
    server.process.terminate()
    assert server.process.wait(20) == 0
    with suppress(ConnectionResetError):
        assert publisher.stream.read() == ""

    server.start()
    assert server.sign_in("publisher").ask("SESSIONS long") == sessions
    server.sign_in("gateway").upload("OPEN long late 1")


def check_old_data(server):
    # The last build without first bytes saved README.md's Ann, and the first batch of an open session, Bo's.
    zipfile.ZipFile(Path(__file__).parent / "old-data/before-first-bytes.zip").extractall("old")
    server.kill()
    server.start(data="old")

    gateway, publisher = server.sign_in("gateway"), server.sign_in("publisher")
    assert publisher.ask("SESSION old ann")[:3] == [
        "time total_ms=9000 wait_ms=5000",
        "data viewed_bytes=500000 wasted_bytes=0",
        "speed bytes_per_s=100000",
    ]
    gateway.upload("EVENTS old bo 1 download:1:100:200:5")
    gateway.upload("EVENTS old bo 1 download:1:100:200:5:100")
    assert gateway.send("EVENTS old bo 1 download:1:100:200:5:101") == "ERR conflict"
    gateway.upload("EVENTS old bo 2 download:1:200:300:5:250")


def check_tokens_cannot_overlap(server):
    server.kill()
    same_tokens = SETTINGS | {"PUBLISHER_TOKENS": SETTINGS["GATEWAY_TOKENS"]}
    assert subprocess.run(server.command, env=os.environ | same_tokens, timeout=20).returncode == 2


for check in [
    check_largest_session,
    check_most_panels_on_screen,
    check_most_downloads_and_wobbles,
    check_most_dropped_downloads,
    check_most_first_bytes,
    check_longest_queue,
    check_fastest_pace,
    check_longest_report,
    check_many_sessions_after_kill,
    check_full_server,
    check_shutdown_during_report,
    check_old_data,
    check_tokens_cannot_overlap,
]:
    with Server(os.environ["PROGRAM"], int(os.environ["PORT"])) as empty_server:
        check(empty_server)
