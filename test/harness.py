"""Starts the built server and talks to it, for test/load.py and slow/drops.py."""
import os
import socket
import subprocess
import tempfile
import time

TOKENS = {"gateway": "gateway-0123456789abcdef", "publisher": "publisher-0123456789abcdef"}
SETTINGS = {f"{role.upper()}_TOKENS": f"test:{token}" for role, token in TOKENS.items()}


class Server:
    """Runs on an empty data folder for the length of a `with` block. A reply may take `timeout` seconds."""

    def __init__(self, program, port, timeout=120):
        self.command = [program, "--listen", f"127.0.0.1:{port}"]
        self.port, self.timeout = port, timeout

    def __enter__(self):
        self.folder = tempfile.TemporaryDirectory()
        self.start()
        return self

    def __exit__(self, *_):
        self.kill()
        self.folder.cleanup()

    def start(self, max_files=None, data=None):
        limit = ["sh", "-c", f'ulimit -n {max_files} && exec "$@"', "sh"] if max_files else []
        command = limit + self.command + ["--data", data or self.folder.name]
        self.process = subprocess.Popen(command, env=os.environ | SETTINGS, stdout=subprocess.PIPE)
        assert self.process.stdout.readline().startswith(b"listening on")

    def kill(self):
        self.process.kill()
        self.process.wait()

    def connect(self):
        return socket.create_connection(("127.0.0.1", self.port), timeout=self.timeout)

    def sign_in(self, role):
        client = Client(self.connect())
        client.upload(f"AUTH {role} {TOKENS[role]}")
        return client


class Client:
    def __init__(self, connection):
        self.stream = connection.makefile("rw", encoding="utf-8")

    def send(self, line):
        print(line, file=self.stream, flush=True)
        return self.stream.readline().strip()

    def upload(self, line):
        reply = self.send(line)
        assert reply == "OK", (line[:60], reply)

    def upload_events(self, session, screen, events, per_batch=2000):
        """Opens a session and sends its events. Returns the number of batches."""
        self.upload(f"OPEN {session} {screen}")
        batches = [events[at:at + per_batch] for at in range(0, len(events), per_batch)]
        for number, batch in enumerate(batches, 1):
            self.upload(f"EVENTS {session} {number} {' '.join(batch)}")
        return len(batches)

    def ask(self, query):
        began = time.monotonic()
        status, count = self.send(query).split()
        assert status == "OK", (query, count)
        lines = [self.stream.readline().strip() for _ in range(int(count))]
        print(f"{time.monotonic() - began:5.2f} s  {query[:60]!a}")
        return lines
