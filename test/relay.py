"""What the scripts share: starting the built relay, and talking to it."""
import contextlib
import datetime
import os
import socket
import subprocess

PORT = int(os.environ["PORT"])
TOKENS = {"rep": "rep-0123456789abcdef", "gateway": "gateway-0123456789abcdef"}

# The relay is given a zone where it's about noon, so that the date can't change during the run.
UTC_NOW = datetime.datetime.now(datetime.timezone.utc)
ZONE = f"NOON{UTC_NOW.hour - 12:+}"
TODAY = UTC_NOW.date()


@contextlib.contextmanager
def running_relay(stderr=None):
    """Yields the relay's process once it's listening, and kills it afterward."""
    tokens = ",".join(f"{role}:{token}" for role, token in TOKENS.items())
    server = subprocess.Popen(
        [os.environ["PROGRAM"], "--listen", f"127.0.0.1:{PORT}"],
        env={**os.environ, "TOKENS": tokens, "TZ": ZONE},
        stdout=subprocess.PIPE,
        stderr=stderr,
    )
    try:
        assert server.stdout.readline().startswith(b"listening")
        yield server
    finally:
        server.kill()
        server.wait()


class Client:
    def __init__(self, role):
        self.socket = socket.create_connection(("127.0.0.1", PORT), timeout=120)
        self.lines = self.socket.makefile(encoding="utf-8")
        self.expect(f"LOGIN {TOKENS[role]}", f"OK {role}")

    def read(self):
        return self.lines.readline().rstrip("\n")

    def ask(self, line):
        self.socket.sendall(line.encode() + b"\n")
        return self.read()

    def expect(self, line, expected="OK"):
        reply = self.ask(line)
        assert reply == expected, (line[:60], reply)

    def listing(self, line):
        return [self.read() for _ in range(int(self.ask(line)[len("OK "):]))]
