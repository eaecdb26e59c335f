#!/usr/bin/env python3
"""Leaves the built server's output unread while warnings fall due, and then reads it again."""
import os
import select
import signal
import subprocess
import sys
import tempfile
import time
from datetime import datetime, timezone

sys.dont_write_bytecode = True
sys.path.insert(0, os.path.join(os.path.dirname(__file__), "..", "demo"))
import repeater

KEY = "a secret for this test"


class Morning:
    """Serves five blocks to 1,024 carriers. Those in `soon` become at risk after 4 seconds."""

    def __init__(self, ends, soon):
        self.reader, writer = ends
        self.output = b""
        self.started = time.time()
        folder = tempfile.mkdtemp(dir=".")
        with open(f"{folder}/addresses", "wb") as file:
            file.write(bytes(5 * 1024))
        with open(f"{folder}/roster.csv", "w") as file:
            print("handheld,name,leaves", file=file)
            for n in range(1024):
                leaves = self.started + (604 if n in soon else 7200)
                when = datetime.fromtimestamp(leaves, timezone.utc).isoformat()
                print(f"{n},{name_of(n)},{when}", file=file)

        options = "--listen 127.0.0.1:0 --roster roster.csv --file addresses".split()
        self.process = subprocess.Popen(
            [os.environ["PROGRAM"], *options],
            cwd=folder,
            env={"REPEATER_KEY": KEY},
            stdout=writer,
            stderr=subprocess.DEVNULL,
        )
        os.close(writer)

    def __enter__(self):
        first_line = b""
        while not first_line.endswith(b"\n"):
            byte = os.read(self.reader, 1)
            assert byte, "the server didn't start"
            first_line += byte
        self.server = repeater.Server(first_line.split()[-1].decode(), KEY.encode())
        return self

    def __exit__(self, *_):
        self.process.kill()
        self.process.wait()

    def wait_until(self, seconds):
        time.sleep(max(self.started + seconds - time.time(), 0))

    def read_for(self, seconds):
        end = time.time() + seconds
        while (left := end - time.time()) > 0:
            if select.select([self.reader], [], [], left)[0]:
                self.output += os.read(self.reader, 65536)

    def warnings(self):
        return [line for line in self.output.decode().splitlines() if "at risk" in line]


def name_of(n):
    return "Ann" if n == 1 else f"Carrier-{n}"


def warning_for(n):
    who = f"handheld {n} ({name_of(n)})"
    return f"at risk: {who} has confirmed 0 of 5 blocks, 10 min left, unheard"


def a_warning_comes_after_a_list_has_filled_the_pipe():
    with Morning(os.pipe(), soon=[1]) as morning:
        morning.process.send_signal(signal.SIGHUP)
        morning.wait_until(10)
        assert morning.server.ask(b"S").startswith(b"s")
        morning.wait_until(12)
        for _ in range(2):
            morning.read_for(2)
            assert morning.warnings() == [warning_for(1)], morning.warnings()


a_warning_comes_after_a_list_has_filled_the_pipe()
