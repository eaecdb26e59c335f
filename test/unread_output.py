#!/usr/bin/env python3
"""Leaves the built server's output unread while warnings fall due, and then reads it again."""
import contextlib
import hashlib
import itertools
import os
import re
import select
import signal
import socket
import subprocess
import sys
import tempfile
import time
from concurrent.futures import ThreadPoolExecutor
from datetime import datetime, timezone

sys.dont_write_bytecode = True
sys.path.insert(0, os.path.join(os.path.dirname(__file__), "..", "demo"))
import repeater

KEY = "a secret for this test"
FILE = bytes(5 * 1024)


class Morning:
    """Serves five blocks to 1,024 carriers. By default, those `soon` are at risk after 4 s."""

    def __init__(self, ends, soon, seconds_left=604):
        self.reader, writer = ends
        self.output = b""
        self.started = time.time()
        folder = tempfile.mkdtemp(dir=".")
        with open(f"{folder}/addresses", "wb") as file:
            file.write(FILE)
        with open(f"{folder}/roster.csv", "w") as file:
            print("handheld,name,leaves", file=file)
            for n in range(1024):
                leaves = self.started + (seconds_left if n in soon else 7200)
                when = datetime.fromtimestamp(leaves, timezone.utc).isoformat()
                print(f"{n},{name_of(n)},{when}", file=file)

        options = "--listen 127.0.0.1:0 --roster roster.csv --file addresses".split()
        self.process = subprocess.Popen(
            [os.environ["PROGRAM"], *options],
            cwd=folder,
            env={"REPEATER_KEY": KEY},
            stdout=writer,
            stderr=subprocess.DEVNULL,
        )
        os.close(writer)

    def __enter__(self):
        first_line = b""
        while not first_line.endswith(b"\n"):
            byte = os.read(self.reader, 1)
            assert byte, "the server didn't start"
            first_line += byte
        self.server = repeater.Server(first_line.split()[-1].decode(), KEY.encode())
        return self

    def __exit__(self, *_):
        self.process.kill()
        self.process.wait()

    def wait_until(self, seconds):
        time.sleep(max(self.started + seconds - time.time(), 0))

    def read_for(self, seconds):
        end = time.time() + seconds
        while (left := end - time.time()) > 0:
            if select.select([self.reader], [], [], left)[0]:
                self.output += os.read(self.reader, 65536)

    def read_to_end(self):
        # Once the other end of a terminal is closed, reading it fails.
        with contextlib.suppress(OSError):
            while select.select([self.reader], [], [], 30)[0]:
                if not (chunk := os.read(self.reader, 65536)):
                    return
                self.output += chunk

    def report(self, n, held):
        tag = hashlib.sha256(FILE).digest()[:8]
        self.server.ask(b"R" + n.to_bytes(2, "big") + tag + bytes([held]))

    def keep_asking_until(self, seconds):
        """Returns how long the repeater was held up in all."""
        held_up = 0
        while (asked := time.time()) < self.started + seconds:
            self.server.ask(b"S")
            if time.time() - asked > 0.5:
                held_up += time.time() - asked
            time.sleep(0.002)
        return held_up

    def warnings(self):
        return [line for line in self.output.decode().splitlines() if "at risk" in line]


def terminal():
    return os.openpty()


def connection():
    with socket.create_server(("127.0.0.1", 0)) as listener:
        listener.setsockopt(socket.SOL_SOCKET, socket.SO_RCVBUF, 4096)
        writer = socket.create_connection(listener.getsockname())
        writer.setsockopt(socket.SOL_SOCKET, socket.SO_SNDBUF, 4096)
        return listener.accept()[0].detach(), writer.detach()


def name_of(n):
    return "Ann" if n == 1 else f"Carrier-{n}"


def line_for(n):
    return f"handheld {n} ({name_of(n)}) has confirmed 0 of 5 blocks"


def warning_for(n, standing="unheard", minutes=10):
    return f"at risk: {line_for(n)}, {minutes} min left, {standing}"


def a_warning_comes_after_a_list_has_filled_the_pipe():
    with Morning(os.pipe(), soon=[1]) as morning:
        morning.process.send_signal(signal.SIGHUP)
        morning.wait_until(10)
        assert morning.server.ask(b"S").startswith(b"s")
        morning.wait_until(12)
        for _ in range(2):
            morning.read_for(2)
            assert morning.warnings() == [warning_for(1)], morning.warnings()


def everyone_at_risk_is_warned_of_once(make_output, hangup_at, is_busy):
    """A terminal or a connection can fill up partway through a line, which a pipe can't."""
    with Morning(make_output(), soon=range(1024)) as morning, ThreadPoolExecutor() as pool:
        morning.wait_until(hangup_at)
        morning.process.send_signal(signal.SIGHUP)
        morning.wait_until(12)

        # The last in line keeps being loaded and wiped, and ends up at risk.
        for held in [0b11111, 0] * 50:
            morning.report(1023, held)
        expected = [warning_for(n) for n in range(1023)] + [warning_for(1023, "answering")]

        asking = pool.submit(morning.keep_asking_until, 16 if is_busy else 0)
        for _ in range(2):
            morning.read_for(2)
            assert morning.warnings() == expected
        asking.result()

        lines = morning.output.decode().splitlines()
        assert all(re.fullmatch(WHOLE_LINE, line) for line in lines)


def unread_output_holds_nothing_up_for_longer(make_output):
    with Morning(make_output(), soon=range(1024)) as morning:
        assert morning.keep_asking_until(14) < 6
        morning.process.terminate()
        assert morning.process.wait(timeout=8) == 101


def a_stop_finishes_the_warnings_that_filled_a_terminal():
    with Morning(terminal(), soon=range(1024), seconds_left=300) as morning:
        morning.wait_until(3)
        morning.process.terminate()
        time.sleep(0.5)
        morning.read_to_end()
        assert morning.output.decode().splitlines() == [
            *[warning_for(n, minutes=5) for n in range(1024)],
            *[line_for(n) for n in range(1024)],
            "0 of 1024 loaded, repairs sent: 0, transmissions saved: 0",
        ]


TOTALS = r"\d+ of 1024 loaded, repairs sent: 0, transmissions saved: 0"
WHO = r"handheld \d+ \(\S+\) (is loaded|has confirmed 0 of 5 blocks)"
WHOLE_LINE = rf"{TOTALS}|{WHO}; {TOTALS}|(at risk: )?{WHO}, \d+ min left, (unheard|answering)"

outputs = [os.pipe, terminal, connection]
checks = [(a_warning_comes_after_a_list_has_filled_the_pipe,)]
checks += [(a_stop_finishes_the_warnings_that_filled_a_terminal,)]
checks += itertools.product([everyone_at_risk_is_warned_of_once], outputs, [0, 6], [False, True])
checks += itertools.product([unread_output_holds_nothing_up_for_longer], outputs)
with ThreadPoolExecutor(len(checks)) as pool:
    runs = [pool.submit(*check) for check in checks]
for check, run in zip(checks, runs):
    print("failed" if run.exception() else "passed", *[getattr(x, "__name__", x) for x in check])
for run in runs:
    run.result()
