#!/usr/bin/env python3
"""Plays a depot's repeater, its lossy radio and every handheld on a roster, as PROTOCOL.md says.

It reads the key from REPEATER_KEY, and ends once every handheld has the whole file.
"""
import argparse
import collections
import csv
import hashlib
import hmac
import os
import random
import socket
import struct
import sys

BLOCK_SIZE = 1024
MAX_DATAGRAM_SIZE = 1400
MAX_LISTED = 249


class Server:
    def __init__(self, address, key):
        host, port = address.rsplit(":", 1)
        self.socket = socket.socket(socket.AF_INET, socket.SOCK_DGRAM)
        self.socket.connect((host, int(port)))
        self.socket.settimeout(1)
        self.key = key
        self.ticket = os.urandom(8)
        self.requests = collections.Counter()  # by their first letter

    def sign(self, message):
        return message + hmac.digest(self.key, message, "sha256")

    def ask(self, request):
        self.requests[request[:1]] += 1
        for _ in range(20):
            try:
                self.socket.send(self.sign(b"Q" + self.ticket + request))
                self.ticket, reply = self.receive()
            except socket.timeout:
                continue
            except ConnectionRefusedError:
                break
            if reply[:1] == b"e":
                sys.exit(f"the server refused a request, with code {reply[1]}")
            if reply != b"t":
                return reply
        sys.exit("the server doesn't answer: check its address and REPEATER_KEY")

    def receive(self):
        while True:
            datagram = self.socket.recv(MAX_DATAGRAM_SIZE)
            message = datagram[:-32]
            is_genuine = hmac.compare_digest(datagram, self.sign(message))
            if is_genuine and message.startswith(b"A" + self.ticket):
                return message[9:17], message[17:]


class Handheld:
    """Keeps each block as one large integer, so that ^ combines two of them."""

    # The last blocks to pass the check. Comparing is far quicker than hashing a thousand copies.
    checked_blocks = None

    def __init__(self, number, blocks, sends_lists):
        self.number = number
        self.sends_lists = sends_lists
        self.blocks = blocks
        self.missing = {n for n, block in enumerate(blocks) if block is None}

    def hear_repair(self, numbers, payload):
        unknown = numbers & self.missing
        if len(unknown) == 1:
            for n in numbers - unknown:
                payload ^= self.blocks[n]
            self.missing -= unknown
            self.blocks[unknown.pop()] = payload

    def report(self, digest, size):
        if not self.missing and self.blocks != Handheld.checked_blocks:
            file = b"".join(block.to_bytes(BLOCK_SIZE, "big") for block in self.blocks)[:size]
            if hashlib.sha256(file).digest() != digest:
                sys.exit(f"handheld {self.number} put together the wrong file")
            Handheld.checked_blocks = self.blocks

        header = struct.pack(">H", self.number) + digest[:8]
        if self.sends_lists and len(self.missing) <= MAX_LISTED:
            return b"L" + header + struct.pack(f">{len(self.missing)}H", *sorted(self.missing))
        held = (1 << len(self.blocks)) - 1 - sum(1 << n for n in self.missing)
        return b"R" + header + held.to_bytes((held.bit_length() + 7) // 8, "little")


def run(server, handhelds, gets_through):
    while True:
        packet = server.ask(b"N")
        if packet[:1] == b"x":
            count = packet[9]
            numbers = set(struct.unpack_from(f">{count}H", packet, 10))
            payload = int.from_bytes(packet[10 + 2 * count:][:BLOCK_SIZE], "big")
            for handheld in handhelds:
                if gets_through():
                    handheld.hear_repair(numbers, payload)
            continue

        digest, size = struct.unpack_from(">32sI", packet, 1)
        asked = int.from_bytes(packet[37:], "little")
        if not asked and not any(handheld.missing for handheld in handhelds):
            return
        for handheld in handhelds:
            should_report = asked >> handheld.number & 1 if asked else handheld.missing
            # The poll has to reach the handheld, and its report has to come back.
            if should_report and gets_through() and gets_through():
                server.ask(handheld.report(digest, size))


def main():
    parser = argparse.ArgumentParser(description=__doc__)
    parser.add_argument("server", help="HOST:PORT")
    parser.add_argument("roster")
    parser.add_argument("--loss", type=float, default=0.1, help="the share of packets that's lost")
    parser.add_argument("--heard", help="start each handheld with this file, less that share")
    parser.add_argument("--lists", action="store_true", help="send lists where they fit")
    options = parser.parse_args()

    rng = random.Random(1)
    gets_through = lambda: rng.random() >= options.loss
    server = Server(options.server, os.environb[b"REPEATER_KEY"])

    packet = server.ask(b"N")
    while packet[:1] != b"p":
        packet = server.ask(b"N")
    starts = range(0, int.from_bytes(packet[33:37], "big"), BLOCK_SIZE)

    blocks = [None for _ in starts]
    if options.heard:
        with open(options.heard, "rb") as file:
            blocks = [
                int.from_bytes(file.read(BLOCK_SIZE).ljust(BLOCK_SIZE, b"\0"), "big") for _ in starts
            ]
    with open(options.roster, newline="", encoding="utf-8-sig") as file:
        handhelds = [
            Handheld(
                int(row["handheld"]),
                [block if gets_through() else None for block in blocks],
                options.lists,
            )
            for row in csv.DictReader(file)
        ]

    # These handhelds are new, whatever the server heard from an earlier run.
    for handheld in handhelds:
        server.ask(handheld.report(packet[1:33], starts.stop))

    run(server, handhelds, gets_through)
    repairs, saved = struct.unpack_from(">QQ", server.ask(b"S"), 1)
    print(f"{len(handhelds)} handhelds have the file: {repairs} repairs, {saved} transmissions saved")
    if options.lists:
        print(f"they sent {server.requests[b'R']} reports and {server.requests[b'L']} lists")


if __name__ == "__main__":
    main()
