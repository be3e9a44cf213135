#!/usr/bin/env python3
"""Has strace slow down the built server's disk, while a fleet keeps sending."""
import contextlib
import os
import socket
import subprocess
import sys
import time

sys.dont_write_bytecode = True
HERE = os.path.dirname(os.path.realpath(__file__))
sys.path[:0] = [os.path.join(HERE, "helpers"), os.path.join(HERE, "..", "client")]
import datagrams
from bloom_client import REASONS, query
from built_server import ADDRESS, KEY, delayed, server


class Fleet:
    """Nodes that each send an empty delta every second, or repeat one that wasn't accepted."""

    def __init__(self, size):
        self.names = [f"{number:04}" for number in range(size)]
        self.versions = dict.fromkeys(self.names, 1)
        self.unanswered, self.refusals = {}, set()
        self.socket = socket.socket(socket.AF_INET, socket.SOCK_DGRAM)
        self.socket.connect(ADDRESS)

    def send(self, name):
        version = self.versions[name]
        if version == 1:
            update = datagrams.summary(name, version, [1])  # which matches any service
        else:
            update = datagrams.delta(name, version, base=version - 1)
        _, update_id, _ = datagrams.split(update)
        self.unanswered[update_id] = name
        self.socket.send(update)

    def read_replies(self):
        with contextlib.suppress(BlockingIOError):
            while reply := self.socket.recv(100, socket.MSG_DONTWAIT):
                kind, update_id, body = datagrams.split(reply)
                if kind == b"R":
                    self.refusals.add(REASONS[body[0]])
                elif name := self.unanswered.pop(update_id, None):
                    self.versions[name] += 1

    def run_for(self, seconds):
        began = time.monotonic()
        for turn, name in enumerate(self.names * seconds):
            if (early := began + turn / len(self.names) - time.monotonic()) > 0.005:
                time.sleep(early)
            self.read_replies()
            self.send(name)


def check_slow_disk(name, spells, memory="1G"):
    """In each spell, the disk keeps up with well under what's sent."""
    options = ("--data", name, "--lease", "3s", "--budget", "1")
    with server(*options, environment={"STET_MEMORY": memory}, log=subprocess.DEVNULL) as process:
        fleet = Fleet(3000)
        fleet.run_for(2)
        for call, delay, seconds in spells:
            with delayed(process, call, delay):
                fleet.run_for(seconds)
            fleet.run_for(3)
            assert "unknown_node" not in fleet.refusals, (call, delay)
            assert query(ADDRESS, "mail", 4200) == fleet.names, (call, delay)


check_slow_disk("syncs", [("fdatasync", "500ms", 8), ("fdatasync", "900ms", 8)])
check_slow_disk("writes", [("pwrite64", "5ms", 8)])

# Under this limit, only some fifty requests can wait for each sync.
check_slow_disk("small", [("fdatasync", "30ms", 8)], memory="16M")
