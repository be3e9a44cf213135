#!/usr/bin/env python3
"""Pauses the built server, and has strace hold up its disk, while nodes keep sending."""
import contextlib
import os
import signal
import socket
import struct
import subprocess
import sys
import threading
import time

sys.dont_write_bytecode = True
HERE = os.path.dirname(os.path.realpath(__file__))
sys.path[:0] = [os.path.join(HERE, "helpers"), os.path.join(HERE, "..", "client")]
from bloom_client import REASONS, Node, query, siphash, text_field
from built_server import ADDRESS, KEY, server


@contextlib.contextmanager
def delayed(process, call, delay, when="1+"):
    """Holds up some of the server's system calls. The script is skipped if it can't."""
    command = ["strace", "-f", "-o", os.devnull, "-p", str(process.pid), "-e", f"trace={call}",
               "-e", f"inject={call}:delay_enter={delay}:when={when}"]
    try:
        tracer = subprocess.Popen(command, stderr=subprocess.PIPE)
    except FileNotFoundError:
        skip("this system has no strace")
    try:
        if b"attached" not in tracer.stderr.readline():
            skip("strace can't attach to another process here")
        yield
    finally:
        tracer.terminate()
        tracer.wait(60)


def skip(reason):
    with open(os.environ["SKIP_FILE"], "w") as file:
        file.write(reason)
    sys.exit()


@contextlib.contextmanager
def paused(process):
    process.send_signal(signal.SIGSTOP)
    resumer = threading.Timer(3.5, process.send_signal, [signal.SIGCONT])
    resumer.start()
    yield
    resumer.join()


def send_heartbeats(node, seconds):
    end = time.monotonic() + seconds
    while time.monotonic() < end:
        time.sleep(0.5)
        node.send_delta()


def check_freeze(name, freeze):
    with server("--data", name, "--lease", "2s") as process:
        a, b = Node(ADDRESS, KEY, "a"), Node(ADDRESS, KEY, "b")
        for node in a, b:
            node.send_summary(["mail"])
        with freeze(process):
            began = time.monotonic()
            a.send_delta()
            assert time.monotonic() - began > 3, "the server wasn't held up"
            assert query(ADDRESS, "mail") == ["a", "b"], name
        send_heartbeats(a, 3.5)
        assert query(ADDRESS, "mail") == ["a"], name


class Fleet:
    """Nodes that each send an empty delta every second, or repeat one that wasn't accepted."""

    def __init__(self, size):
        self.names = [f"{number:04}" for number in range(size)]
        self.versions = dict.fromkeys(self.names, 1)
        self.unanswered, self.refusals = {}, set()
        self.socket = socket.socket(socket.AF_INET, socket.SOCK_DGRAM)
        self.socket.connect(ADDRESS)

    def send(self, name):
        version = self.versions[name]
        kind, change = b"D", struct.pack(">QHH", version - 1, 0, 0)
        if version == 1:
            kind, change = b"S", struct.pack(">BHB", 1, 1, 0x10)  # which matches any service
        body = text_field(name) + struct.pack(">Q", version) + change
        signature = struct.pack(">Q", siphash(KEY, kind + body))
        self.unanswered[signature] = name
        self.socket.send(b"CB1" + kind + signature + body)

    def read_replies(self):
        with contextlib.suppress(BlockingIOError):
            while reply := self.socket.recv(100, socket.MSG_DONTWAIT):
                if reply[3:4] == b"R":
                    self.refusals.add(REASONS[reply[12]])
                elif name := self.unanswered.pop(reply[4:12], None):
                    self.versions[name] += 1

    def run_for(self, seconds):
        began = time.monotonic()
        for turn, name in enumerate(self.names * seconds):
            if (early := began + turn / len(self.names) - time.monotonic()) > 0.005:
                time.sleep(early)
            self.read_replies()
            self.send(name)


def check_slow_disk():
    """The disk keeps up with a third of what's sent, or less."""
    with server("--data", "slow", "--lease", "3s", "--budget", "1", log=subprocess.DEVNULL) as process:
        fleet = Fleet(3000)
        fleet.run_for(2)
        for call, delay in ("fdatasync", "500ms"), ("fdatasync", "900ms"), ("pwrite64", "5ms"):
            with delayed(process, call, delay):
                fleet.run_for(8)
            fleet.run_for(3)
            assert "unknown_node" not in fleet.refusals, (call, delay)
            assert query(ADDRESS, "mail", 4200) == fleet.names, (call, delay)


check_freeze("pause", paused)
check_freeze("hung-write", lambda process: delayed(process, "pwrite64", "3500ms", when="1"))
check_slow_disk()
