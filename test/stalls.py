#!/usr/bin/env python3
"""Pauses the built server, and has strace hold up one of its writes, while a node keeps sending."""
import contextlib
import os
import signal
import sys
import threading
import time

sys.dont_write_bytecode = True
HERE = os.path.dirname(os.path.realpath(__file__))
sys.path[:0] = [os.path.join(HERE, "helpers"), os.path.join(HERE, "..", "client")]
from bloom_client import Node, query
from built_server import ADDRESS, KEY, delayed, server


@contextlib.contextmanager
def paused(process):
    process.send_signal(signal.SIGSTOP)
    resumer = threading.Timer(3.5, process.send_signal, [signal.SIGCONT])
    resumer.start()
    yield
    resumer.join()


def send_heartbeats(node, seconds):
    end = time.monotonic() + seconds
    while time.monotonic() < end:
        time.sleep(0.5)
        node.send_delta()


def check_freeze(name, freeze):
    with server("--data", name, "--lease", "2s") as process:
        a, b = Node(ADDRESS, KEY, "a"), Node(ADDRESS, KEY, "b")
        for node in a, b:
            node.send_summary(["mail"])
        with freeze(process):
            began = time.monotonic()
            a.send_delta()
            assert time.monotonic() - began > 3, "the server wasn't held up"
            assert query(ADDRESS, "mail") == ["a", "b"], name
        send_heartbeats(a, 3.5)
        assert query(ADDRESS, "mail") == ["a"], name


check_freeze("pause", paused)
check_freeze("hung-write", lambda process: delayed(process, "pwrite64", "3500ms", when="1"))
