#!/usr/bin/env python3
"""Starts the built server with less memory than it had when it saved its summaries."""
import os
import signal
import sys

sys.dont_write_bytecode = True
HERE = os.path.dirname(os.path.realpath(__file__))
sys.path[:0] = [os.path.join(HERE, "helpers"), os.path.join(HERE, "..", "client")]
from bloom_client import Node, query
from built_server import ADDRESS, KEY, FailedStart, server

OPTIONS = ("--lease", "1h")
FLEET = [Node(ADDRESS, KEY, f"node-{number:04}", size=16384) for number in range(3000)]


def starts_with(megabytes):
    """Checks that the server either answers, or exits and says why."""
    try:
        with open("log", "w") as log, server(*OPTIONS, environment={"STET_MEMORY": f"{megabytes}M"}, log=log):
            assert query(ADDRESS, "mail", 65507) == [node.name for node in FLEET]
            FLEET[0].send_summary(["mail"])
            FLEET[-1].send_delta()
        return True
    except FailedStart as failed:
        with open("log") as log:
            assert failed.status == 1 and "memory limit is too low" in log.read()
        return False


with server(*OPTIONS, stop=signal.SIGKILL):
    for node in FLEET:
        node.send_summary(["mail"])

# The first start replays the log, and the last loads a snapshot.
assert not starts_with(16)
assert starts_with(256)
assert not starts_with(16)
