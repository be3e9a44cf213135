#!/usr/bin/env python3
"""Starts the built server with less memory than it had when it saved its summaries."""
import itertools
import os
import signal
import sys

sys.dont_write_bytecode = True
HERE = os.path.dirname(os.path.realpath(__file__))
sys.path[:0] = [os.path.join(HERE, "helpers"), os.path.join(HERE, "..", "client")]
from bloom_client import Node, query
from built_server import ADDRESS, KEY, FailedStart, refusal, retry_no_refusals, server

retry_no_refusals()

OPTIONS = ("--lease", "1h")
FLEET = [Node(ADDRESS, KEY, f"node-{number:04}", size=16384) for number in range(3000)]


def start_with(megabytes):
    """Checks that the server either answers, or exits and says why. Returns how it went."""
    memory = {"STET_MEMORY": f"{megabytes}M"}
    try:
        with open("log", "w") as log, server(*OPTIONS, environment=memory, log=log):
            assert query(ADDRESS, "mail", 65507) == [node.name for node in FLEET]
            FLEET[0].send_summary(["mail"])
            FLEET[-1].send_delta()
            newcomer = Node(ADDRESS, KEY, f"new-{megabytes}")
            return "full" if refusal(lambda: newcomer.send_summary([])) else "has room"
    except FailedStart as failed:
        with open("log") as log:
            assert failed.status == 1 and "memory limit is too low" in log.read()
        return "exits"


with server(*OPTIONS, stop=signal.SIGKILL):
    for node in FLEET:
        node.send_summary(["mail"])

# The first start finds the log of a killed server, and the later ones find a snapshot.
assert start_with(16) == "exits"
assert start_with(256) == "has room"

# As the limit falls, the server stops taking nodes before it stops starting. So one that has filled
# its memory can start again.
outcomes = [start_with(megabytes) for megabytes in (*range(76, 48, -2), 32, 16)]
assert [outcome for outcome, _ in itertools.groupby(outcomes)] == ["has room", "full", "exits"], outcomes
