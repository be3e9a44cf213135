#!/usr/bin/env python3
"""Stops the built server's writes for longer than a lease, by a limit on the size of its files."""
import itertools
import os
import resource
import subprocess
import sys
import time

sys.dont_write_bytecode = True
HERE = os.path.dirname(os.path.realpath(__file__))
sys.path[:0] = [os.path.join(HERE, "helpers"), os.path.join(HERE, "..", "client")]
from bloom_client import Node, query
from built_server import ADDRESS, KEY, refusal, retry_no_refusals, server, skip

retry_no_refusals()

if not hasattr(resource, "prlimit"):
    skip("this system can't change another process's limits")

RECOVERY_SECONDS = 2


def tries_to_add(node, service):
    deadline = time.monotonic() + RECOVERY_SECONDS
    for tries in itertools.count(1):
        reason = refusal(lambda: node.send_delta(added=[service]))
        assert reason in (None, "unavailable"), reason
        assert time.monotonic() < deadline, f"it didn't recover within {RECOVERY_SECONDS} s"
        if reason is None:
            return tries
        time.sleep(0.05)


with server("--lease", "2s", log=subprocess.DEVNULL) as process:
    ann, bo = Node(ADDRESS, KEY, "ann"), Node(ADDRESS, KEY, "bo")
    for node in ann, bo:
        node.send_summary(["mail"])

    usual = resource.prlimit(process.pid, resource.RLIMIT_FSIZE)
    resource.prlimit(process.pid, resource.RLIMIT_FSIZE, (0, usual[1]))
    assert refusal(ann.send_delta) == "unavailable"
    time.sleep(3)
    assert query(ADDRESS, "mail") == ["ann", "bo"]

    # The very next try is usually accepted, though a write has only just failed. But the engine
    # refuses writes for ten times as long as it took to undo that one, and on a busy machine that
    # can be longer than the server waits. So each round has a bound, and one has to need no retry.
    tries = []
    for service in map(str, range(20)):
        resource.prlimit(process.pid, resource.RLIMIT_FSIZE, (0, usual[1]))
        assert refusal(ann.send_delta) == "unavailable"
        resource.prlimit(process.pid, resource.RLIMIT_FSIZE, usual)
        tries.append(tries_to_add(ann, service))
        assert query(ADDRESS, service) == ["ann"]
    assert 1 in tries, tries

    for _ in range(5):
        time.sleep(0.5)
        ann.send_delta()
    assert query(ADDRESS, "mail") == ["ann"]
