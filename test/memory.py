#!/usr/bin/env python3
"""Fills the built server's memory, which a simulated one has no limit on."""
import os
import signal
import sys
from concurrent.futures import ThreadPoolExecutor

sys.dont_write_bytecode = True
HERE = os.path.dirname(os.path.realpath(__file__))
sys.path[:0] = [os.path.join(HERE, "helpers"), os.path.join(HERE, "..", "client")]
from bloom_client import Node, query
from built_server import ADDRESS, KEY, refusal, retry_no_refusals, server

retry_no_refusals()

OPTIONS = ("--lease", "10m")
MEMORY = {"STET_MEMORY": "32M"}

# Just over a power of two, where a list that grows by doubling would have the most spare room.
SIZE = 8193


def is_refused(node):
    """Sends a whole summary that holds no services."""
    reason = refusal(lambda: node.send_summary([]))
    assert reason in (None, "unavailable"), reason
    return reason is not None


def fill_memory(prefix="node"):
    """Adds nodes until many in a row are refused, and returns those that got in."""
    nodes, refusals = [], 0
    for number in range(10_000):
        node = Node(ADDRESS, KEY, f"{prefix}-{number:05}", size=SIZE, hash_count=2)
        if not is_refused(node):
            nodes.append(node)
            refusals = 0
        # The engine's own buffers come and go, so there may be room again just after a refusal.
        elif (refusals := refusals + 1) == 20:
            return nodes
    raise AssertionError("memory was never short")


def check_summaries_are_taken(nodes):
    """A node may renew its lease by sending its whole summary again, which needs no more room."""
    with ThreadPoolExecutor(8) as pool:
        assert not any(pool.map(is_refused, nodes)), "a listed node's summary was refused"


def check_deltas_are_taken(nodes, service):
    with ThreadPoolExecutor(8) as pool:
        list(pool.map(lambda node: node.send_delta(added=[service]), nodes))
    assert query(ADDRESS, service) == [node.name for node in nodes]


with server(*OPTIONS, environment=MEMORY, stop=signal.SIGKILL):
    fleet = fill_memory()
    assert len(fleet) * SIZE > 16 << 20, "summaries were refused with half of the memory free"
    check_summaries_are_taken(fleet)
    check_deltas_are_taken(fleet, "mail")

# In the same memory, the first start replays the log, and the second loads a snapshot.
for service in "dns", "web":
    with server(*OPTIONS, environment=MEMORY):
        assert query(ADDRESS, "mail") == [node.name for node in fleet]
        check_deltas_are_taken(fleet, service)

# Nodes can leave when memory is short, and others can then have their room.
with server(*OPTIONS, environment=MEMORY):
    fill_memory("extra")
    with ThreadPoolExecutor(8) as pool:
        assert set(pool.map(Node.leave, [Node(ADDRESS, KEY, "ghost"), *fleet])) == {0}
    assert query(ADDRESS, "mail") == []
    assert len(fill_memory("next")) > 0.9 * len(fleet), "the nodes that left still take memory"
