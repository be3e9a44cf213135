#!/usr/bin/env python3
"""Fills the built server's memory, which a simulated one has no limit on."""
import os
import signal
import sys
from concurrent.futures import ThreadPoolExecutor

sys.dont_write_bytecode = True
HERE = os.path.dirname(os.path.realpath(__file__))
sys.path[:0] = [os.path.join(HERE, "helpers"), os.path.join(HERE, "..", "client")]
from bloom_client import Node, query
from built_server import ADDRESS, KEY, retry_no_refusals, server
from full_memory import check_deltas_are_taken, fill_memory, is_refused

retry_no_refusals()

OPTIONS = ("--lease", "10m")
MEMORY = {"STET_MEMORY": "32M"}

# Just over a power of two, where a list that grows by doubling would have the most spare room.
SIZE = 8193


def check_summaries_are_taken(nodes):
    """A node may renew its lease by sending its whole summary again, which needs no more room."""
    with ThreadPoolExecutor(8) as pool:
        assert not any(pool.map(is_refused, nodes)), "a listed node's summary was refused"


with server(*OPTIONS, environment=MEMORY, stop=signal.SIGKILL):
    fleet = fill_memory("node", SIZE)
    assert len(fleet) * SIZE > 16 << 20, "summaries were refused with half of the memory free"
    check_summaries_are_taken(fleet)
    check_deltas_are_taken(fleet, "mail")

# In the same memory, the first start replays the log, and the second loads a snapshot.
for service in "dns", "web":
    with server(*OPTIONS, environment=MEMORY):
        assert query(ADDRESS, "mail") == [node.name for node in fleet]
        check_deltas_are_taken(fleet, service)

# Nodes can leave when memory is short, and others can then have their room.
with server(*OPTIONS, environment=MEMORY):
    fill_memory("extra", SIZE)
    with ThreadPoolExecutor(8) as pool:
        assert set(pool.map(Node.leave, [Node(ADDRESS, KEY, "ghost"), *fleet])) == {0}
    assert query(ADDRESS, "mail") == []
    assert len(fill_memory("next", SIZE)) > 0.9 * len(fleet), "the nodes that left still take memory"
