#!/usr/bin/env python3
"""Fills the built server's memory with split summaries and waiting parts."""
import os
import signal
import sys

sys.dont_write_bytecode = True
HERE = os.path.dirname(os.path.realpath(__file__))
sys.path[:0] = [os.path.join(HERE, "helpers"), os.path.join(HERE, "..", "client")]
import datagrams
from bloom_client import query
from built_server import ADDRESS, retry_no_refusals, server
from full_memory import check_deltas_are_taken, fill_memory

retry_no_refusals()

MEMORY = {"STET_MEMORY": "16M"}

# The client's deltas have lower versions, and so leave parts of this one waiting.
NEXT_VERSION = 1 << 63


def send_next_part(node, number):
    return datagrams.send(datagrams.empty_part(node, NEXT_VERSION, number))


def leave_parts_waiting(node):
    """Sends all but the first part of another summary, while there's room."""
    for number in range(1, node.parts):
        if (reply := send_next_part(node, number)) != "waiting":
            assert reply == "unavailable", reply
            return


def check_fleet(size, parts):
    options = ("--lease", "10m", "--data", f"in-{parts}")
    with server(*options, environment=MEMORY, stop=signal.SIGKILL):
        fleet = fill_memory("node", size, parts, after_joining=leave_parts_waiting)
        assert len(fleet) * size * (2 * parts - 1) > 6 << 20, "parts were refused too soon"

        # A last part frees the old summary, so it needs no more room.
        first = fleet.pop(0)
        assert send_next_part(first, 0) == "accepted"
        check_deltas_are_taken(fleet, "mail")

    # In the same memory, the first start replays the log, and the second loads a snapshot.
    for service in "dns", "web":
        with server(*options, environment=MEMORY):
            assert query(ADDRESS, "mail") == [node.name for node in fleet]
            check_deltas_are_taken(fleet, service)


# Just over a power of two, where a list that grows by doubling would have the most spare room.
check_fleet(size=8193, parts=5)
check_fleet(size=1024, parts=64)
