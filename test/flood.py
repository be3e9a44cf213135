#!/usr/bin/env python3
"""Floods the built server, whose memory has a limit, with requests that it can't keep up with."""
import os
import socket
import sys
import time
from concurrent.futures import ThreadPoolExecutor

sys.dont_write_bytecode = True
HERE = os.path.dirname(os.path.realpath(__file__))
sys.path[:0] = [os.path.join(HERE, "helpers"), os.path.join(HERE, "..", "client")]
import datagrams
from bloom_client import Node, query
from built_server import ADDRESS, KEY, retry_no_refusals, server
from full_memory import fill_memory

retry_no_refusals()

# The shorter the names, the more of them fit on a page, and the more memory the page takes.
NAMES = sorted(f"{number:x}" for number in range(10_000))


def join(name):
    node = Node(ADDRESS, KEY, name, size=32, hash_count=2)
    node.send_summary(["mail"])
    return node


# This node's updates are at too low a version, so they change nothing. But they wait for the disk.
SENDER = NAMES[0]
HEARTBEAT = datagrams.delta(SENDER, 1, base=0)

# Each kind of request, at its smallest and its largest.
FLOODS = {
    "the largest queries": datagrams.query("mail", 65507),
    "ordinary queries": datagrams.query("mail", 1200),
    "the smallest queries": datagrams.query("time", 78),
    "the largest summaries": datagrams.summary(SENDER, 1, [0] * 16384),
    "the smallest summaries": datagrams.summary(SENDER, 1, [0]),
    "the largest parts": datagrams.empty_part(Node(ADDRESS, KEY, SENDER, size=16384, parts=4), 1, 0),
    "the smallest parts": datagrams.empty_part(Node(ADDRESS, KEY, SENDER, size=1, parts=64), 1, 0),
    "the largest deltas": datagrams.delta(SENDER, 1, base=0, ups=[0] * 32736),
    "the smallest deltas": HEARTBEAT,
    "leaves": datagrams.leave(SENDER, 1),
    "forged updates": datagrams.forged_summary(65507),
}


def flood(datagram, seconds):
    """Sends heartbeats too, since the answers to queries pile up while those are being saved."""
    with socket.socket(socket.AF_INET, socket.SOCK_DGRAM) as connection:
        connection.connect(ADDRESS)
        end = time.monotonic() + seconds
        while time.monotonic() < end:
            connection.send(datagram)
            connection.send(HEARTBEAT)


def check_floods(node):
    for name, datagram in FLOODS.items():
        flood(datagram, seconds=1)

        # The runtime logs this when it ends a request to keep the process within its limit.
        with open("log") as lines:
            stop = next((line for line in lines if "task stopped" in line), None)
        assert not stop, f"{name} used up the memory: {stop}"
        assert query(ADDRESS, "mail") == NAMES
        node.send_delta()


OPTIONS = ("--lease", "10m", "--max-nodes", "20000")

with open("log", "w") as log, server(*OPTIONS, environment={"STET_MEMORY": "16M"}, log=log):
    with ThreadPoolExecutor(32) as pool:
        nodes = list(pool.map(join, NAMES))

    check_floods(nodes[-1])
    fill_memory("large", size=4096, refusals_in_a_row=1)
    check_floods(nodes[-1])

# This is the lowest limit that the runtime allows, and the server still starts again under it.
with server(*OPTIONS, environment={"STET_MEMORY": "16M"}):
    assert query(ADDRESS, "mail") == NAMES
    nodes[-1].send_delta()

# A flood is load, and no outage, so a stranger can't keep a silent node listed.
with server("--lease", "2s", "--max-nodes", "20000"), socket.socket(type=socket.SOCK_DGRAM) as stranger:
    join("silent")
    end = time.monotonic() + 4
    while time.monotonic() < end:
        stranger.sendto(FLOODS["the smallest queries"], ADDRESS)
    assert query(ADDRESS, "mail") == NAMES
