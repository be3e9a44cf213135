#!/usr/bin/env python3
"""Floods the built server, whose memory has a limit, with requests that it can't keep up with."""
import os
import socket
import struct
import sys
import time
from concurrent.futures import ThreadPoolExecutor

sys.dont_write_bytecode = True
HERE = os.path.dirname(os.path.realpath(__file__))
sys.path[:0] = [os.path.join(HERE, "helpers"), os.path.join(HERE, "..", "client")]
from bloom_client import Node, query, siphash, text_field
from built_server import ADDRESS, KEY, refusal, retry_no_refusals, server

retry_no_refusals()

# The shorter the names, the more of them fit on a page, and the more memory the page takes.
NAMES = sorted(f"{number:x}" for number in range(10_000))


def join(name):
    node = Node(ADDRESS, KEY, name, size=32, hash_count=2)
    node.send_summary(["mail"])
    return node


def query_datagram(service, size):
    return (b"CB1Q" + bytes(8) + text_field(service)).ljust(size, b"\0")


def update_datagram(kind, change):
    """Its version is too low, so it changes nothing. But it has to wait for the disk."""
    body = text_field(NAMES[0]) + struct.pack(">Q", 1) + change
    return b"CB1" + kind + struct.pack(">Q", siphash(KEY, kind + body)) + body


HEARTBEAT = update_datagram(b"D", bytes(12))

# Each kind of request, at its smallest and its largest.
FLOODS = {
    "the largest queries": query_datagram("mail", 65507),
    "ordinary queries": query_datagram("mail", 1200),
    "the smallest queries": query_datagram("time", 78),
    "the largest summaries": update_datagram(b"S", struct.pack(">BH", 1, 16384) + bytes(8192)),
    "the smallest summaries": update_datagram(b"S", struct.pack(">BH", 1, 1) + bytes(1)),
    "the largest parts": update_datagram(b"P", struct.pack(">BBBH", 0, 4, 1, 16384) + bytes(8192)),
    "the smallest parts": update_datagram(b"P", struct.pack(">BBBH", 0, 64, 1, 1) + bytes(1)),
    "the largest deltas": update_datagram(b"D", struct.pack(">QH", 0, 32736) + bytes(65474)),
    "the smallest deltas": HEARTBEAT,
    "leaves": update_datagram(b"L", b""),
    "forged updates": b"CB1S".ljust(65507, b"\0"),
}


def flood(datagram, seconds):
    """Sends heartbeats too, since the answers to queries pile up while those are being saved."""
    with socket.socket(socket.AF_INET, socket.SOCK_DGRAM) as connection:
        connection.connect(ADDRESS)
        end = time.monotonic() + seconds
        while time.monotonic() < end:
            connection.send(datagram)
            connection.send(HEARTBEAT)


def fill_memory():
    summary = struct.pack(">BH", 1, 4096) + bytes(2048)
    for number in range(10_000):
        if refusal(lambda: Node(ADDRESS, KEY, f"large-{number}").send_update(b"S", summary)):
            return
    raise AssertionError("memory was never short")


def check_floods(node):
    for name, datagram in FLOODS.items():
        flood(datagram, seconds=1)

        # The runtime logs this when it ends a request to keep the process within its limit.
        with open("log") as lines:
            stop = next((line for line in lines if "task stopped" in line), None)
        assert not stop, f"{name} used up the memory: {stop}"
        assert query(ADDRESS, "mail") == NAMES
        node.send_delta()


OPTIONS = ("--lease", "10m", "--max-nodes", "20000")

with open("log", "w") as log, server(*OPTIONS, environment={"STET_MEMORY": "16M"}, log=log):
    with ThreadPoolExecutor(32) as pool:
        nodes = list(pool.map(join, NAMES))

    check_floods(nodes[-1])
    fill_memory()
    check_floods(nodes[-1])

# This is the lowest limit that the runtime allows, and the server still starts again under it.
with server(*OPTIONS, environment={"STET_MEMORY": "16M"}):
    assert query(ADDRESS, "mail") == NAMES
    nodes[-1].send_delta()

# A flood is load, and no outage, so a stranger can't keep a silent node listed.
with server("--lease", "2s", "--max-nodes", "20000"), socket.socket(type=socket.SOCK_DGRAM) as stranger:
    join("silent")
    end = time.monotonic() + 4
    while time.monotonic() < end:
        stranger.sendto(FLOODS["the smallest queries"], ADDRESS)
    assert query(ADDRESS, "mail") == NAMES
