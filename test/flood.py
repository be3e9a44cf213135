#!/usr/bin/env python3
"""Floods the built server, whose memory has a limit, with requests that it can't keep up with."""
import os
import socket
import struct
import sys
import time
from concurrent.futures import ThreadPoolExecutor

sys.dont_write_bytecode = True
HERE = os.path.dirname(os.path.realpath(__file__))
sys.path[:0] = [os.path.join(HERE, "helpers"), os.path.join(HERE, "..", "client")]
from bloom_client import Node, query, siphash, text_field
from built_server import ADDRESS, KEY, server

# The shorter the names, the more of them fit on a page, and the more memory the page takes.
NAMES = sorted(f"{number:x}" for number in range(10_000))


def join(name):
    Node(ADDRESS, KEY, name, size=32, hash_count=2).send_summary(["mail"])


def query_datagram(service, size):
    return (b"CB1Q" + bytes(8) + text_field(service)).ljust(size, b"\0")


def update_datagram(kind, change):
    """Its version is too low, so it changes nothing. But it has to wait for the disk."""
    body = text_field(NAMES[0]) + struct.pack(">Q", 1) + change
    return b"CB1" + kind + struct.pack(">Q", siphash(KEY, kind + body)) + body


HEARTBEAT = update_datagram(b"D", bytes(12))


def flood(datagram, seconds):
    """Sends heartbeats too, since the answers to queries pile up while those are being saved."""
    with socket.socket(socket.AF_INET, socket.SOCK_DGRAM) as connection:
        connection.connect(ADDRESS)
        end = time.monotonic() + seconds
        while time.monotonic() < end:
            connection.send(datagram)
            connection.send(HEARTBEAT)


with open("log", "w") as log, server("--lease", "10m", environment={"STET_MEMORY": "16M"}, log=log):
    with ThreadPoolExecutor(32) as pool:
        list(pool.map(join, NAMES))

    flood(query_datagram("mail", 65507), seconds=3)
    assert query(ADDRESS, "mail") == NAMES
    join(NAMES[0])
