#!/usr/bin/env python3
"""Checks that the Python client waits out the registry's trouble, and no longer."""
import os
import sys
import time
from concurrent.futures import ThreadPoolExecutor

sys.dont_write_bytecode = True
HERE = os.path.dirname(os.path.realpath(__file__))
sys.path[:0] = [os.path.join(HERE, "helpers"), os.path.join(HERE, "..", "client")]
from bloom_client import Node, query
from built_server import ADDRESS, KEY, refusal, server


def check_restart():
    node = Node(ADDRESS, KEY, "ann")
    with server():
        node.send_summary(["mail"])

    with ThreadPoolExecutor() as pool:
        lease = pool.submit(node.send_delta, added=["web"])
        listed = pool.submit(query, ADDRESS, "mail")
        time.sleep(2)
        with server():
            assert lease.result() == 30 and listed.result() == ["ann"]
            assert query(ADDRESS, "web") == ["ann"]

            began = time.monotonic()
            assert refusal(lambda: node.send_summary(map(str, range(300)))) == "over_budget"
            assert time.monotonic() - began < 1

    began = time.monotonic()
    try:
        node.send_delta()
        raise AssertionError("no server is running")
    except ConnectionRefusedError:
        assert 4 <= time.monotonic() - began <= 6


check_restart()
