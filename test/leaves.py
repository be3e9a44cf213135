#!/usr/bin/env python3
"""Has nodes leave the built server and join it again, through the Python client."""
import os
import sys

sys.dont_write_bytecode = True
HERE = os.path.dirname(os.path.realpath(__file__))
sys.path[:0] = [os.path.join(HERE, "helpers"), os.path.join(HERE, "..", "client")]
from bloom_client import Node, query
from built_server import ADDRESS, KEY, refusal, retry_no_refusals, server

retry_no_refusals()


def check_large_node_leaves():
    big = Node(ADDRESS, KEY, "big", size=2048, parts=32)
    services = [f"svc-{number}" for number in range(5000)]
    with server("--data", "leaving"):
        big.send_summary(services)
        assert big.leave() == 0
        assert query(ADDRESS, "svc-7") == []
        assert refusal(big.send_delta) == "unknown_node"
        assert big.send_summary(services) == 30
        assert query(ADDRESS, "svc-7") == ["big"]

        # A shutdown script has a client of its own.
        assert Node(ADDRESS, KEY, "big").leave() == 0
        assert query(ADDRESS, "svc-7") == []


def check_return_after_a_script():
    with server("--data", "script"):
        first = Node(ADDRESS, KEY, "a")
        first.send_summary(["mail"])
        Node(ADDRESS, KEY, "a").leave()
        assert refusal(first.send_delta) == "unknown_node"
        assert query(ADDRESS, "mail") == []
        assert first.send_summary(["mail"]) == 30

        Node(ADDRESS, KEY, "a").send_summary(["dns"])
        for call in first.send_delta, first.send_delta, first.leave, lambda: first.send_summary(["mail"]):
            assert refusal(call) == "out_of_order"
        assert [query(ADDRESS, name) for name in ("dns", "mail")] == [["a"], []]

        # It needn't have heard of the leave, and the script's clock may be ahead.
        split = Node(ADDRESS, KEY, "split", parts=4)
        split.send_summary(["mail"])
        script = Node(ADDRESS, KEY, "split")
        script.version += 3600 * 10**6
        script.leave()
        assert split.send_summary(["web"]) == 30
        assert query(ADDRESS, "web") == ["split"]


check_large_node_leaves()
check_return_after_a_script()
