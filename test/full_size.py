#!/usr/bin/env python3
"""Runs the built server on real sockets, with the Python client, up to its largest sizes."""
import os
import signal
import sys
import time
from concurrent.futures import ThreadPoolExecutor

sys.dont_write_bytecode = True
HERE = os.path.dirname(os.path.realpath(__file__))
sys.path[:0] = [os.path.join(HERE, "helpers"), os.path.join(HERE, "..", "client")]
import datagrams
from bloom_client import Node, query, siphash
from built_server import ADDRESS, KEY, refusal, retry_no_refusals, server

retry_no_refusals()


def check_one_node():
    ann = Node(ADDRESS, KEY, "ann")
    with server("--data", "small", "--lease", "10m", stop=signal.SIGKILL):
        assert ann.send_summary(["mail", "dns"]) == 600
        ann.send_delta(added=["web"], removed=["dns"])
        assert refusal(lambda: ann.send_delta(removed=["mail", "time"])) == "underflow"
        assert refusal(lambda: ann.send_summary(map(str, range(300)))) == "over_budget"
        assert refusal(lambda: Node(ADDRESS, bytes(16), "ann").send_summary([])) == "bad_signature"

    with server("--data", "small", "--lease", "1s"):
        assert [query(ADDRESS, name) for name in ("mail", "web", "dns")] == [["ann"], ["ann"], []]
        ann.send_delta()
        time.sleep(1.5)
        assert query(ADDRESS, "mail") == []


def check_largest_datagrams():
    node = Node(ADDRESS, KEY, "n" * 64, size=16384, hash_count=16)
    services = [str(i).rjust(255, "s") for i in range(200)]
    with server("--data", "large", "--lease", "10m"):
        node.send_summary(services)
        positions = range(16352)
        delta = datagrams.delta(node.name, node.version + 1, node.version, positions, positions)
        assert datagrams.send(delta) == "accepted"
        assert all(query(ADDRESS, service, 65507) == [node.name] for service in services)


def check_full_fleet():
    names = [str(i).rjust(64, "0") for i in range(10_000)]

    def join(name):
        Node(ADDRESS, KEY, name, size=32, hash_count=2).send_summary(["mail"])

    with server("--data", "fleet", "--lease", "10m", stop=signal.SIGKILL):
        with ThreadPoolExecutor(32) as pool:
            list(pool.map(join, names))
        assert refusal(lambda: join("one-more")) == "registry_full"

    # The first start replays the log, and the second loads the snapshot that the first left.
    for _ in range(2):
        with server("--data", "fleet", "--lease", "10m"):
            assert query(ADDRESS, "mail") == names
            assert query(ADDRESS, "mail", 65507) == names

    # At a deploy, each node's replacement takes its place at once.
    def replace(name):
        Node(ADDRESS, KEY, name).leave()
        join("r" + name[1:])

    with server("--data", "fleet", "--lease", "10m", stop=signal.SIGKILL):
        with ThreadPoolExecutor(32) as pool:
            list(pool.map(replace, names))

    with server("--data", "fleet", "--lease", "10m"):
        assert query(ADDRESS, "mail") == ["r" + name[1:] for name in names]


assert siphash(KEY, bytes(range(15))) == 0xA129CA6149BE45E5  # from the SipHash paper
check_one_node()
check_largest_datagrams()
check_full_fleet()
