#!/usr/bin/env python3
"""Sends summaries in parts to the built server, through the Python client."""
import os
import signal
import sys
import time
from unittest import mock

sys.dont_write_bytecode = True
HERE = os.path.dirname(os.path.realpath(__file__))
sys.path[:0] = [os.path.join(HERE, "helpers"), os.path.join(HERE, "..", "client")]
import datagrams
from bloom_client import Node, part_number, query, reply_to
from built_server import ADDRESS, KEY, raises, refusal, retry_no_refusals, server

retry_no_refusals()


def check_large_node():
    big = Node(ADDRESS, KEY, "big", size=2048, parts=32)
    services = [f"svc-{number}" for number in range(5000)]
    with server("--data", "big", "--lease", "10m"):
        with mock.patch("bloom_client.reply_to", wraps=reply_to) as sent:
            assert big.send_summary(services) == 600
        assert [12 + len(call.args[3]) for call in sent.call_args_list] == [1053] * 32

        assert all(query(ADDRESS, service) == ["big"] for service in services)
        assert sum(query(ADDRESS, f"absent-{number}") == ["big"] for number in range(20_000)) == 39
        big.send_delta(added=["mail", "dns"], removed=["svc-0"])
        assert [query(ADDRESS, name) for name in ("mail", "dns", "svc-0")] == [["big"], ["big"], []]


def check_largest_summaries():
    """Each node has the largest summary, takes the largest delta, and has most of another waiting."""
    services = [str(number) for number in range(200)]
    nodes = [Node(ADDRESS, KEY, f"{parts:064}", size=65536 // parts, hash_count=16, parts=parts)
             for parts in (4, 64)]
    options = ("--data", "largest", "--lease", "10m")
    with server(*options, stop=signal.SIGKILL):
        for node in nodes:
            node.send_summary(services)
            positions = range(65535, 127, -4)
            delta = datagrams.delta(node.name, node.version + 1, node.version, positions, positions)
            assert datagrams.send(delta) == "accepted"
            for number in range(1, node.parts):
                assert datagrams.send(datagrams.empty_part(node, node.version + 2, number)) == "waiting"

    # The first start replays the log, and the second loads the snapshot that the first left.
    for _ in range(2):
        with server(*options):
            assert all(query(ADDRESS, service) == [node.name for node in nodes] for service in services)

    with server(*options):
        for node in nodes:
            assert datagrams.send(datagrams.empty_part(node, node.version + 2, 0)) == "accepted"
        assert not any(query(ADDRESS, service) for service in services)


def check_parts_are_sent_again():
    """The lease ends between two parts, so the last is left waiting."""
    node = Node(ADDRESS, KEY, "slow", size=1001, parts=3)
    replies = []

    def slow_reply_to(*request):
        if len(replies) == 2:
            time.sleep(2.5)
        replies.append(reply_to(*request))
        return replies[-1]

    with server("--data", "slow", "--lease", "2s"):
        with mock.patch("bloom_client.reply_to", slow_reply_to):
            assert node.send_summary(["dns", "ntp"]) == 2
        assert replies[:-1] == [(b"W", bytes([missing])) for missing in (2, 1, 2, 1)]
        node.send_delta(added=["web"])
        assert all(query(ADDRESS, service) == ["slow"] for service in ("dns", "ntp", "web"))


def check_only_acceptance_is_success():
    """After a summary that fails, deltas still build on the one before."""
    node = Node(ADDRESS, KEY, "ann", parts=2)
    with server("--data", "ann", "--lease", "10m"):
        node.send_summary(["mail"])
        with mock.patch("bloom_client.reply_to", return_value=(b"W", b"\1")) as sent:
            assert raises(TimeoutError, lambda: node.send_summary(["dns"]))
        assert sent.call_count == 5 * 2

        second_part = [name for name in map(str, range(600)) if part_number(KEY, name.encode(), 2) == 1]
        assert refusal(lambda: node.send_summary(second_part)) == "over_budget"
        node.send_delta(added=["web"])
        assert [query(ADDRESS, name) for name in ("mail", "web", "dns")] == [["ann"], ["ann"], []]


check_large_node()
check_largest_summaries()
check_parts_are_sent_again()
check_only_acceptance_is_success()
