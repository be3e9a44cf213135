#!/usr/bin/env python3
"""Checks that the Python client waits out the registry's trouble, and no longer."""
import itertools
import os
import sys
import time
from concurrent.futures import ThreadPoolExecutor
from unittest import mock

sys.dont_write_bytecode = True
HERE = os.path.dirname(os.path.realpath(__file__))
sys.path[:0] = [os.path.join(HERE, "helpers"), os.path.join(HERE, "..", "client")]
from bloom_client import REASONS, Node, Refused, query
from built_server import ADDRESS, KEY, refusal, server


def check_restart():
    node = Node(ADDRESS, KEY, "ann")
    with server():
        node.send_summary(["mail"])

    with ThreadPoolExecutor() as pool:
        lease = pool.submit(node.send_delta, added=["web"])
        listed = pool.submit(query, ADDRESS, "mail")
        time.sleep(2)
        with server():
            assert lease.result() == 30 and listed.result() == ["ann"]
            assert query(ADDRESS, "web") == ["ann"]

            began = time.monotonic()
            assert refusal(lambda: node.send_summary(map(str, range(300)))) == "over_budget"
            assert time.monotonic() - began < 1

    began = time.monotonic()
    try:
        node.send_delta()
        raise AssertionError("no server is running")
    except ConnectionRefusedError:
        assert 4 <= time.monotonic() - began <= 6


class FakeRegistry:
    """Stands in for the client's socket and its clock, and gives each try the next outcome."""

    def __init__(self, outcomes):
        self.outcomes, self.sent, self.pending = outcomes, [], None
        self.now, self.timeout = 0, None

    def __enter__(self):
        return self

    def __exit__(self, *_):
        pass

    def connect(self, _address):
        pass

    def settimeout(self, seconds):
        self.timeout = seconds

    def monotonic(self):
        return self.now

    def sleep(self, seconds):
        self.now += seconds

    def time_ns(self):
        return 0

    def send(self, datagram):
        self.pending = self.outcomes[len(self.sent)]
        self.sent.append((self.now, datagram))

    def recv(self, _size):
        outcome, self.pending = self.pending, "lost"
        if outcome == "lost":
            self.sleep(self.timeout)
            raise TimeoutError()
        if outcome == "down":
            raise ConnectionRefusedError()
        request = self.sent[-1][1]
        if outcome != "answered":
            return b"CB1R" + request[4:12] + bytes([REASONS.index(outcome)])
        if request[3:4] == b"Q":
            return b"CB1N" + request[4:12] + bytes(1)
        return b"CB1A" + request[4:12] + bytes(4)


def outcome_of(call):
    try:
        call()
        return "answered"
    except Refused as refused:
        return refused.reason
    except ConnectionRefusedError:
        return "down"
    except TimeoutError:
        return "lost"


def check_every_series_of_failures():
    """The client sends one datagram each second, until an outcome is final or is its fifth."""
    passing = ["lost", "down", "unavailable"]
    final = ["answered", *(reason for reason in REASONS[1:] if reason not in passing)]
    calls = [lambda: query(ADDRESS, "mail"),
             lambda: Node(ADDRESS, KEY, "ann", size=2).send_summary([]),
             lambda: Node(ADDRESS, KEY, "ann").send_delta(),
             lambda: Node(ADDRESS, KEY, "ann").leave()]
    for tries in range(1, 6):
        endings = final + passing if tries == 5 else final
        for call, *outcomes in itertools.product(calls, *[passing] * (tries - 1), endings):
            fake = FakeRegistry(outcomes)
            with mock.patch("socket.socket", lambda *_: fake), mock.patch("bloom_client.time", fake):
                assert outcome_of(call) == outcomes[-1], outcomes
            assert fake.sent == [(second, fake.sent[0][1]) for second in range(tries)], outcomes
            assert outcomes[-1] in passing or fake.now == tries - 1, outcomes


check_every_series_of_failures()
check_restart()
