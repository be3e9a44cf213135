#!/usr/bin/env python3
"""Loses the Python client's requests and replies, on their way to and from the built server."""
import os
import random
import subprocess
import sys
from unittest import mock

sys.dont_write_bytecode = True
HERE = os.path.dirname(os.path.realpath(__file__))
sys.path[:0] = [os.path.join(HERE, "helpers"), os.path.join(HERE, "..", "client")]
from bloom_client import Node, Refused, query, reply_to
from built_server import ADDRESS, KEY, raises, refusal, server


def lose(what, call, *arguments, **options):
    """Makes a call that fails, since its `request` is lost at each try, or its last `reply` is."""
    def lossy_reply_to(*request):
        if what == "reply" and ((reply := reply_to(*request))[0] == b"W" or request[1] == b"L"):
            return reply
        raise TimeoutError()

    try:
        with mock.patch("bloom_client.reply_to", lossy_reply_to):
            call(*arguments, **options)
    except TimeoutError:
        return
    raise AssertionError("the call returned")


def listing(node, services=("mail", "web", "dns")):
    return [service for service in services if node.name in query(ADDRESS, service)]


def check_failed_delta(what, parts):
    forgets, repeats = (Node(ADDRESS, KEY, f"{name}-{what}-{parts}", parts=parts) for name in "ab")
    for node in forgets, repeats:
        node.send_summary(["mail"])
        lose(what, node.send_delta, added=["web"])

    assert forgets.send_delta(added=["dns"]) == 600
    assert listing(forgets) == ["mail", "dns"]

    repeats.send_delta(added=["web"])
    assert listing(repeats) == ["mail", "web"]
    repeats.send_delta(removed=["web"])
    assert listing(repeats) == ["mail"]


def check_calls_that_cant_be_sent():
    node = Node(ADDRESS, KEY, "a")
    node.send_summary(["mail"])
    assert raises(ValueError, lambda: node.send_summary(["web"] * 16))
    assert raises(OSError, lambda: node.send_delta(added=[f"svc-{number}" for number in range(5000)]))
    assert node.send_delta(added=["dns"]) == 30
    assert [query(ADDRESS, name) for name in ("mail", "dns", "web", "svc-0")] == [["a"], ["a"], [], []]


def check_largest_failed_summary():
    """Taking it back needs more positions than a datagram holds."""
    node = Node(ADDRESS, KEY, "big", size=2048, parts=32)
    old, new = ([f"{name}-{number}" for number in range(5000)] for name in ("old", "new"))
    node.send_summary(old)
    lose("reply", node.send_summary, new)
    node.send_delta(removed=old[1:2500])
    node.send_delta(removed=old[2500:])
    assert listing(node, old[:20] + new[:200]) == old[:1]


class Network:
    """Loses requests and replies at random, and delivers copies of old requests at any time."""

    def __init__(self, rng):
        self.rng, self.sent = rng, []

    def reply_to(self, *request):
        self.deliver_a_copy()
        self.sent.append(request)
        if self.rng.random() > 0.2:
            reply = reply_to(*request)
            if self.rng.random() > 0.2:
                return reply
        raise self.rng.choice([TimeoutError(), Refused("unavailable"), KeyboardInterrupt()])

    def deliver_a_copy(self):
        if self.sent and self.rng.random() < 0.5:
            refusal(lambda: reply_to(*self.rng.choice(self.sent[-6:])))

    def outcome_of(self, call, *arguments):
        try:
            with mock.patch("bloom_client.reply_to", self.reply_to):
                call(*arguments)
            return "returned"
        except Refused as refused:
            return "failed" if refused.reason == "unavailable" else refused.reason
        except (TimeoutError, KeyboardInterrupt):
            return "failed"


def check_drawn_calls(seed):
    """After each call that returns, the registry holds what the returned calls add up to."""
    rng = random.Random(seed)
    network, services = Network(rng), ["mail", "web", "dns", "ntp"]
    node = Node(ADDRESS, KEY, f"drawn-{seed}", parts=rng.choice([1, 2, 4]))
    held = None  # until a summary's call returns
    for _ in range(40):
        if rng.random() < 0.25:
            wanted, expected = rng.choices(services, k=rng.randrange(4)), "returned"
            outcome = network.outcome_of(node.send_summary, wanted)
        else:
            wanted = list(held or [])
            added = [name for name in rng.sample(services, rng.randrange(3)) if wanted.count(name) < 3]
            removed = rng.sample(services, rng.randrange(2))
            wanted += added
            expected = "unknown_node" if held is None else "returned"
            for name in removed:
                if name in wanted:
                    wanted.remove(name)
                elif held is not None:
                    expected = "underflow"
            outcome = network.outcome_of(node.send_delta, added, removed)

        assert outcome in (expected, "failed"), (seed, outcome)
        if outcome == "returned":
            held = wanted
            network.deliver_a_copy()
            assert listing(node, services) == [name for name in services if name in held], seed

    # A change that was applied twice would leave a service listed.
    if held is not None:
        node.send_delta(removed=held)
        assert listing(node, services) == [], seed


def check_others_are_respected(what, failed_call):
    """Whatever has failed, a delta doesn't undo a leave, or take over from a newer process."""
    for successor, reason, listed in [(Node.leave, "unknown_node", []),
                                      (lambda node: node.send_summary(["dns"]), "out_of_order", ["dns"])]:
        node = Node(ADDRESS, KEY, f"{what}-{failed_call.__name__}-{reason}")
        node.send_summary(["mail"])
        lose(what, failed_call, node, ["web"])
        successor(Node(ADDRESS, KEY, node.name))
        for _ in range(3):
            assert refusal(lambda: node.send_delta(added=["web"])) == reason
        assert listing(node) == listed


def check_failed_return(what):
    """A node that has left hasn't joined again, if its summary's call failed."""
    for who in "itself", "script":
        node = Node(ADDRESS, KEY, f"{what}-{who}")
        node.send_summary(["mail"])
        (node if who == "itself" else Node(ADDRESS, KEY, node.name)).leave()
        assert refusal(node.send_delta) == "unknown_node"
        lose(what, node.send_summary, ["web"])
        assert refusal(lambda: node.send_delta(added=["dns"])) == "unknown_node"
        assert listing(node) == []


def check_leave_during_a_summary():
    """The summary's reply is lost, and a script leaves before the next try."""
    node = Node(ADDRESS, KEY, "overtaken")

    def slow_reply_to(*request):
        reply_to(*request)
        with mock.patch("bloom_client.reply_to", reply_to):
            Node(ADDRESS, KEY, node.name).leave()
        return reply_to(*request)

    with mock.patch("bloom_client.reply_to", slow_reply_to):
        assert refusal(lambda: node.send_summary(["mail"])) == "out_of_order"
    assert listing(node) == []
    node.send_summary(["mail"])
    assert listing(node) == ["mail"]


with server("--data", "unsent"):
    check_calls_that_cant_be_sent()

with server("--lease", "10m", log=subprocess.DEVNULL):
    for what in "request", "reply":
        for parts in 1, 4:
            check_failed_delta(what, parts)
        for failed_call in Node.send_summary, Node.send_delta:
            check_others_are_respected(what, failed_call)
        check_failed_return(what)
    check_leave_during_a_summary()
    check_largest_failed_summary()
    for seed in range(100):
        check_drawn_calls(seed)
