#!/usr/bin/env python3
"""Loses the Python client's requests and replies, on their way to and from the built server."""
import os
import subprocess
import sys
from unittest import mock

sys.dont_write_bytecode = True
HERE = os.path.dirname(os.path.realpath(__file__))
sys.path[:0] = [os.path.join(HERE, "helpers"), os.path.join(HERE, "..", "client")]
from bloom_client import Node, query, reply_to
from built_server import ADDRESS, KEY, refusal, server


def lose(what, call, *arguments, **options):
    """Makes a call that fails, since its `request` is lost at each try, or its last `reply` is."""
    def lossy_reply_to(*request):
        if what == "reply" and (reply := reply_to(*request))[0] == b"W":
            return reply
        raise TimeoutError()

    try:
        with mock.patch("bloom_client.reply_to", lossy_reply_to):
            call(*arguments, **options)
    except TimeoutError:
        return
    raise AssertionError("the call returned")


def listing(node, services=("mail", "web", "dns")):
    return [service for service in services if node.name in query(ADDRESS, service)]


def check_failed_delta(what, parts):
    forgets, repeats = (Node(ADDRESS, KEY, f"{name}-{what}-{parts}", parts=parts) for name in "ab")
    for node in forgets, repeats:
        node.send_summary(["mail"])
        lose(what, node.send_delta, added=["web"])

    assert forgets.send_delta(added=["dns"]) == 600
    assert listing(forgets) == ["mail", "dns"]

    repeats.send_delta(added=["web"])
    assert listing(repeats) == ["mail", "web"]
    repeats.send_delta(removed=["web"])
    assert listing(repeats) == ["mail"]


with server("--lease", "10m", log=subprocess.DEVNULL):
    for what in "request", "reply":
        for parts in 1, 4:
            check_failed_delta(what, parts)
