#!/usr/bin/env python3
"""Pauses the built server, and has strace hold up its disk, while nodes keep sending."""
import contextlib
import os
import signal
import subprocess
import sys
import threading
import time

sys.dont_write_bytecode = True
HERE = os.path.dirname(os.path.realpath(__file__))
sys.path[:0] = [os.path.join(HERE, "helpers"), os.path.join(HERE, "..", "client")]
from bloom_client import Node, query
from built_server import ADDRESS, KEY, server


@contextlib.contextmanager
def delayed(process, call, delay, when="1+"):
    """Holds up some of the server's system calls. The script is skipped if it can't."""
    command = ["strace", "-f", "-o", os.devnull, "-p", str(process.pid), "-e", f"trace={call}",
               "-e", f"inject={call}:delay_enter={delay}:when={when}"]
    try:
        tracer = subprocess.Popen(command, stderr=subprocess.PIPE)
    except FileNotFoundError:
        skip("this system has no strace")
    try:
        if b"attached" not in tracer.stderr.readline():
            skip("strace can't attach to another process here")
        yield
    finally:
        tracer.terminate()
        tracer.wait(60)


def skip(reason):
    with open(os.environ["SKIP_FILE"], "w") as file:
        file.write(reason)
    sys.exit()


@contextlib.contextmanager
def paused(process):
    process.send_signal(signal.SIGSTOP)
    resumer = threading.Timer(3.5, process.send_signal, [signal.SIGCONT])
    resumer.start()
    yield
    resumer.join()


def send_heartbeats(node, seconds):
    end = time.monotonic() + seconds
    while time.monotonic() < end:
        time.sleep(0.5)
        node.send_delta()


def check_freeze(name, freeze):
    with server("--data", name, "--lease", "2s") as process:
        a, b = Node(ADDRESS, KEY, "a"), Node(ADDRESS, KEY, "b")
        for node in a, b:
            node.send_summary(["mail"])
        with freeze(process):
            began = time.monotonic()
            a.send_delta()
            assert time.monotonic() - began > 3, "the server wasn't held up"
            assert query(ADDRESS, "mail") == ["a", "b"], name
        send_heartbeats(a, 3.5)
        assert query(ADDRESS, "mail") == ["a"], name


check_freeze("pause", paused)
check_freeze("hung-write", lambda process: delayed(process, "pwrite64", "3500ms", when="1"))
