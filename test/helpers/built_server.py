"""Starts and stops the built server, for the scripts in test/."""
import contextlib
import os
import signal
import subprocess
import sys

from bloom_client import RETRIED_REASONS, Refused

KEY = bytes(range(16))
ADDRESS = ("127.0.0.1", int(os.environ["PORT"]))


class FailedStart(Exception):
    """The server exited without printing `listening on`."""

    def __init__(self, status):
        super().__init__(status)
        self.status = status


@contextlib.contextmanager
def server(*options, environment={}, stop=signal.SIGTERM, log=None):
    command = [os.environ["PROGRAM"], "--listen", "%s:%d" % ADDRESS, *options]
    environment = {**os.environ, **environment, "REGISTRY_KEY": KEY.hex()}
    process = subprocess.Popen(command, env=environment, stdout=subprocess.PIPE, stderr=log)
    try:
        first_line = process.stdout.readline()
        if not first_line:
            raise FailedStart(process.wait(60))
        assert first_line.startswith(b"listening")
        yield process
        process.send_signal(stop)
        assert process.wait(60) == (0 if stop == signal.SIGTERM else -stop)
    finally:
        process.kill()


@contextlib.contextmanager
def delayed(process, call, delay, when="1+"):
    """Holds up some of the server's system calls. The script is skipped if it can't."""
    command = ["strace", "-f", "-o", os.devnull, "-p", str(process.pid), "-e", f"trace={call}",
               "-e", f"inject={call}:delay_enter={delay}:when={when}"]
    try:
        tracer = subprocess.Popen(command, stderr=subprocess.PIPE)
    except FileNotFoundError:
        skip("this system has no strace")
    try:
        if b"attached" not in tracer.stderr.readline():
            skip("strace can't attach to another process here")
        yield
    finally:
        tracer.terminate()
        tracer.wait(60)


def skip(reason):
    with open(os.environ["SKIP_FILE"], "w") as file:
        file.write(reason)
    sys.exit()


def retry_no_refusals():
    """Has the client raise `unavailable` at once, so that a later try can't hide one."""
    RETRIED_REASONS.clear()


def refusal(send):
    try:
        send()
    except Refused as refused:
        return refused.reason


def raises(error, call):
    """Whether the call raises this very type. A TimeoutError doesn't count as an OSError."""
    try:
        call()
    except error as raised:
        return type(raised) is error
    return False
