"""Starts and stops the built server, for the scripts in test/."""
import contextlib
import os
import signal
import subprocess

from bloom_client import RETRIED_REASONS, Refused

KEY = bytes(range(16))
ADDRESS = ("127.0.0.1", int(os.environ["PORT"]))


class FailedStart(Exception):
    """The server exited without printing `listening on`."""

    def __init__(self, status):
        super().__init__(status)
        self.status = status


@contextlib.contextmanager
def server(*options, environment={}, stop=signal.SIGTERM, log=None):
    command = [os.environ["PROGRAM"], "--listen", "%s:%d" % ADDRESS, *options]
    environment = {**os.environ, **environment, "REGISTRY_KEY": KEY.hex()}
    process = subprocess.Popen(command, env=environment, stdout=subprocess.PIPE, stderr=log)
    try:
        first_line = process.stdout.readline()
        if not first_line:
            raise FailedStart(process.wait(60))
        assert first_line.startswith(b"listening")
        yield process
        process.send_signal(stop)
        assert process.wait(60) == (0 if stop == signal.SIGTERM else -stop)
    finally:
        process.kill()


def retry_no_refusals():
    """Has the client raise `unavailable` at once, so that a later try can't hide one."""
    RETRIED_REASONS.clear()


def refusal(send):
    try:
        send()
    except Refused as refused:
        return refused.reason
