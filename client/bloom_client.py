"""A small client for the registry, written from PROTOCOL.md. It needs only Python's own library.

A node advertises its services by a `Node`, and anyone can `query` for them. Both may raise `Refused`.
"""
import contextlib
import os
import socket
import struct
import time
from array import array
from collections import Counter

REASONS = [None, "malformed", "unavailable", "out_of_order", "registry_full", "over_budget",
           "unknown_node", "bad_position", "underflow", "overflow", "bad_signature"]
RETRIED_REASONS = {"unavailable"}
MASK = (1 << 64) - 1
PART_ROUNDS = 5
UNDO_POSITIONS = 4096  # in one delta, which makes it about as long as the largest summary


class Refused(Exception):
    def __init__(self, reason, *details):
        super().__init__(reason, *details)
        self.reason, self.details = reason, details
        self.version_in_the_way = details[0] if reason == "out_of_order" and details else None


def siphash(key, data):
    """Returns SipHash-2-4 of the data."""
    k0, k1 = struct.unpack("<QQ", key)
    v = [k0 ^ 0x736F6D6570736575, k1 ^ 0x646F72616E646F6D,
         k0 ^ 0x6C7967656E657261, k1 ^ 0x7465646279746573]

    def rotate(x, bits):
        return (x << bits | x >> 64 - bits) & MASK

    def mix(rounds):
        for _ in range(rounds):
            for a, b, bits, swaps in (0, 1, 13, True), (2, 3, 16, False), (0, 3, 21, False), (2, 1, 17, True):
                v[a] = (v[a] + v[b]) & MASK
                v[b] = rotate(v[b], bits) ^ v[a]
                if swaps:
                    v[a] = rotate(v[a], 32)

    padded = data + bytes(7 - len(data) % 8) + bytes([len(data) % 256])
    for (word,) in struct.iter_unpack("<Q", padded):
        v[3] ^= word
        mix(2)
        v[0] ^= word
    v[2] ^= 0xFF
    mix(4)
    return v[0] ^ v[1] ^ v[2] ^ v[3]


def part_number(key, name, parts):
    """Returns which of a summary's parts holds the service whose name is these bytes."""
    return siphash(key, b"\xff" + name) % parts if parts > 1 else 0


def text_field(text):
    encoded = text.encode()
    return bytes([len(encoded)]) + encoded


def reply_to(address, kind, request_id, body, attempts=5):
    """Sends a request once a second until it's answered, and returns the reply's kind and body.

    A closed port or `unavailable` counts as a lost reply. After the last attempt, this raises
    TimeoutError, ConnectionRefusedError or Refused, for the way in which that one failed.
    """
    with socket.socket(socket.AF_INET, socket.SOCK_DGRAM) as connection:
        connection.connect(address)
        for _ in range(attempts):
            failure = TimeoutError("the registry didn't answer")
            deadline = time.monotonic() + 1
            try:
                connection.send(b"CB1" + kind + request_id + body)
            except ConnectionError as error:
                failure = error

            # It listens for the whole second, since an earlier attempt may yet be answered.
            while (time_left := deadline - time.monotonic()) > 0:
                connection.settimeout(time_left)
                try:
                    reply = connection.recv(65535)
                except socket.timeout:
                    break
                except ConnectionError as error:
                    failure = error
                    continue
                if reply[4:12] != request_id:
                    continue
                if reply[3:4] != b"R":
                    return reply[3:4], reply[12:]
                failure = Refused(REASONS[reply[12]], *(n for (n,) in struct.iter_unpack(">Q", reply[13:])))
                if failure.reason not in RETRIED_REASONS:
                    raise failure
    raise failure


def query(address, service, datagram_size=1200):
    """Returns the names of all the nodes that may hold the service."""
    nodes = []
    while True:
        body = text_field(service) + text_field(nodes[-1] if nodes else "")
        _, page = reply_to(address, b"Q", os.urandom(8), body.ljust(datagram_size - 12, b"\0"))
        at = 1
        while at < len(page):
            nodes.append(page[at + 1:at + 1 + page[at]].decode())
            at += 1 + page[at]
        if not page[0]:
            return nodes


def clock_version():
    return time.time_ns() // 1000


def _lease_seconds(accepted_body):
    return int.from_bytes(accepted_body, "big") / 1000


def _difference(before, after):
    """Returns the positions to raise and those to lower, to turn one Counter into the other."""
    return array("H", (after - before).elements()), array("H", (before - after).elements())


class _Ledger:
    """Keeps track of what the registry should hold for a node, and what it may hold instead.

    It should hold what the calls that returned add up to. But it may have applied a call that
    failed. So each version that's in doubt has an *undo*, which is the positions to raise and those
    to lower to take it back.
    """

    def __init__(self):
        self.base = 0  # the version that the registry was last known to hold
        self.has_joined = False  # whether it should hold a summary at all
        self._counters = Counter()  # that summary, by position
        self._undos = {}  # by version

    def undo_for_summary(self, counters):
        """A node's first summary is taken back by a leave, and so needs no positions."""
        return _difference(counters, self._counters) if self.has_joined else ((), ())

    def undo_for_base(self):
        """Returns None unless the base comes from a call that failed."""
        return self._undos.get(self.base)

    @contextlib.contextmanager
    def sending(self, version, undo):
        """Keeps a summary or a delta in doubt, until it's accepted or is refused for good."""
        self._undos[version] = undo
        try:
            yield
        except Refused as refused:
            if refused.reason in ("unknown_node", "registry_full"):
                self.has_joined = False
            # An `unavailable` update may have been applied. A late copy may find a place, but would
            # meet any other refusal again.
            if refused.reason not in ("unavailable", "registry_full"):
                self._undos.pop(version, None)
            raise
        self.base, self.has_joined, self._undos = version, True, {}

    def try_rebase(self, version):
        """Makes this version the base, if it's one in doubt, and so isn't another process's."""
        if version not in self._undos or version == self.base:
            return False
        self.base = version
        return True

    def note_rest_of_undo(self, undo):
        self._undos[self.base] = undo

    def note_summary(self, counters):
        self._counters = counters

    def note_delta(self, ups, downs):
        self._counters.update(ups)
        self._counters.subtract(downs)

    def note_leave(self, version):
        self.base, self.has_joined = version, False

    def note_leave_by_another(self):
        self.has_joined = False


class Node:
    """Advertises a node's services, by `send_summary`, `send_delta` and `leave`.

    Each of those returns the lease, in seconds, once it's accepted. A summary or a delta whose call
    raises an error counts as not made. If the registry applied it all the same, the next delta
    takes it back.

    `size` is that of each of the summary's parts. For another shape, make another Node.
    """

    def __init__(self, address, key, name, size=1024, hash_count=7, parts=1):
        self.address, self.key, self.name = address, key, name
        self.size, self.hash_count, self.parts = size, hash_count, parts
        self.version = clock_version()  # the last that was used
        self._ledger = _Ledger()

    def send_summary(self, services):
        """Joins the registry with these services, or replaces those that the node had."""
        began = clock_version()
        counters = Counter(self._positions(services))
        filters = self._packed_filters(counters)
        try:
            lease = self._send_filters(filters, self._ledger.undo_for_summary(counters))
        except Refused as refused:
            # A leave that was made during this call has the last word.
            version = refused.version_in_the_way
            if version is None or began < version <= clock_version():
                raise
            self._move_past_leave(version)
            lease = self._send_filters(filters, self._ledger.undo_for_summary(counters))
        self._ledger.note_summary(counters)
        return lease

    def send_delta(self, added=(), removed=()):
        """Adds and removes services. With no arguments, this only renews the lease."""
        ups, downs = self._positions(added), self._positions(removed)
        while True:
            try:
                self._take_back()
                lease = self._send_positions(ups, downs, _difference(Counter(ups), Counter(downs)))
                break
            except Refused as refused:
                if not self._ledger.try_rebase(refused.version_in_the_way):
                    raise
        self._ledger.note_delta(ups, downs)
        return lease

    def leave(self):
        """Gives up the node's summary and its place, so its lease is 0. A summary joins it again."""
        version = self._next_version()
        lease = self._send_one(b"L", version, b"")
        self._ledger.note_leave(version)
        return lease

    def _positions(self, services):
        """They run on from each part to the next."""
        positions = []
        for name in map(str.encode, services):
            first = part_number(self.key, name, self.parts) * self.size
            positions += [first + siphash(self.key, bytes([i]) + name) % self.size
                          for i in range(self.hash_count)]
        return positions

    def _packed_filters(self, counters):
        """Returns the fields of each part's filter."""
        parts = [[0] * (self.size + self.size % 2) for _ in range(self.parts)]
        for position, count in counters.items():
            parts[position // self.size][position % self.size] = count
        if max(map(max, parts)) > 15:
            raise ValueError("a counter would pass 15, so widen the filter")
        return [struct.pack(">BH", self.hash_count, self.size)
                + bytes(high << 4 | low for high, low in zip(part[::2], part[1::2]))
                for part in parts]

    def _move_past_leave(self, version):
        """Raises Refused if this version is a newer process's, and not that of a leave.

        A leave at version 0 tells which, since it's refused if the node has a summary or parts.
        """
        self._send_one(b"L", 0, b"")
        self.version = max(self.version, version)
        self._ledger.note_leave_by_another()

    def _take_back(self):
        """Undoes a failed call that the registry is known to have applied.

        It sends no summary, which could bring back a node that has left. Counters are lowered
        first, so that every step is within the budget.
        """
        undo = self._ledger.undo_for_base()
        if undo is None:
            return
        if not self._ledger.has_joined:
            self.leave()
            return
        ups, downs = undo
        while ups or downs:
            room = max(UNDO_POSITIONS - len(downs), 0)
            rest = ups[room:], downs[UNDO_POSITIONS:]
            self._send_positions(ups[:room], downs[:UNDO_POSITIONS], undo=rest)
            self._ledger.note_rest_of_undo(rest)
            ups, downs = rest

    def _next_version(self):
        self.version += 1
        return self.version

    def _send_filters(self, filters, undo):
        version = self._next_version()
        with self._ledger.sending(version, undo):
            if self.parts > 1:
                return self._send_parts(version, filters)
            return self._send_one(b"S", version, filters[0])

    def _send_positions(self, ups, downs, undo):
        fields = struct.pack(">Q", self._ledger.base)
        for positions in ups, downs:
            fields += struct.pack(f">H{len(positions)}H", len(positions), *positions)
        version = self._next_version()
        with self._ledger.sending(version, undo):
            return self._send_one(b"D", version, fields)

    def _send_parts(self, version, filters):
        """Sends the parts in turn, until one is accepted.

        If the last is still left waiting, the registry has dropped earlier ones, as it does when a
        lease ends. They're then all sent again. After the last round, this raises TimeoutError.
        """
        parts = [bytes([number, self.parts]) + fields for number, fields in enumerate(filters)]
        for fields in parts * PART_ROUNDS:
            reply_kind, body = self._send_signed(b"P", version, fields)
            if reply_kind == b"A":
                return _lease_seconds(body)
        raise TimeoutError("the registry never had all of the parts at once")

    def _send_one(self, kind, version, fields):
        """Sends an update that's a single datagram, and so is never left waiting."""
        _, body = self._send_signed(kind, version, fields)
        return _lease_seconds(body)

    def _send_signed(self, kind, version, fields):
        body = text_field(self.name) + struct.pack(">Q", version) + fields
        signature = struct.pack(">Q", siphash(self.key, kind + body))
        return reply_to(self.address, kind, signature, body)
