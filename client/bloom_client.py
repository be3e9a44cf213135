"""A small client for the registry, written from PROTOCOL.md. It needs only Python's own library."""
import os
import socket
import struct
import time
from array import array
from collections import Counter

REASONS = [None, "malformed", "unavailable", "out_of_order", "registry_full", "over_budget",
           "unknown_node", "bad_position", "underflow", "overflow", "bad_signature"]
RETRIED_REASONS = {"unavailable"}
MASK = (1 << 64) - 1
NO_DIFFERENCE = (), ()
UNDO_POSITIONS = 4096  # in one delta, which makes it about as long as the largest summary


class Refused(Exception):
    def __init__(self, reason, *details):
        super().__init__(reason, *details)
        self.reason, self.details = reason, details
        self.version_in_the_way = details[0] if reason == "out_of_order" and details else None


def siphash(key, data):
    """Returns SipHash-2-4 of the data."""
    k0, k1 = struct.unpack("<QQ", key)
    v = [k0 ^ 0x736F6D6570736575, k1 ^ 0x646F72616E646F6D,
         k0 ^ 0x6C7967656E657261, k1 ^ 0x7465646279746573]

    def rotate(x, bits):
        return (x << bits | x >> 64 - bits) & MASK

    def mix(rounds):
        for _ in range(rounds):
            for a, b, bits, swaps in (0, 1, 13, True), (2, 3, 16, False), (0, 3, 21, False), (2, 1, 17, True):
                v[a] = (v[a] + v[b]) & MASK
                v[b] = rotate(v[b], bits) ^ v[a]
                if swaps:
                    v[a] = rotate(v[a], 32)

    padded = data + bytes(7 - len(data) % 8) + bytes([len(data) % 256])
    for (word,) in struct.iter_unpack("<Q", padded):
        v[3] ^= word
        mix(2)
        v[0] ^= word
    v[2] ^= 0xFF
    mix(4)
    return v[0] ^ v[1] ^ v[2] ^ v[3]


def text_field(text):
    encoded = text.encode()
    return bytes([len(encoded)]) + encoded


def exchange(address, kind, request_id, body, attempts=5):
    """Returns just the body of the reply."""
    return reply_to(address, kind, request_id, body, attempts)[1]


def reply_to(address, kind, request_id, body, attempts=5):
    """Sends a request once a second until it's answered, and returns the reply's kind and body.

    A closed port or `unavailable` counts as a lost reply. After the last attempt, this raises
    TimeoutError, ConnectionRefusedError or Refused, for the way in which that one failed.
    """
    with socket.socket(socket.AF_INET, socket.SOCK_DGRAM) as connection:
        connection.connect(address)
        for _ in range(attempts):
            failure = TimeoutError("the registry didn't answer")
            deadline = time.monotonic() + 1
            try:
                connection.send(b"CB1" + kind + request_id + body)
            except ConnectionError as error:
                failure = error

            # It listens for the whole second, since an earlier attempt may yet be answered.
            while (time_left := deadline - time.monotonic()) > 0:
                connection.settimeout(time_left)
                try:
                    reply = connection.recv(65535)
                except socket.timeout:
                    break
                except ConnectionError as error:
                    failure = error
                    continue
                if reply[4:12] != request_id:
                    continue
                if reply[3:4] != b"R":
                    return reply[3:4], reply[12:]
                failure = Refused(REASONS[reply[12]], *(n for (n,) in struct.iter_unpack(">Q", reply[13:])))
                if failure.reason not in RETRIED_REASONS:
                    raise failure
    raise failure


def query(address, service, datagram_size=1200):
    """Returns the names of all the nodes that may hold the service."""
    nodes = []
    while True:
        body = text_field(service) + text_field(nodes[-1] if nodes else "")
        page = exchange(address, b"Q", os.urandom(8), body.ljust(datagram_size - 12, b"\0"))
        at = 1
        while at < len(page):
            nodes.append(page[at + 1:at + 1 + page[at]].decode())
            at += 1 + page[at]
        if not page[0]:
            return nodes


def clock_version():
    return time.time_ns() // 1000


def difference(before, after):
    """Returns the positions to raise and those to lower, to turn one Counter into the other."""
    return array("H", (after - before).elements()), array("H", (before - after).elements())


class Node:
    """Advertises a node's services. Each update returns the lease, in seconds, once it's accepted.

    A summary or a delta whose call raises an error counts as not made. If the registry applied it
    all the same, the next delta takes it back.

    `size` is that of each of the summary's parts. For another shape, make another Node.
    """

    def __init__(self, address, key, name, size=1024, hash_count=7, parts=1):
        self.address, self.key, self.name = address, key, name
        self.size, self.hash_count, self.parts = size, hash_count, parts
        self.version = clock_version()
        self.accepted_version = 0
        self.has_joined = False
        self.counters = Counter()  # what the calls that returned add up to, by position

        # For each other version that the registry may hold, its difference from those counters.
        self.undos = {}

    def positions(self, services):
        """They run on from each part to the next."""
        positions = []
        for name in map(str.encode, services):
            part = siphash(self.key, b"\xff" + name) % self.parts if self.parts > 1 else 0
            positions += [part * self.size + siphash(self.key, bytes([i]) + name) % self.size
                          for i in range(self.hash_count)]
        return positions

    def send_summary(self, services):
        began = clock_version()
        counters = Counter(self.positions(services))
        parts = [[0] * (self.size + self.size % 2) for _ in range(self.parts)]
        for position, count in counters.items():
            parts[position // self.size][position % self.size] = count
        if max(map(max, parts)) > 15:
            raise ValueError("a counter would pass 15, so widen the filter")
        filters = [struct.pack(">BH", self.hash_count, self.size)
                   + bytes(high << 4 | low for high, low in zip(part[::2], part[1::2]))
                   for part in parts]
        kind = b"S"
        if self.parts > 1:
            kind = b"P"
            filters = [bytes([number, self.parts]) + fields for number, fields in enumerate(filters)]
        undo = difference(counters, self.counters) if self.has_joined else NO_DIFFERENCE
        try:
            lease = self.send_update(kind, *filters, undo=undo)
        except Refused as refused:
            # A leave that was made during this call has the last word.
            version = refused.version_in_the_way
            if version is None or began < version <= clock_version():
                raise
            self.move_past_leave(version)
            lease = self.send_update(kind, *filters, undo=NO_DIFFERENCE)
        self.counters = counters
        return lease

    def send_delta(self, added=(), removed=()):
        """With no arguments, this only renews the lease."""
        ups, downs = self.positions(added), self.positions(removed)
        while True:
            try:
                self.take_back()
                lease = self.send_positions(ups, downs, undo=difference(Counter(ups), Counter(downs)))
                break
            except Refused as refused:
                # Only this client's own versions are built on, and never another process's.
                held = refused.version_in_the_way
                if held not in self.undos or held == self.accepted_version:
                    raise
                self.accepted_version = held
        self.counters.update(ups)
        self.counters.subtract(downs)
        return lease

    def leave(self):
        """Gives up the node's summary and its place, so its lease is 0. A summary joins it again."""
        return self.send_update(b"L", b"")

    def move_past_leave(self, version):
        """Raises Refused if this version is a newer process's, and not that of a leave.

        A leave at version 0 tells which, since it's refused if the node has a summary or parts.
        """
        self.send_signed(b"L", 0, b"")
        self.version, self.has_joined = max(self.version, version), False

    def take_back(self):
        """Undoes a failed call that the registry is known to have applied.

        It sends no summary, which could bring back a node that has left. Counters are lowered
        first, so that every step is within the budget.
        """
        if self.accepted_version not in self.undos:
            return
        if not self.has_joined:
            self.leave()
            return
        ups, downs = self.undos[self.accepted_version]
        while ups or downs:
            room = max(UNDO_POSITIONS - len(downs), 0)
            rest = ups[room:], downs[UNDO_POSITIONS:]
            self.send_positions(ups[:room], downs[:UNDO_POSITIONS], undo=rest)
            ups, downs = self.undos[self.accepted_version] = rest

    def send_positions(self, ups, downs, undo):
        change = struct.pack(">Q", self.accepted_version)
        for positions in ups, downs:
            change += struct.pack(f">H{len(positions)}H", len(positions), *positions)
        return self.send_update(b"D", change, undo=undo)

    def send_update(self, kind, *changes, rounds=5, undo=None):
        """Sends a datagram for each change, all with one new version, until one is accepted.

        If the last part is still left waiting, the registry has dropped earlier ones, as it does
        when a lease ends. They're then all sent again. After the last round, this raises
        TimeoutError. If it raises anything, and the update may yet be applied, `undo` is kept.
        """
        self.version += 1
        if undo:
            self.undos[self.version] = undo
        for change in changes * rounds:
            try:
                reply_kind, lease = self.send_signed(kind, self.version, change)
            except Refused as refused:
                if refused.reason in ("unknown_node", "registry_full"):
                    self.has_joined = False
                # A late copy may find a place, but would meet any other refusal again.
                if refused.reason not in ("unavailable", "registry_full"):
                    self.undos.pop(self.version, None)
                raise
            if reply_kind == b"A":
                self.accepted_version, self.has_joined = self.version, kind != b"L"
                if self.has_joined:
                    self.undos = {}
                return int.from_bytes(lease, "big") / 1000
        raise TimeoutError("the registry never had all of the parts at once")

    def send_signed(self, kind, version, change):
        body = text_field(self.name) + struct.pack(">Q", version) + change
        signature = struct.pack(">Q", siphash(self.key, kind + body))
        return reply_to(self.address, kind, signature, body)
