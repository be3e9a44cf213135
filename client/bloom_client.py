"""A small client for the registry, written from PROTOCOL.md. It needs only Python's own library."""
import os
import socket
import struct
import time

REASONS = [None, "malformed", "unavailable", "out_of_order", "registry_full", "over_budget",
           "unknown_node", "bad_position", "underflow", "overflow", "bad_signature"]
RETRIED_REASONS = {"unavailable"}
MASK = (1 << 64) - 1


class Refused(Exception):
    def __init__(self, reason, *details):
        super().__init__(reason, *details)
        self.reason, self.details = reason, details


def siphash(key, data):
    """Returns SipHash-2-4 of the data."""
    k0, k1 = struct.unpack("<QQ", key)
    v = [k0 ^ 0x736F6D6570736575, k1 ^ 0x646F72616E646F6D,
         k0 ^ 0x6C7967656E657261, k1 ^ 0x7465646279746573]

    def rotate(x, bits):
        return (x << bits | x >> 64 - bits) & MASK

    def mix(rounds):
        for _ in range(rounds):
            for a, b, bits, swaps in (0, 1, 13, True), (2, 3, 16, False), (0, 3, 21, False), (2, 1, 17, True):
                v[a] = (v[a] + v[b]) & MASK
                v[b] = rotate(v[b], bits) ^ v[a]
                if swaps:
                    v[a] = rotate(v[a], 32)

    padded = data + bytes(7 - len(data) % 8) + bytes([len(data) % 256])
    for (word,) in struct.iter_unpack("<Q", padded):
        v[3] ^= word
        mix(2)
        v[0] ^= word
    v[2] ^= 0xFF
    mix(4)
    return v[0] ^ v[1] ^ v[2] ^ v[3]


def text_field(text):
    encoded = text.encode()
    return bytes([len(encoded)]) + encoded


def exchange(address, kind, request_id, body, attempts=5):
    """Returns just the body of the reply."""
    return reply_to(address, kind, request_id, body, attempts)[1]


def reply_to(address, kind, request_id, body, attempts=5):
    """Sends a request once a second until it's answered, and returns the reply's kind and body.

    A closed port or `unavailable` counts as a lost reply. After the last attempt, this raises
    TimeoutError, ConnectionRefusedError or Refused, for the way in which that one failed.
    """
    with socket.socket(socket.AF_INET, socket.SOCK_DGRAM) as connection:
        connection.connect(address)
        for _ in range(attempts):
            failure = TimeoutError("the registry didn't answer")
            deadline = time.monotonic() + 1
            try:
                connection.send(b"CB1" + kind + request_id + body)
            except ConnectionError as error:
                failure = error

            # It listens for the whole second, since an earlier attempt may yet be answered.
            while (time_left := deadline - time.monotonic()) > 0:
                connection.settimeout(time_left)
                try:
                    reply = connection.recv(65535)
                except socket.timeout:
                    break
                except ConnectionError as error:
                    failure = error
                    continue
                if reply[4:12] != request_id:
                    continue
                if reply[3:4] != b"R":
                    return reply[3:4], reply[12:]
                failure = Refused(REASONS[reply[12]], *(n for (n,) in struct.iter_unpack(">Q", reply[13:])))
                if failure.reason not in RETRIED_REASONS:
                    raise failure
    raise failure


def query(address, service, datagram_size=1200):
    """Returns the names of all the nodes that may hold the service."""
    nodes = []
    while True:
        body = text_field(service) + text_field(nodes[-1] if nodes else "")
        page = exchange(address, b"Q", os.urandom(8), body.ljust(datagram_size - 12, b"\0"))
        at = 1
        while at < len(page):
            nodes.append(page[at + 1:at + 1 + page[at]].decode())
            at += 1 + page[at]
        if not page[0]:
            return nodes


class Node:
    """Advertises a node's services. Each update returns the lease, in seconds, once it's accepted.

    `size` is that of each of the summary's parts.
    """

    def __init__(self, address, key, name, size=1024, hash_count=7, parts=1):
        self.address, self.key, self.name = address, key, name
        self.size, self.hash_count, self.parts = size, hash_count, parts
        self.version = time.time_ns() // 1000
        self.accepted_version = 0

    def positions(self, services):
        """They run on from each part to the next."""
        positions = []
        for name in map(str.encode, services):
            part = siphash(self.key, b"\xff" + name) % self.parts if self.parts > 1 else 0
            positions += [part * self.size + siphash(self.key, bytes([i]) + name) % self.size
                          for i in range(self.hash_count)]
        return positions

    def send_summary(self, services):
        parts = [[0] * (self.size + self.size % 2) for _ in range(self.parts)]
        for position in self.positions(services):
            parts[position // self.size][position % self.size] += 1
        if max(map(max, parts)) > 15:
            raise ValueError("a counter would pass 15, so widen the filter")
        filters = [struct.pack(">BH", self.hash_count, self.size)
                   + bytes(high << 4 | low for high, low in zip(counters[::2], counters[1::2]))
                   for counters in parts]
        if self.parts == 1:
            return self.send_update(b"S", *filters)
        return self.send_update(b"P", *(bytes([number, self.parts]) + fields
                                        for number, fields in enumerate(filters)))

    def send_delta(self, added=(), removed=()):
        """With no arguments, this only renews the lease."""
        change = struct.pack(">Q", self.accepted_version)
        for positions in self.positions(added), self.positions(removed):
            change += struct.pack(f">H{len(positions)}H", len(positions), *positions)
        return self.send_update(b"D", change)

    def leave(self):
        """Gives up the node's summary and its place, so its lease is 0. A summary joins it again."""
        return self.send_update(b"L", b"")

    def send_update(self, kind, *changes, rounds=5):
        """Sends a datagram for each change, all with one new version, until one is accepted.

        If the last part is still left waiting, the registry has dropped earlier ones, as it does
        when a lease ends. They're then all sent again. After the last round, this raises
        TimeoutError.
        """
        self.version += 1
        for change in changes * rounds:
            body = text_field(self.name) + struct.pack(">Q", self.version) + change
            signature = struct.pack(">Q", siphash(self.key, kind + body))
            reply_kind, lease = reply_to(self.address, kind, signature, body)
            if reply_kind == b"A":
                self.accepted_version = self.version
                return int.from_bytes(lease, "big") / 1000
        raise TimeoutError("the registry never had all of the parts at once")
