"""Builds single datagrams, for requests that the client's calls can't make."""
import struct

from bloom_client import Refused, reply_to, siphash, text_field
from built_server import ADDRESS, KEY


def summary(name, version, counters, hash_count=1):
    return _update(b"S", name, version, _filter_fields(counters, hash_count))


def empty_part(node, version, number):
    """Returns a part that holds no services, with this Node's name and shape."""
    fields = bytes([number, node.parts]) + _filter_fields([0] * node.size, node.hash_count)
    return _update(b"P", node.name, version, fields)


def delta(name, version, base, ups=(), downs=()):
    fields = struct.pack(f">QH{len(ups)}HH{len(downs)}H", base, len(ups), *ups, len(downs), *downs)
    return _update(b"D", name, version, fields)


def leave(name, version):
    return _update(b"L", name, version, b"")


def query(service, size):
    return (b"CB1Q" + bytes(8) + text_field(service)).ljust(size, b"\0")


def forged_summary(size):
    return b"CB1S".ljust(size, b"\0")


def split(datagram):
    """Returns the kind, the id and the body of a request or a reply."""
    return datagram[3:4], datagram[4:12], datagram[12:]


def send(update):
    """Sends it as the client would. Returns "accepted", "waiting" or the reason that it's refused."""
    try:
        kind, _ = reply_to(ADDRESS, *split(update))
    except Refused as refused:
        return refused.reason
    return {b"A": "accepted", b"W": "waiting"}[kind]


def _update(kind, name, version, fields):
    body = text_field(name) + struct.pack(">Q", version) + fields
    return b"CB1" + kind + struct.pack(">Q", siphash(KEY, kind + body)) + body


def _filter_fields(counters, hash_count):
    pairs = zip(counters[::2], counters[1::2] + [0])
    return struct.pack(">BH", hash_count, len(counters)) + bytes(high << 4 | low for high, low in pairs)
