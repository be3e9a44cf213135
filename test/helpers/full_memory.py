"""Fills the built server's memory with nodes, and checks that it still serves them."""
from concurrent.futures import ThreadPoolExecutor

from bloom_client import Node, query
from built_server import ADDRESS, KEY, refusal


def is_refused(node):
    """Sends a summary that holds no services. Only a lack of memory may refuse it."""
    reason = refusal(lambda: node.send_summary([]))
    assert reason in (None, "unavailable"), reason
    return reason is not None


def fill_memory(prefix, size, parts=1, after_joining=lambda node: None, refusals_in_a_row=20):
    """Adds nodes until memory is short, and returns those that got in.

    The engine's own buffers come and go, so there may be room again just after a refusal.
    """
    nodes = []
    for number in range(10_000):
        node = Node(ADDRESS, KEY, f"{prefix}-{number:05}", size=size, hash_count=2, parts=parts)
        if all(is_refused(node) for _ in range(refusals_in_a_row)):
            return nodes
        nodes.append(node)
        after_joining(node)
    raise AssertionError("memory was never short")


def check_deltas_are_taken(nodes, service):
    with ThreadPoolExecutor(8) as pool:
        list(pool.map(lambda node: node.send_delta(added=[service]), nodes))
    assert query(ADDRESS, service) == [node.name for node in nodes]
