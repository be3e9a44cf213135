# Counting Bloom service registry
A UDP server that tells clients which nodes may hold a service. Each node sends a counting Bloom filter of its service names, either whole or as increments and decrements. The registry refuses a summary that's too full to be useful, with the reason, and drops a node that stays silent past its lease. Summaries and leases are kept across restarts.

[PROTOCOL.md](PROTOCOL.md) has the datagrams, and [NOTES.md](NOTES.md) has the rules and the open questions.

## Running it
Build it with `stet build`. The registry and its nodes share a key of 32 hex digits. Keep it for later starts, since a new key drops every summary.

```sh
export REGISTRY_KEY=$(python3 -c 'import secrets; print(secrets.token_hex(16))')
tmp/main --listen 127.0.0.1:7400 &
```

| Option | Default | |
|-|-|-|
| `--listen HOST:PORT` | required | Where to receive datagrams |
| `--data PATH` | `data` | The folder that holds the registry |
| `--budget N` | `0.01` | The highest estimated false-positive rate that a summary may have |
| `--lease TIME` | `30s` | How long a silent node stays listed, from `1s` to `720h` |
| `--max-nodes N` | `10000` | How many nodes may be listed at once |

Once it prints `listening on …`, try it with the small Python client:

```sh
PYTHONPATH=client python3 - <<'END'
import os
from bloom_client import Node, query

registry = ("127.0.0.1", 7400)
node = Node(registry, bytes.fromhex(os.environ["REGISTRY_KEY"]), "worker-1")
node.send_summary(["mail", "dns"])
node.send_delta(added=["web"], removed=["dns"])
print(query(registry, "web"), query(registry, "dns"))  # ['worker-1'] []
END
```

Refused updates are logged to standard error, with their node and reason. SIGTERM stops the server. Stop it that way before an upgrade, since a new build won't replay the log that a killed one left.

Updates are signed, but anyone who can reach the port can query, and nothing is encrypted. So run it on the fleet's own network. With 10,000 nodes that each have the largest filter, it takes about 210 MB of memory, and a query takes about 0.1 ms.

## What's proved
These are about the filter and the registry (src/filter.stet and src/registry.stet), for every input.
- A delta that would take a counter below 0 or above 15 is refused. A refused or repeated update changes nothing but the lease, and no update changes another node.
- Any other update is accepted and stored exactly, if it comes in its turn, is within the filter's size and the budget, and there's room for its node. While a node is listed, its summary is only replaced by one with a higher version.
- No stored summary is over the budget, even after the budget is lowered. The estimate is never below `(share of counters in use) ^ (hash count)`, and is above it by at most 16 trillionths.
- A filter matches every service that was added to it and not removed, provided that the node counts its positions as PROTOCOL.md says, and removes only what it holds.
- A query's pages list exactly the nodes whose filters match and whose leases haven't ended. Clearing out expired nodes removes no others.
- A position is always below the filter's size.

## What's only tested
- Reading and writing datagrams, hashing names, checking signatures, and that no reply to a query is longer than the query.
- That the server gives the registry the right request, settings and time, and logs refusals.
- That an accepted update survives a crash, a power failure or a full disk, and that racing deltas keep the counters in bounds. Those run in simulation.
- The built server, with an independent client, at 10,000 nodes and with the largest datagrams.
