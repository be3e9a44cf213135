# Counting Bloom service registry
A UDP server that tells clients which nodes may hold a service. Each node sends a counting Bloom filter of its service names, either whole or as increments and decrements. The registry refuses a summary that's too full to be useful, with the reason, and drops a node that stays silent past its lease. Summaries are kept across restarts, and the time that the registry is down or can't write doesn't count against a lease.

[PROTOCOL.md](PROTOCOL.md) has the datagrams, and [NOTES.md](NOTES.md) has the rules and the open questions.

## Running it
Build it with `stet build`. The registry and its nodes share a key of 32 hex digits. Keep it for later starts, since a start that succeeds with a new key drops every summary.

```sh
export REGISTRY_KEY=$(python3 -c 'import secrets; print(secrets.token_hex(16))')
tmp/main --listen 127.0.0.1:7400 &
```

| Option | Default | |
|-|-|-|
| `--listen HOST:PORT` | required | Where to receive datagrams |
| `--data PATH` | `data` | The folder that holds the registry |
| `--budget N` | `0.01` | The highest estimated false-positive rate that a summary may have |
| `--lease TIME` | `30s` | How long a silent node stays listed, from `1s` to `720h` |
| `--max-nodes N` | `10000` | How many nodes may be listed at once |

Once it prints `listening on …`, try it with the small Python client:

```sh
PYTHONPATH=client python3 - <<'END'
import os
from bloom_client import Node, query

registry = ("127.0.0.1", 7400)
node = Node(registry, bytes.fromhex(os.environ["REGISTRY_KEY"]), "worker-1")
node.send_summary(["mail", "dns"])
node.send_delta(added=["web"], removed=["dns"])
print(query(registry, "web"), query(registry, "dns"))  # ['worker-1'] []
END
```

If a reply is lost, the server is down or it answers `unavailable`, the client sends the same datagram again a second later. After five tries, it raises an error for the last failure. Any other refusal raises `Refused` at once.

Refused updates are logged to standard error, with their node and reason. SIGTERM stops the server. Stop it that way before an upgrade or a rollback, since another build won't replay the log that a killed one left, unless you set `DATA_NEW_RULES=1` for that start. After a change of `--lease`, older builds can't open the data until each node has sent an update or dropped out.

Updates are signed, but anyone who can reach the port can query, and nothing is encrypted. So run it on the fleet's own network, where these two limits remain:
- Someone who has captured a node's last accepted update can keep it listed after it has died, by replaying that, with no key. A newer update that was refused does the same.
- A flood of queries can crowd out heartbeats, so that live nodes drop out. With 10,000 nodes, 10,000 queries a second were fine, and 50,000 made some heartbeats time out. It takes fewer for a service that few nodes hold: for one that 1 in 100 held, 2,000 a second were fine, 10,000 cost about a tenth of the heartbeats, and 50,000 over half.

With 10,000 nodes that each have the largest filter, it runs within 256 MB of memory, though it uses up to 400 MB if it may, and a query takes about 0.6 ms. Its memory limit is the container's or the machine's, unless you set one, as in `STET_MEMORY=512M`. If that's too low for the saved summaries, it says so and exits with status 1.

## What's proved
These hold for every input.

**Updates** (src/filter.stet and src/registry.stet)
- A delta that would take a counter below 0 or above 15 is refused. An update whose version isn't above the stored one changes nothing, unless it's the exact repeat of the last. That, or any other refused update, only renews the lease. No update changes another node.
- Any other update is accepted and stored exactly, if it comes in its turn, is within the filter's size and the budget, and there's room and memory for it. While a node is listed, its summary is only replaced by one with a higher version. A full registry takes no new node. With no memory to spare, no node is added and no filter is widened, but every other update is treated as usual.
- Each reason that the registry gives is true, and so are its details: the stored version, the rate and the budget, or a position that really is outside the filter, or would underflow or overflow. If several reasons are true, which one it gives isn't proved.
- No stored summary is over the budget, even after the budget is lowered. The estimate is never below `(share of counters in use) ^ (hash count)`, and is above it by at most 16 trillionths.
- A position is always below the filter's size.

**Queries** (src/registry.stet and src/paging.stet)
- A page's names are in byte order, each once. It says that there's more exactly when a candidate is left, and then some candidate that's left wouldn't have fitted in the query's length or in 4,096 bytes.
- If the registry and the time stay the same, a client that follows the pages reaches the last, and gets exactly the nodes whose filters match and whose leases haven't ended. Clearing out expired nodes removes no others.

**A held service is listed** (src/history.stet). Once a node's update has been accepted, a client that follows the pages to the last within that lease gets the node's name, for each service that the node held then and hasn't removed since. That's so whatever came before, and whatever comes in between: other nodes' updates, its own repeated, late or refused ones, clearing out, the ends of outages, and restarts from a snapshot. It assumes that:
- the updates in the node's name count its services' positions as PROTOCOL.md says, remove only what it holds, and never use one version for two different sets of services;
- during that lease, the key and the budget aren't changed, `--lease` isn't lowered, and the clock isn't set back to before the update.

**Outages** (src/registry.stet and src/engine.stet). Ending an outage keeps exactly the nodes that were listed when it began, with their summaries and versions. Each gets the whole lease that it was last given, unless it had longer left. Such a node is also still listed after any update that it sends during the outage. Telling when an outage begins and ends is only tested.

**Starts** (src/main.stet). Until it has printed `listening on`, the server logs no command that changes the registry. That the engine's loading and last snapshot lose nothing is only tested.

**Snapshots** (src/registry.stet). Restoring a snapshot's rows gives back the same settings, and each node's counters, version, last update id and lease. The rows' trip to the disk and back is only tested.

**Replies** (src/protocol.stet, src/engine.stet and src/main.stet)
- Each reply has the bytes that PROTOCOL.md gives for its lease, its page, or its reason and details. The page that the registry finds for a query, or a refusal of one, is no longer than the query.
- An update is only read if its id is the signature that the server works out for it. The server only writes `accepted` after it has passed that update to the engine, and the engine has accepted it. The command that it logs holds that same update.

The registry's proofs take the time, a service's hashes and the order of commands as given. They don't cover the engine, which is the library that logs the commands and runs them.

## What's checked at run time
The ranges of sizes, counters and hash counts, and the characters of names, are checked as a datagram or a saved row is read.

## What's only tested
- Reading a request's fields, and hashing names and signatures.
- That requests in progress take turns within their part of the memory. What each one needs is an estimate.
- That the server gives the registry the right query, settings and time, tells it when memory is short, sends the registry's answer back to the sender, and logs refusals.
- That through stops, crashes and disks that are full, fail or hang, a node that keeps sending stays listed, and a silent one drops out on time. Those run in simulation, and test/full_disk.py stops the built server's writes.
- That an accepted update survives a crash, a power failure, a full disk or an upgrade. Those run the real server in simulation.
- That racing deltas on the real server form one history and keep the counters in bounds, with crashes and disk faults too.
- The built server, with an independent client, at 10,000 nodes and with the largest datagrams (test/run.py).
- That with its memory full, the built server refuses new nodes, takes listed nodes' summaries and deltas, answers queries and restarts (test/memory.py).
- That under a lower memory limit, it either answers or exits with an error (test/low_limit.py).
- The Python client's retries (test/retries.py).
- That a flood of any kind of request doesn't use up its memory (test/flood.py).
