# Counting Bloom service registry
A UDP server that tells clients which nodes may hold a service. Each node sends a counting Bloom filter of its service names, either whole or as increments and decrements. A node with many services may split its summary into parts. The registry refuses a summary that's too full to be useful, with the reason, and drops a node that leaves, or stays silent past its lease. Summaries are kept across restarts, and an [outage](#outages) doesn't count against a lease.

[PROTOCOL.md](PROTOCOL.md) has the datagrams, and [NOTES.md](NOTES.md) has the rules and the open questions.

## Running it
Build it with `stet build`. The registry and its nodes share a key of 32 hex digits. Keep it for later starts, since a start that succeeds with a new key drops every summary.

```sh
export REGISTRY_KEY=$(python3 -c 'import secrets; print(secrets.token_hex(16))')
tmp/main --listen 127.0.0.1:7400 &
```

| Option | Default | |
|-|-|-|
| `--listen HOST:PORT` | required | Where to receive datagrams |
| `--data PATH` | `data` | The folder that holds the registry |
| `--budget N` | `0.01` | The highest estimated false-positive rate that a summary, or each of its parts, may have |
| `--lease TIME` | `30s` | How long a silent node stays listed, from `1s` to `720h` |
| `--max-nodes N` | `10000` | How many nodes may be listed, or have parts waiting, at once |

Once it prints `listening on …`, try it with the small Python client:

```sh
PYTHONPATH=client python3 - <<'END'
import os
from bloom_client import Node, query

registry = ("127.0.0.1", 7400)
node = Node(registry, bytes.fromhex(os.environ["REGISTRY_KEY"]), "worker-1")
node.send_summary(["mail", "dns"])
node.send_delta(added=["web"], removed=["dns"])
print(query(registry, "web"), query(registry, "dns"))  # ['worker-1'] []
node.leave()
print(query(registry, "web"))  # []
END
```

Call `leave()` when a node shuts down, once it has stopped sending updates. It's then no longer listed, and its place is free for its replacement. It may join again straight away, by `send_summary`, even after a script's leave. A shutdown script can make a `Node` of its own with the same name, and needn't care whether the lease has run out. Its version comes from the clock, so the leave is refused as `out_of_order` if that's behind the node's version.

The registry remembers a leave's version for a lease, so that a late copy of a summary can't bring the node back. That takes about 100 bytes, and no place under `--max-nodes`. While memory is short, from 2 MB below 70% of its limit, the leave of a node that it doesn't know is accepted, but isn't remembered.

One filter takes about 1,700 services at most. For more, split the summary into 2 to 64 parts, with at most 65,536 counters in all. `Node(registry, key, "big", size=2048, parts=32)` takes 5,000, in datagrams of about 1 KB. The node keeps its one name, and its old summary is used until every part has come. `send_summary` only returns once the new one is accepted. If the registry has dropped parts meanwhile, it sends them all again, and raises `TimeoutError` after five rounds.

If a reply is lost, the server is down or it answers `unavailable`, the client sends the same datagram again a second later. After five tries, it raises an error for the last failure. Any other refusal raises `Refused` at once.

A summary or a delta whose call raises an error counts as not made, so you may repeat it or forget it. The registry may have applied it, and shows it until the next delta, which takes it back first. A delta never joins a node again, so call `send_summary` if it raises `unknown_node`.

Refused updates are logged to standard error, with their node and reason. SIGTERM stops the server. Stop it that way before an upgrade or a rollback, since another build won't replay the log that a killed one left, unless you set `DATA_NEW_RULES=1` for that start. A log from before leaves were remembered then runs by today's rules, so a node that had just joined again below its leave's version has to send its summary again. After a change of `--lease`, older builds can't open the data until each node has sent an update or dropped out. Builds from before parts can't open it while any node has a split summary or waiting parts. Builds from before leaves don't answer one, and those that don't remember leaves can't open the data until a lease after the last.

Updates are signed, but anyone who can reach the port can query, and nothing is encrypted. So run it on the fleet's own network, where these two limits remain:
- Someone who has captured a node's last accepted update can keep it listed after it has died, by replaying that, with no key. A newer update that was refused does the same, and so does a part that's waiting. Replaying a summary also lists a node again, once a lease has passed since it left.
- A flood of queries can crowd out heartbeats, so that live nodes drop out. With 10,000 nodes, 10,000 queries a second were fine, and 50,000 made some heartbeats time out. It takes fewer for a service that few nodes hold: for one that 1 in 100 held, 2,000 a second were fine, 10,000 cost about a tenth of the heartbeats, and 50,000 over half.

With 10,000 nodes that each have the largest filter, it runs within 256 MB of memory, though it uses up to 400 MB if it may, and a query takes about 0.6 ms. With 10,000 that each have the largest split summary, it takes about 660 MB and runs within a limit of 1 GB, a delta takes 0.25 ms, and a stop takes 10 s. Waiting parts take a byte for each counter too, so leave room for nodes to hold two summaries while they send one. Its memory limit is the container's or the machine's, unless you set one, as in `STET_MEMORY=512M`. If that's too low for the saved summaries, it says so and exits with status 1.

### Outages
An outage is any time in which the server is down or can't write, is stuck or paused for over a second, or has a disk that's too slow for it to take what's sent. Each node that was listed when it began stays listed, and then has its whole lease. These limits remain:
- A stall of under a second counts against leases, or of under half of `--lease` if that's less. So does the server's own work, such as a snapshot, unless one piece of it takes half of `--lease`. So have nodes send at least three times in each lease, and repeat what isn't answered.
- A slow disk is noticed once the server has had no room for another request for 50 ms, or has been held up for three quarters of the time, for a second. Less than that counts as load, so a disk that only just falls behind, or that's behind only in short bursts, can still lose heartbeats. With 10,000 updates a second on a 3 s lease, syncs of 60 ms dropped about 1 node in 100, and syncs of 100 ms dropped none.
- Outages that come less than a lease apart keep a dead node listed, and so does a disk that stays too slow.

## What's proved
These hold for every input. Most are about the registry's rules, and begin once a request has been read. They take the time, the settings, a service's hashes and the order of updates as given. They don't cover the Python client, or the engine, which is the library that saves updates and runs them again after a crash. So surviving a crash is [only tested](#whats-only-tested).

**Updates** (src/filter.stet, src/parts.stet and src/registry.stet)
- A delta that would take a counter below 0 or above 15 is refused.
- A refused update can renew its node's lease, but changes nothing else. The same goes for an exact repeat of the last accepted update, or of one of its parts.
- While a node is listed, its summary is only replaced by one with a higher version. An update whose version isn't higher doesn't even renew the lease, unless it's such a repeat.
- A summary, part or delta is accepted and stored exactly as sent, if it comes in its turn, isn't from before a remembered leave, keeps within the summary's size, the counters' range and the budget, and there's a place and memory for it.
- A full registry takes no new node.
- With no memory to spare, no node is added and none grows, an unknown node's leave isn't remembered, and every other update is treated as usual. A node's size is an estimate, from its counters and parts.
- No update changes another node, even in an outage. That includes a leave.
- The reason for a refusal is true, and so are its details, such as the position that would underflow. That isn't proved of `malformed`, `bad_signature` or `unavailable`, and nor is which reason is given when several are true.

**Parts** (src/parts.stet and src/registry.stet)
- A node's summary stays as it was until every part of the new one has come, and is then exactly those parts.
- A part is only `accepted` once all have come. Until then, the count of missing parts is right.
- Waiting parts are kept, replaced and discarded as PROTOCOL.md says. A part that's older than them, or disagrees with them, changes nothing.
- If a node has only waiting parts, a refused update with a lower version than theirs doesn't renew its lease.

**Leaves** (src/registry.stet, src/departures.stet and src/history.stet)
- A leave removes its node's summary, waiting parts and place, even if the registry is full or has no memory to spare. One from an unknown node is accepted too.
- But while the node's lease lasts, a leave needs a higher version than its summary and its waiting parts. Otherwise it's refused, and changes nothing.
- A node that has left stays out, through outages and restarts from a snapshot, until a summary or a part arrives in its name.
- For a lease after a leave, no summary or part with that version or a lower one is stored, waits or takes a place, whatever else comes. That holds through an outage that begins within the lease, and restarts from a snapshot, unless the node was unknown and memory was short. Such an update is refused, and changes nothing.
- A leave's version is forgotten a lease after the node's last accepted leave or the last outage, unless it had longer left. Until then, a lower leave doesn't lower it.

**Filters and the budget** (src/filter.stet and src/registry.stet)
- No stored filter or part is over the budget, even one that's waiting.
- A lower budget drops just the summaries, and the sets of waiting parts, that have a filter over it. A new key drops them all, though noticing that the key is new is only tested.
- The estimated rate is never below `(share of counters in use) ^ (hash count)`, and is above it by at most 16 trillionths.
- A position is always below the filter's size.

**Queries** (src/registry.stet and src/paging.stet)
- If the registry and the time stay the same, a client that follows the pages reaches the last. It gets exactly the nodes whose summaries match and whose leases haven't ended.
- A page's names are in byte order, each once.
- A page says that there's more exactly when a candidate is left. It only stops short if one that's left wouldn't fit in the query's length, or in 4,096 bytes.
- Clearing out expired nodes removes no others.

**A summary is never half of one, or a mix** (src/history.stet). After any updates and restarts from a snapshot, a node's summary counts exactly what the node held at that version. This assumes an honest node: one that works out positions as PROTOCOL.md says, removes only what it holds, and never uses one version for two summaries, even after it has left.

**A held service is listed** (src/history.stet). Once an honest node's summary or delta has been accepted, it's listed for each service that it then held, for any client that follows the pages to the last within that lease. Other nodes' updates don't change that. Nor do its own repeated or older ones, the parts of its next summary, outages, or restarts from a snapshot. This assumes that during the lease:
- no update with a higher version arrives that no longer has the service, or is a leave. If the node has joined again at a lower version, a late datagram from before can be such an update;
- the key and the budget aren't changed, and `--lease` isn't lowered;
- the clock isn't set to a time outside that lease.

**Outages** (src/registry.stet and src/engine.stet)
- Ending an outage keeps exactly the nodes whose leases hadn't ended when it began, with their summaries, versions and waiting parts. Each gets the whole lease that it was last given, unless it had longer left. The same goes for the leaves that were remembered.
- Such a node doesn't lose its place or its listing by sending an update during the outage, unless that's a leave.

Telling when an outage begins and ends is only tested. A start can't tell when one began, so it keeps every node that's still saved, even one whose lease had ended.

**Starts and snapshots** (src/main.stet and src/registry.stet)
- Until it has printed `listening on`, the server asks the engine for no change to the registry.
- A snapshot gives back the same settings and remembered leaves, and each node's counters, version, last update id, waiting parts and lease. Its trip to the disk and back is only tested.

**Replies** (src/protocol.stet, src/engine.stet and src/main.stet)
- Each reply is laid out as PROTOCOL.md says.
- The page that the registry finds for a query is no longer than the query, and nor is a refusal of it.
- An update is only read if its id is the signature that the server works out for it.
- A node is only told that its update is accepted, that its part is waiting or that it has left, once the engine has said so of that same update. The count of missing parts is the engine's. That the lease in a reply is the one that the node got is only tested.

## What's checked at run time
The ranges of sizes, counters, hash counts and parts, and the characters of names, are checked as a datagram or a saved row is read.

## What's only tested
- Reading a request's fields, so that a good one is never called `malformed` or `bad_signature`. Hashing names, for their positions and their part, and working out signatures.
- That requests in progress take turns within their part of the memory. What each one needs is an estimate.
- That the server gives the registry the right query, settings and time, tells it when memory is short, sends the registry's answer back to the sender, and logs refusals.
- That through stops, crashes, pauses and disks that are full, fail, hang or are slow, a node that keeps sending stays listed, and a silent one drops out on time. Those run in simulation. On the built server, test/full_disk.py stops its writes, test/stalls.py pauses it and hangs a write, and test/slow_disk.py slows its syncs and writes. The last two need strace.
- That an accepted update, a leave or a waiting part survives a crash, a power failure, a full disk or an upgrade. Those run the real server in simulation.
- That racing deltas on the real server form one history and keep the counters in bounds, with crashes and disk faults too. The same for two summaries' racing parts, which never mix, and for a leave that races with its node's next summary.
- The built server, with an independent client, at 10,000 nodes, as they all leave and are replaced, and with the largest datagrams (test/full_size.py).
- The client's parts and its leave, with a node of 5,000 services and with the largest summaries (test/parts.py and test/leaves.py).
- That with its memory full, the built server refuses new nodes, takes listed nodes' summaries and deltas, answers queries, restarts, and lets nodes leave and others have their room (test/memory.py). With it full of split summaries and waiting parts, it refuses new parts, takes deltas and restarts (test/split_memory.py).
- That under a lower memory limit, it either answers or exits with an error (test/low_limit.py).
- The Python client's retries (test/retries.py), and that whatever is lost or late, the registry holds what its returned calls add up to (test/lost_updates.py).
- That a flood of any kind of request doesn't use up its memory, and that a flood of queries is no outage (test/flood.py).
