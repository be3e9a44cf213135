# Counting Bloom service registry
This is a UDP server for a fleet of worker nodes. It tells a client which nodes may hold a service, without any node having to send its full list.

Each node sends a compact *summary* of its service names, which is a counting Bloom filter, and then sends a *delta* whenever services come and go. A query returns every node that holds the service, and now and then one that doesn't, so treat the answer as candidates to try. To keep those false positives rare, the registry refuses a summary that's too full. A node stays listed for a *lease* after each update, and drops out if it goes silent or leaves. Summaries are kept across restarts.

[PROTOCOL.md](PROTOCOL.md) describes the datagrams, and [NOTES.md](NOTES.md) has the rules.

## Running it
Build the server, make a key for it to share with its nodes, and start it. This one has a short lease, so that you can watch a node drop out.

```sh
stet build
export REGISTRY_KEY=$(python3 -c 'import secrets; print(secrets.token_hex(16))')
tmp/main --listen 127.0.0.1:7400 --lease 3s &
```

Once it prints `listening on …`, run a node in the same shell, with the bundled Python client. **A node has to keep sending, or it drops out.** The client doesn't do that for you, so call `send_delta()` at least three times in each lease, for as long as the node runs.

```sh
PYTHONPATH=client python3 - <<'END'
import os, time
from bloom_client import Node, query

registry = ("127.0.0.1", 7400)
node = Node(registry, bytes.fromhex(os.environ["REGISTRY_KEY"]), "worker-1")
node.send_summary(["mail", "dns"])
lease = node.send_delta(added=["web"], removed=["dns"])  # in seconds
print(query(registry, "web"), query(registry, "dns"))  # ['worker-1'] []

# An empty delta is a heartbeat. These keep the node listed for longer than one lease.
for _ in range(4):
    time.sleep(lease / 3)
    lease = node.send_delta()
print(query(registry, "web"))  # ['worker-1']

# Without them it drops out, and has to send its summary again.
time.sleep(lease + 1)
print(query(registry, "web"))  # []
node.send_summary(["mail", "web"])
print(query(registry, "web"))  # ['worker-1']

node.leave()
print(query(registry, "web"))  # []
END
```

Stop the server with SIGTERM, as `kill $!` does. Keep the key, which is 32 hex digits, since a start that succeeds with a new one drops every summary.

| Option | Default | |
|-|-|-|
| `--listen HOST:PORT` | required | Where to receive datagrams |
| `--data PATH` | `data` | The folder that holds the registry |
| `--budget N` | `0.01` | The highest estimated false-positive rate that a summary, or each of its parts, may have |
| `--lease TIME` | `30s` | How long a silent node stays listed, from `1s` to `720h` |
| `--max-nodes N` | `10000` | How many nodes may be listed, or have parts waiting, at once |

The server logs refused updates to standard error, with their node and reason.

## Using the client
### When a call fails
If a reply is lost, the server is down or it answers `unavailable`, the client sends the same datagram again a second later. After five tries, it raises an error for the last failure. Any other refusal raises `Refused` at once, and its `reason` says why.

A summary or a delta whose call raises an error counts as not made, so you may repeat it or forget it. The registry may have applied it, and shows it until the next delta, which takes it back first. So keep sending heartbeats after an error. A delta never joins a node again, so call `send_summary` if one is refused as `unknown_node`.

### Leaving
Call `leave()` when a node shuts down, once it has stopped sending updates. It's then no longer listed, and its place is free for its replacement. The registry remembers the leave for a lease, so that a late copy of an old summary can't bring the node back. The node may still join again straight away, by `send_summary`.

A shutdown script can leave for a node, by making a `Node` with the same name, and needn't care whether the lease has run out. Each `Node` numbers its updates from the clock, so the script's leave is refused as `out_of_order` if its clock is behind the node's version. Run the script before the replacement starts, since its leave drops a replacement that has already joined under the same name.

### A node with many services
One filter takes about 1,700 services at most. For more, split the summary into 2 to 64 *parts*, with at most 65,536 counters in all. `Node(registry, key, "big", size=2048, parts=32)` takes 5,000, in datagrams of about 1 KB. The node keeps its one name, and its old summary is used until every part has come. `send_summary` only returns once the new one is accepted. If the registry has dropped parts meanwhile, it sends them all again, and raises `TimeoutError` after five rounds.

### The client's limits
- It takes a bare string as a list of one-letter services, so write `["mail"]` and not `"mail"`.
- It accepts service names that no query can ask for, which are those that are empty or over 255 bytes.
- It raises `OSError` for a delta that's too large for a datagram, or `struct.error` if it adds or removes over 65,535 positions. Send a whole summary instead.
- It has no IPv6.

## Operating the server
### Security
Updates are signed, but anyone who can reach the port can query, and nothing is encrypted. So run it on the fleet's own network, where these two limits remain:
- Someone who has captured a node's last accepted update can keep it listed after it has died, by replaying that, with no key. A newer update that was refused does the same, and so does a part that's waiting. Replaying a summary also lists a node again, once a lease has passed since it left. Replaying a leave keeps out a node that restarts with a lower version, unless it moves past the leave's version, as the bundled client does.
- A flood of queries can crowd out heartbeats, so that live nodes drop out. With 10,000 nodes, 10,000 queries a second were fine, and 50,000 made some heartbeats time out. It takes fewer for a service that few nodes hold: for one that 1 in 100 held, 2,000 a second were fine, 10,000 cost about a tenth of the heartbeats, and 50,000 over half.

### Memory
The server's memory limit is the container's or the machine's, unless you set one, as in `STET_MEMORY=512M`. If that's too low for the saved summaries, it says so and exits with status 1.

With 10,000 nodes that each have the largest filter, it runs within 256 MB, though it uses up to 400 MB if it may, and a query takes about 0.6 ms. With 10,000 that each have the largest split summary, it takes about 660 MB and runs within a limit of 1 GB, a delta takes 0.25 ms, and a stop takes 10 s. Waiting parts take a byte for each counter too, so leave room for nodes to hold two summaries while they send one. A remembered leave takes about 100 bytes, and no place under `--max-nodes`.

Memory is *short* from 2 MB below 70% of the limit. The registry then takes no new nodes, and the leave of a node that it doesn't know is accepted but isn't remembered. So near the limit, a node that leaves may not get back in. When 10,000 default nodes each left and rejoined, about 1,900 were refused under 20M, and none under 22M.

### Outages
An outage is any time in which the server is down or can't write, is stuck or paused for over a second, or has a disk that's too slow for it to take what's sent. Each node that was listed when it began stays listed, with any waiting parts, and then has its whole lease. These limits remain:
- A stall of under a second counts against leases, or of under half of `--lease` if that's less. So does the server's own work, such as a snapshot or a flood of requests, unless one piece of it takes half of `--lease`. That's why nodes should send at least three times in each lease, and repeat what isn't answered.
- The first 0.1 s or so of a sync that hangs counts against leases too.
- A slow disk is noticed once the server has had no room for another request for 50 ms, or has been held up for three quarters of the time, for a second. Less than that counts as load, so a disk that only just falls behind, or that's behind only in short bursts, can still lose heartbeats. With 10,000 updates a second on a 3 s lease, syncs of 60 ms dropped about 1 node in 100, and syncs of 100 ms dropped none.
- Outages that come less than a lease apart keep a dead node listed, and so does a disk that stays too slow.
- A start can't tell when its outage began, so it keeps every node that's still saved, even one whose lease had ended.

### Crashes and upgrades
The server writes each update to a log before it answers, and saves a snapshot in place of the log when it stops. A killed server leaves its log for the next start to replay, and so does one that stops on a full disk. If that log has been cut short, it loads without the updates that were cut off.

Stop the server with SIGTERM before an upgrade or a rollback, since another build won't replay a log unless you set `DATA_NEW_RULES=1` for that start. These limits apply to older builds:
- With that setting, a log from before leaves were remembered runs by today's rules. So a node that had just joined again below its leave's version has to send its summary again.
- Builds from before leaves don't answer one, and can't replay a log that holds one, even with `DATA_NEW_RULES=1`.
- Builds that don't remember leaves can't open the data until a lease after the last.
- Builds from before parts can't open it while any node has a split summary or waiting parts.
- After a change of `--lease`, older builds can't open it until each node has sent an update or dropped out.

## What's proved
`stet prove` shows that the registry's rules hold for every input, and `stet prove --list-claims` prints each claim exactly. The proofs begin once a request has been read, and take the time, the settings, a service's hashes and the order of updates as given. They don't cover the Python client, or the library that saves the data.

- **A query finds a service that a node holds.** Once a summary or a delta is accepted, its node is listed for every service that it then held, for any client that reads the whole answer within that lease. That's so whatever other nodes send, whichever datagrams are late or repeated, and through outages and restarts from a snapshot. A node whose lease has ended isn't listed.
- **A summary is never half of one, or a mix of two.** It counts exactly what its node held at one version, even while parts are arriving.
- **Filters stay within their bounds.** A delta that would take a counter below 0 or above 15 is refused whole. No filter that's over the budget is stored, and a service's position is always inside its filter.
- **An update does what it asks, and no more.** One that's valid, comes in its turn and has room is stored exactly as sent. One that's refused or repeated can renew its node's lease, and leaves its summary alone. No update changes another node, adds one to a full registry, or adds to a node's estimated size when memory is short. The reason for a refusal is true, though that isn't proved of `malformed`, `bad_signature` or `unavailable`.
- **A node that leaves stays out** until a summary or a part comes in its name. For a lease, even those don't bring it back unless they're newer than the leave. That last part doesn't hold if the node was unknown and memory was short.
- **The end of an outage gives each node its whole lease again,** if its lease hadn't ended when the outage began.
- **Replies are laid out as PROTOCOL.md says,** and one to a query is never longer than the query. A node is only told that an update is accepted once its signature has matched and the library has said that it's saved.
- **A start asks for no change to the saved summaries** before it has printed `listening on`.

The first two assume an honest node, which works out positions as PROTOCOL.md says, removes only what it holds, and never uses one version for two summaries, even after it has left. The first also assumes that during the lease the key and the budget stay the same, `--lease` isn't lowered, and the clock isn't set to a time outside the lease. It ends when a leave, or an update without the service, comes with a higher version. If the node has joined again at a lower version, a late datagram from before can be one of those.

## What's only tested
`stet test --thorough --scripts` runs these tests.

Those in src/ cover reading requests, hashing names and working out signatures. The ranges of a request's fields, and of a saved row's, are checked each time that one is read. The tests also run the real server on a simulated network, disk and clock, to check that:
- it gives the rules the right request, time and settings, notices a new key, sends each answer to its sender with the right lease, and logs refusals;
- it gives the expected reason when several are true;
- an accepted update or a waiting part survives a crash, a power failure, a full disk and an upgrade;
- it tells when an outage begins and ends, so that a node that keeps sending stays listed, and a silent one drops out on time;
- updates that race keep the counters in bounds, and never mix two summaries.

The scripts in test/ run the built server with 10,000 nodes and the largest datagrams, with its memory full or its limit lowered, under floods, through pauses, and on disks that are full, hung or slow. They check that it notices when memory is short, and that requests don't use it up. They also test the Python client: its parts, leaves and retries, and that whatever is lost or late, the registry holds what the calls that returned add up to. test/stalls.py and test/slow_disk.py need strace, and are skipped without it.
