# Reviews

## 2027-01-07, at 92c3d7b (after leaves were added)
One small bug was found. Everything here was seen on the built server, over loopback.

### Bug: a restart after a full disk lists a node that had dropped out long before
**Input.** Start with `--lease 2s`. Node `dead` sends a summary of `mail`, and then nothing more. Straight after its `A`, stop the server's writes, as test/full_disk.py does (`RLIMIT_FSIZE` of 0). Ten seconds later, `mail` rightly lists nobody. Stop the server with SIGTERM, start it with the same options, and query `mail`.

**Right answer.** Nobody. NOTES.md says that a node "whose lease ended over two seconds before [a stop] stays out, unless a slow disk had held up clearing it out". This lease ended eight seconds before the stop, and before any write had failed, and the disk was full, not slow. Without the full disk, the same steps list nobody.

**What it did.** `mail` listed `dead` again, for a whole lease. If the disk was still full at the start, `dead` was still listed ten seconds later. The harm is small: clients try a dead node.

### Gaps for the owner to decide
README.md, NOTES.md or PROTOCOL.md allows each of these, but each could hurt a user. The likeliest come first.

1. **A late datagram undoes a leave** (the open question in NOTES.md). With `--max-nodes 1`, `a` sends a summary and leaves, and a copy of the summary then arrives. `a` is listed again, and its replacement gets `registry_full`. It works the other way too: if `a` joins again at a lower version, a copy of its leave drops it.
2. **A shutdown script can drop the replacement.** If a new process has already joined under the same name, the old process's own `leave()` is refused, but a script that makes a `Node` of its own, as README.md suggests, has the newer version. The live node is unlisted, and only finds out at its next delta.
3. **Near the memory limit, a node that leaves may not get back in.** Under `STET_MEMORY=20M`, 10,000 nodes with the default filter all joined. Each then left and at once sent the same summary: 736 got `unavailable`, and 576 still did five seconds later. After three such deploys, 2,228 were out. Under 24M, none was refused in 60 deploys.
4. **A node whose new summary is refused stays listed for its old services, and not for its new ones,** for as long as it keeps trying. That was seen with a summary over the budget, and with a split summary of the same size when memory was short. The node is told, but clients aren't.
5. **A paused server drops live nodes.** With `--lease 2s`, after SIGSTOP for three seconds, a node that had been retrying its heartbeat throughout got `unknown_node`, and wasn't listed. A frozen container or virtual machine would presumably do that to the whole fleet.
6. **One start with a mistyped key drops every summary,** and going back to the right key doesn't restore them.
7. **A stranger can crowd out heartbeats.** With 10,000 nodes, and queries for a service that none holds, 39 of 100 heartbeats failed all five tries at 50,000 queries a second, 1 at 10,000, and none at 2,000.
8. **A dead node can stay listed,** if its last update is replayed, or the server restarts more often than once a lease. A node that shuts down while the disk is full can't leave either.
9. **A node's own slip can hide its services, with no refusal.** Removing one name that was never added, but was a false positive, hid 3 of a node's 100 services. Parts of two summaries that shared a version were accepted as one mixed summary.
10. **A killed server's log that's cut short loads as a torn write,** with only a line in the log. Cutting ten bytes off its last record undid an accepted leave, and cutting to 64 bytes left an empty registry. After SIGTERM, every such cut stopped the start.

### What else was tried, and held
- About 110,000 drawn summaries, parts, deltas, leaves, repeats and queries, against a separate model of PROTOCOL.md, with kills, stops and changes of `--budget` and `--max-nodes` in between. Every reply matched.
- 40,000 damaged but signed datagrams, empty and largest datagrams, odd names, and the edges of each option. All of 20,000 refused leaves were logged.
- Twelve callers joining and leaving at once, through 40 kills and stops. No accepted update was lost.
- Two servers on one port or one folder, a folder behind a link, and one replaced while in use.
- 10,000 of the largest summaries, whole and split, sending heartbeats through snapshots and up to 50 seconds of full disk. None dropped out. With three parts of four also waiting for each, a stop took 7 s.
- A full memory with 26 shapes of node, then kills and restarts under the same limit. Also a full memory with leaves, narrower filters or a full disk.
- The client with 5,000 services in 32 parts. Removing them all in one delta raises `OSError`, since that's more than a datagram holds.

Not tried: setting the clock, power failures, a disk that hangs, and upgrades.

## 2027-01-07, at 7e09c08 (a second look: hung disks, the clock, power failures and upgrades)
One bug was found. The code is the same as above, and that review's findings weren't tried again. Everything here was seen on the built server, over loopback, with default options unless it says otherwise. Disk faults and clock changes were injected into the server's system calls, and not made on a real disk or clock.

### Bug: a disk that hangs in a write, and not in a sync, drops the whole fleet
**Input.** 10,000 nodes each send a summary of `mail`. Each then sends an empty delta every ten seconds, and repeats it once a second until it's answered. Hold up one of the server's writes for 40 seconds, as a frozen or stalled file system would:

    strace -f -o /dev/null -p PID -e trace=pwrite64 -e inject=pwrite64:delay_enter=40s:when=1

Once the server answers again, query `mail`.

**Right answer.** All 10,000 are listed, and their deltas get `A`. Rule 8 in NOTES.md says that "a node that keeps sending never drops out because the registry was down or couldn't write", and the owner has settled that a hung disk is an outage. Tens of thousands of requests were sent meanwhile, and none was answered for 40 seconds. With `fdatasync` in place of `pwrite64`, the same steps keep all 10,000.

**What it did.** `mail` listed nobody, and every node got `unknown_node`. The log said nothing of the disk, and a restart brought none back. The hang needn't last a whole lease: one of 25 seconds dropped 6,014 nodes that gave up after five tries, as the client does. It also happens to a lone node that uses the bundled client.

### Gaps for the owner to decide
The documents allow each of these, or don't say. The likeliest come first.

1. **After the client gives up on a delta that was applied, its later deltas all fail.** Hang a sync for six seconds during `send_delta()`, which raises `TimeoutError`. Every later delta then gets `out_of_order`, until the caller sends a whole summary. Those refusals renew the lease, so a minute later the node was still listed for its old services, and not for its new one. Of 10,000 nodes that retried as the client does, a hang of eight seconds left 2,183 like that, and a kill with a start eight seconds later left 35. PROTOCOL.md says that after an outage the "next delta applies as usual", but that needs the unanswered one to be sent again, which the client has no call for. README.md doesn't say what to do after the error.
2. **A slow disk drops live nodes, where a hung sync drops none.** With 10,000 nodes that sent every ten seconds and retried as the client does, 90 seconds of syncs that took 0.9 s dropped about 3,800, and left all the others as in gap 1. At 0.5 s, 577 dropped out, and at 0.3 s none did.
3. **Setting the clock forward by more than a lease drops every node.** And a node that last sent while the clock was a day ahead stayed listed once it was put right, even through a restart, and kept another out of a full registry. NOTES.md says that leases follow the wall clock.
4. **`DATA_NEW_RULES=1` isn't always enough for a rollback after a kill,** as README.md suggests it is. If the log holds a leave, even an unknown node's, the build from before leaves (ed6a399) exits with status 4. Nothing is lost, but the newer build has to be able to start and stop first. Also, SIGTERM on a full disk exits with status 0, and yet the next build refuses the log, as after a kill.
5. **The client advertises services that nobody can ask for.** An empty name, or one over 255 bytes, is accepted in a summary, and a query for it raises an error. `send_summary("mail")` advertises `m`, `a`, `i` and `l`, with no error. The client also can't reach a server that listens on IPv6.

### What else was tried, and held
- 60 power failures, as kills that kept only what had been synced, while twelve callers sent summaries, parts and leaves. Some came after failed syncs or during a stop. After about 68,000 accepted updates, each node was always as last accepted, or as in an update that was in doubt.
- Syncs that hung for 40 seconds with 20 nodes and with 10,000, syncs that failed, and writes that failed with an I/O error, a read-only disk or a quota. No node that kept sending dropped out.
- Setting the clock an hour either way during an outage, and starts with it at and before 1970. At 240 years ahead, the runtime stops with an overflow.
- Upgrades from four earlier builds, after stops and kills, and rollbacks to them after stops.
- 1,000,000 nodes, the most that `--max-nodes` allows, through a stop, a full disk and a kill. They took 1.5 GB, and 2.3 GB at most. A query took 50 ms and a start 2 to 4 s. After the full disk had room, updates were refused for 24 s more.
- 10,000 of the largest split summaries under 1 GB, with `--lease 10s`, through 200 seconds of heartbeats and snapshots.
- A log that nobody reads or that can't be written, SIGINT and SIGHUP, and a leave sent straight after a summary that was retried through a hung sync.

Not tried: a power failure that keeps part of an unsynced write, and listening on several addresses.
