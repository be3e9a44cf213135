# Reviews

## 2027-01-07, at 92c3d7b (after leaves were added)
One small bug was found. Everything here was seen on the built server, over loopback.

### Bug: a restart after a full disk lists a node that had dropped out long before
**Input.** Start with `--lease 2s`. Node `dead` sends a summary of `mail`, and then nothing more. Straight after its `A`, stop the server's writes, as test/full_disk.py does (`RLIMIT_FSIZE` of 0). Ten seconds later, `mail` rightly lists nobody. Stop the server with SIGTERM, start it with the same options, and query `mail`.

**Right answer.** Nobody. NOTES.md says that a node "whose lease ended over two seconds before [a stop] stays out, unless a slow disk had held up clearing it out". This lease ended eight seconds before the stop, and before any write had failed, and the disk was full, not slow. Without the full disk, the same steps list nobody.

**What it did.** `mail` listed `dead` again, for a whole lease. If the disk was still full at the start, `dead` was still listed ten seconds later. The harm is small: clients try a dead node.

### Gaps for the owner to decide
README.md, NOTES.md or PROTOCOL.md allows each of these, but each could hurt a user. The likeliest come first.

1. **A late datagram undoes a leave** (the open question in NOTES.md). With `--max-nodes 1`, `a` sends a summary and leaves, and a copy of the summary then arrives. `a` is listed again, and its replacement gets `registry_full`. It works the other way too: if `a` joins again at a lower version, a copy of its leave drops it.
2. **A shutdown script can drop the replacement.** If a new process has already joined under the same name, the old process's own `leave()` is refused, but a script that makes a `Node` of its own, as README.md suggests, has the newer version. The live node is unlisted, and only finds out at its next delta.
3. **Near the memory limit, a node that leaves may not get back in.** Under `STET_MEMORY=20M`, 10,000 nodes with the default filter all joined. Each then left and at once sent the same summary: 736 got `unavailable`, and 576 still did five seconds later. After three such deploys, 2,228 were out. Under 24M, none was refused in 60 deploys.
4. **A node whose new summary is refused stays listed for its old services, and not for its new ones,** for as long as it keeps trying. That was seen with a summary over the budget, and with a split summary of the same size when memory was short. The node is told, but clients aren't.
5. **A paused server drops live nodes.** With `--lease 2s`, after SIGSTOP for three seconds, a node that had been retrying its heartbeat throughout got `unknown_node`, and wasn't listed. A frozen container or virtual machine would presumably do that to the whole fleet.
6. **One start with a mistyped key drops every summary,** and going back to the right key doesn't restore them.
7. **A stranger can crowd out heartbeats.** With 10,000 nodes, and queries for a service that none holds, 39 of 100 heartbeats failed all five tries at 50,000 queries a second, 1 at 10,000, and none at 2,000.
8. **A dead node can stay listed,** if its last update is replayed, or the server restarts more often than once a lease. A node that shuts down while the disk is full can't leave either.
9. **A node's own slip can hide its services, with no refusal.** Removing one name that was never added, but was a false positive, hid 3 of a node's 100 services. Parts of two summaries that shared a version were accepted as one mixed summary.
10. **A killed server's log that's cut short loads as a torn write,** with only a line in the log. Cutting ten bytes off its last record undid an accepted leave, and cutting to 64 bytes left an empty registry. After SIGTERM, every such cut stopped the start.

### What else was tried, and held
- About 110,000 drawn summaries, parts, deltas, leaves, repeats and queries, against a separate model of PROTOCOL.md, with kills, stops and changes of `--budget` and `--max-nodes` in between. Every reply matched.
- 40,000 damaged but signed datagrams, empty and largest datagrams, odd names, and the edges of each option. All of 20,000 refused leaves were logged.
- Twelve callers joining and leaving at once, through 40 kills and stops. No accepted update was lost.
- Two servers on one port or one folder, a folder behind a link, and one replaced while in use.
- 10,000 of the largest summaries, whole and split, sending heartbeats through snapshots and up to 50 seconds of full disk. None dropped out. With three parts of four also waiting for each, a stop took 7 s.
- A full memory with 26 shapes of node, then kills and restarts under the same limit. Also a full memory with leaves, narrower filters or a full disk.
- The client with 5,000 services in 32 parts. Removing them all in one delta raises `OSError`, since that's more than a datagram holds.

Not tried: setting the clock, power failures, a disk that hangs, and upgrades.
