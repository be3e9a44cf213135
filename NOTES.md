# Notes

## Open questions
- **Should a hung sync's outage be dated from its write?** Today it's dated up to 0.1 s later, so a node whose lease ends in that time drops out. The test "through any outages" doesn't allow for that, and a long `stet test --for` finds it, as with a `:failing_disk` for 1 s, 5 s of work and then a `:hung_sync`.

## Rules that must always hold
1. A delta that would take any counter below 0 or above 15 is refused whole, and my node's summary stays as it was.
2. A summary or a part whose estimated false-positive rate is over the budget is never stored.
3. While my node's lease lasts, a query lists it for every service that it has added and not removed, even while its parts are arriving. A leave ends the lease.
4. A position computed from a service name is always below the filter's size.
5. A node that stays silent for a whole lease, while the registry is working, is no longer listed.
6. A datagram that's repeated or late never applies a delta twice, or replaces a listed node's newer summary.
7. A summary, a delta or a leave that the registry has accepted, or a part that it has said is waiting, survives a crash or a restart.
8. A node that keeps sending never drops out because the registry was down or couldn't write, or because it or its disk was stuck, paused or slow, within [the limits in README.md](README.md#outages).
9. A server that prints `listening on` can answer, and one that has filled its memory starts again under the same limit.
10. A start that fails before `listening on` leaves every stored summary as it was.
11. A node's summary is always one that it sent in full, with its later deltas: never half of one, or a mix of two.
12. One node's leave never changes another node.
13. The bundled client never applies a change twice, and never loses one whose call returned.
14. For a lease after a node has left, nothing that it sent earlier lists it or takes a place. The one exception is an unknown node's leave while memory is short.

## Other rules

### Leases
- A signed update that can be read renews its node's lease if its version is above the stored one, even if it's then refused, though a service in a refused update doesn't count as added. So does the exact repeat of the last accepted update, or of a waiting part. Nothing else does, and nor do these: a leave; a summary or a part from before a remembered leave; a part that the waiting set puts out of order; and a refused summary or delta that's below the waiting parts of a node that has nothing else.
- A node has one lease, and one place under `--max-nodes`, from its first summary or part on. It's still listed at the very instant that its lease ends. Then its version and its waiting parts are forgotten, and its place is freed within about a second. So a late summary, or all of one's parts, can list it again, and a node that has restarted with a lower version is accepted.
- Outside an outage, leases follow the wall clock, even if it's set back. A jump forward counts as a stall of that length, and so does a sync that hangs.
- After an outage, a node gets the lease that it was last given, whatever `--lease` is now. A restart may also bring back a node whose lease ended in the last second or so before the stop. One whose lease ended over two seconds before stays out, unless a full or slow disk had held up clearing it out.

### Parts
- A summary's parts have one size and hash count. Each is judged alone against the budget, and a delta that takes any over it is refused whole, with the highest rate. A query consults only the service's part, and lists the node once.
- While parts wait, deltas apply to the old summary. A node that has none isn't listed, and its deltas get `unknown_node`.
- A node has one waiting set at most. A part with a higher version replaces it, unless that part is refused. A part with a lower version, or one that has the set's version and disagrees with it, is `out_of_order` with the set's version. An accepted summary or delta discards the set, unless its version is below the set's.
- The exact repeat of a part gets `W` while it waits, and `A` while its summary is the last accepted update, even if a newer set is waiting.

### Leaves
- A leave's version has to be above both the stored one and the waiting set's, or it's `out_of_order` with the higher of them, and changes nothing. Any other leave drops the summary and the waiting parts, and gets `A` with a lease of 0, even if it's a repeat, the node is unknown, the registry is full or memory is short.
- A node's highest leave is remembered for a lease from its last accepted one, so a repeated or lower leave starts that lease again. It's remembered through crashes, new settings and the node's joining again, and for a whole lease again after an outage. Meanwhile a summary or a part whose version isn't above it is `out_of_order`, and changes nothing. It's told the leave's version, unless the node's own summary or parts put it out of order too.
- If the bundled client's summary is behind a leave, the client sends it again just above that version, unless the leave was made during that call. It checks that it's a leave, and not a newer process, by a leave at version 0, which is logged if it's refused.
- If the bundled client has to take back a failed summary, and the node had none before it, the next delta has the node leave, and gets `unknown_node`.

### Starts
- A start with a new key, `--budget`, `--lease` or `--max-nodes` fails if it can't write. It saves them just after `listening on`, and exits with status 1 if the disk fails right then.
- A new key or a lower budget drops the summaries and the waiting sets that don't fit, and their nodes are told at their next update. One part that's over the budget drops its whole summary or its whole set, and the node keeps the other.
- A new `--lease` applies to each node from its next update. A lower `--max-nodes` drops nobody, and only keeps new nodes out.
- The memory limit is too low to start under if the saved summaries come within 2 MB of 75% of it. The server loads them to find out, so a container's limit that they don't fit in at all may kill it first.

### Memory and the disk
- When memory is short, a summary or a part that would add a node, or leave it taking more memory, is refused as `unavailable`. What it would replace counts as freed. So a split summary can't be sent afresh then, even at the same size, since its parts would wait beside the old ones. Other updates are taken, and queries are answered.
- The requests in progress may take a twentieth of the memory limit. Others wait in the socket's buffer, or are lost and have to be sent again.
- Queries are answered on a full disk. They wait for a slow one, and are refused as `unavailable` while it fails to sync.

### Trust
- Anyone who has the key can send updates in any node's name.
- Rule 3 relies on a node removing only what it has added, since anything else is only caught if a counter would go below zero. Rule 11 relies on it never using one version for two summaries, since parts are only matched by their version and shape.
- Updates with a bad signature are logged ten times a second at most, after a first burst of ten, and the node that they name may be forged. Every other refused update is logged, and refused queries aren't.
