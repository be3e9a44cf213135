# Notes

## Open questions
- **Should a repeated or lower leave start the remembered lease again?** Here it does, at the highest version, since it gets `A` and rule 15 then holds from that `A`. So someone who keeps replaying a leave keeps out a node that restarts with a lower version, unless that node moves past the leave's version, as the bundled client does.

## Rules that must always hold
1. A delta that would take any counter below 0 or above 15 is refused whole, and my node's summary stays as it was.
2. A summary or a part whose estimated false-positive rate is over the budget is never stored.
3. While my node's lease lasts, a query lists it for every service that it has added and not removed, even while its parts are arriving. A leave ends the lease.
4. A position computed from a service name is always below the filter's size.
5. A node that stays silent for a whole lease, while the registry is working, is no longer listed.
6. A datagram that's repeated or late never applies a delta twice, or replaces a listed node's newer summary.
7. An update that the registry has accepted, or a part that it has said is waiting, survives a crash or a restart.
8. A node that keeps sending never drops out because the registry was down or couldn't write, or because it or its disk was stuck, paused or slow.
9. A server that prints `listening on` can answer, and one that has filled its memory starts again under the same limit.
10. A start that fails before `listening on` leaves every stored summary as it was.
11. A node's summary is always one that it sent in full, with its later deltas: never half of one, or a mix of two.
12. A leave that has been accepted survives a crash or a restart.
13. One node's leave never changes another node.
14. The bundled client never applies a change twice, and never loses one whose call returned.
15. For a lease after a node has left, nothing that it sent earlier lists it or takes a place. The one exception is an unknown node's leave while memory is short.

## Other rules
- A leave drops its node's summary and waiting parts, frees its place at once, and gets `A` with a lease of 0. So does one from a node that the registry doesn't know, and so a repeat. It's taken when the registry is full or memory is short.
- A leave's version is remembered for a lease, through crashes and new settings, and for a whole lease again after an outage. That takes no place, and goes on if the node joins again. Meanwhile a summary or a part whose version isn't above it is `out_of_order`, and changes nothing. It's told the leave's version, unless the node's own summary or parts put it out of order too.
- If the bundled client's summary is behind a leave, the client sends it again just above that version, unless the leave was made during that call. It checks that it's a leave, and not a newer process, by a leave at version 0, which is logged if it's refused.
- A leave whose version isn't above both the stored one and the waiting set's is `out_of_order`, with the higher of them, and changes nothing. Otherwise a late or repeated one would drop a node that has joined again, against rules 3 and 6.
- A summary may have 2 to 64 parts of one size and hash count, with at most 65,536 counters in all. A query consults only the service's part, and lists the node once.
- Parts wait until all of their version have come, and then replace the summary at once. Until then, queries and deltas use the old one. A node that has none isn't listed, and its deltas get `unknown_node`.
- A node has one waiting set at most. A part with a higher version replaces it, unless that part is refused. An accepted `S` or `D` discards it, unless its version is below the set's.
- A part whose version is below the set's, or that has the set's version and disagrees with it, is `out_of_order` with the set's version, and renews no lease.
- The exact repeat of a part gets `W` while it waits, and `A` while its summary is the last accepted update, even if a newer set is waiting. Either renews the lease.
- Parts are only matched by their version and shape, so rule 11 relies on a node never using one version for two summaries.
- Each part is judged alone against the budget. A delta that takes any part over it is refused whole, with the highest rate.
- A node has one lease, and one place under `--max-nodes`, from its first part on. Its waiting parts go when the lease ends, and outlast an outage as its summary does.
- Any time over a second in which the server is stuck or paused is an outage, or over half of `--lease` if that's less. So is a sync that takes that long, and a clock that jumps that far forward. The server's own computing isn't, unless one piece of it takes over half of `--lease`.
- A slow disk is an outage while so many requests wait for it that the server reads no datagram for 50 ms, or once the server has been held up by the disk for three quarters of the time, for over a second. A burst or a flood on a quick disk isn't one.
- An outage also lasts while the server is down, or from a failed write until it can write again. A node that was listed when it began stays listed through it, and then gets the whole lease that it was last given. So outages that come less than a lease apart keep a dead node listed.
- A node whose lease ended in the last second or so before a stop may be listed again after it. One whose lease ended over two seconds before stays out, unless the disk had held up clearing it out. So a lease that ended while the disk was full, or slow, may come back at a restart.
- Outside an outage, leases follow the wall clock, even if it's set back.
- Queries are answered on a full disk. They wait for a slow one, and are refused as `unavailable` while it fails to sync.
- A node is still listed at the very instant that its lease ends. Its place in a full registry is freed within about a second after that.
- A start that succeeds with a new key or a lower budget drops the summaries and the waiting sets that don't fit, and their nodes are told at their next update. One part that's over the budget drops its whole summary or its whole set, and the node keeps the other.
- A start with a new key, `--budget`, `--lease` or `--max-nodes` fails if it can't write. It saves them just after `listening on`, and exits with status 1 if the disk fails right then.
- A new `--lease` applies to each node from its next update. A lower `--max-nodes` drops nobody, and only keeps new nodes out.
- An update whose version isn't above the stored one doesn't renew the lease, unless it's the exact repeat of the last that was accepted. Any other signed update that can be read does, even if it's refused, unless it's a leave, or a part that the waiting set puts out of order. Its node then stays listed with its last accepted summary, and a service in the refused update doesn't count as added.
- If a node has only waiting parts, a refused `S` or `D` whose version is below theirs renews no lease.
- A node's version is forgotten when it drops out, or a lease after it leaves. So a late or replayed summary, or all of one's parts, can then list it again, and a node that restarts with a lower version is accepted once its old lease has ended.
- A summary or a delta whose call to the bundled client raises an error counts as not made, though the registry may show it until the next delta takes it back. If the node had no summary before it, that delta has the node leave, and gets `unknown_node`.
- Removing a service that was never added is only caught if a counter would go below zero. Otherwise the node can hide its own services, and rule 3 relies on it not doing so.
- Anyone who has the key can send updates in any node's name.
- Updates with a bad signature are logged ten times a second at most, after a first burst of ten, and the node that they name may be forged. Every other refused update is logged, and refused queries aren't.
- When memory is short, from 2 MB below 70% of its limit, a summary or a part that would add a node, or leave it taking more memory, is refused as `unavailable`, which renews the node's lease as other refusals do. What it would replace counts as freed. So a split summary can't be sent afresh then, even at the same size, since its parts would wait beside the old ones. Other updates are taken, and queries are answered.
- The requests in progress may take a twentieth of the memory limit. Others wait in the socket's buffer, or are lost and have to be sent again.
- If the saved summaries come within 2 MB of 75% of the memory limit, or pass it, the server exits with status 1 and says that the limit is too low. It loads them to find out, so a container's limit that they don't fit in at all may kill it first.
