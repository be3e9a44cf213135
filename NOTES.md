# Notes

## Open questions
- **Is a disk that hangs an outage, before any write has failed?** Here it is once so many requests wait for it that the server has read no datagram for a second, since rule 8 would otherwise break. A disk that's only slow isn't one, and nor is a process that's paused.

## Rules that must always hold
1. A delta that would take any counter below 0 or above 15 is refused whole, and my node's summary stays as it was.
2. A summary whose estimated false-positive rate is over the budget is never stored.
3. While my node's lease lasts, a query lists it for every service that it has added and not removed.
4. A position computed from a service name is always below the filter's size.
5. A node that stays silent for a whole lease, while the registry is working, is no longer listed.
6. A datagram that's repeated or late never applies a delta twice, or replaces a listed node's newer summary.
7. An update that the registry has accepted survives a crash or a restart.
8. A node that keeps sending never drops out because the registry was down or couldn't write.
9. A server that prints `listening on` can answer, and one that has filled its memory starts again under the same limit.
10. A start that fails before `listening on` leaves every stored summary as it was.

## Other rules
- An outage lasts while the server is down, or from a failed write until it can write again. A node that was listed when it began stays listed through it, and then gets the whole lease that it was last given. So outages that come less than a lease apart keep a dead node listed.
- A node whose lease ended in the last second or so before a stop may be listed again after it. One whose lease ended over two seconds before stays out, unless a slow disk had held up clearing it out.
- Outside an outage, leases follow the wall clock, forward and back.
- Queries are answered on a full disk. They wait for a slow one, and are refused as `unavailable` while it fails to sync.
- A node is still listed at the very instant that its lease ends. Its place in a full registry is freed within about a second after that.
- A start that succeeds with a new key or a lower budget drops the summaries that don't fit, and their nodes are told at their next update.
- A start with a new key, `--budget`, `--lease` or `--max-nodes` fails if it can't write. It saves them just after `listening on`, and exits with status 1 if the disk fails right then.
- A new `--lease` applies to each node from its next update. A lower `--max-nodes` drops nobody, and only keeps new nodes out.
- An update whose version isn't above the stored one doesn't renew the lease, unless it's the exact repeat of the last that was accepted. Any other signed update that can be read does, even if it's refused. Its node then stays listed with its last accepted summary, and a service in the refused update doesn't count as added.
- A node's version is forgotten when it drops out. So a late or replayed summary can list it again, and a node that restarts with a lower version is accepted once its old lease has ended.
- Removing a service that was never added is only caught if a counter would go below zero. Otherwise the node can hide its own services, and rule 3 relies on it not doing so.
- Anyone who has the key can send updates in any node's name.
- Updates with a bad signature are logged ten times a second at most, after a first burst of ten, and the node that they name may be forged. Every other refused update is logged, and refused queries aren't.
- When memory is short, from 2 MB below 70% of its limit, a summary that would add a node or widen its filter is refused as `unavailable`, which still renews a listed node's lease. Other updates are taken, and queries are answered.
- The requests in progress may take a twentieth of the memory limit. Others wait in the socket's buffer, or are lost and have to be sent again.
- If the saved summaries come within 2 MB of 75% of the memory limit, or pass it, the server exits with status 1 and says that the limit is too low. It loads them to find out, so a container's limit that they don't fit in at all may kill it first.
