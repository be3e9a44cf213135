# The protocol
Each request is one UDP datagram, and so is its reply. Send a request again if no reply comes.

Numbers are unsigned and big-endian, and `u16` means 16 bits. A `text` is a `u8` length followed by that many bytes.

Every datagram begins with the same 12 bytes:

| Field | Size | |
|-|-|-|
| magic | 3 bytes | `CB1` |
| kind | 1 byte | A letter, given below |
| id | `u64` | A reply has the id of its request |

The rest is the *body*. A datagram that has no body, or doesn't begin as a request does, gets no reply.

## Positions
The registry and its nodes share a 16-byte key. In a filter with a hash count of `k`, a service takes one position for each `i` from 0 to `k - 1`:

    SipHash-2-4(key, the byte i followed by the service's name) mod size

The hash is read as a 64-bit number, as SipHash defines it. Adding a service adds 1 to the counter at each of its positions, so a position that comes up twice gets 2. Removing it takes the same away.

A summary may be split into parts, which are filters of one size and hash count. A service then takes its positions in just one of them, which is the only one that a query for it consults:

    SipHash-2-4(key, the byte 255 followed by the service's name) mod the number of parts

## The false-positive rate
Each part is judged alone. A filter's or a part's estimated rate is `(counters above zero / size) ^ k`. It's worked out in trillionths, rounding up after each multiplication. A rate that equals the budget is accepted.

## Updates
An update's id is its signature, which is `SipHash-2-4(key, the kind followed by the body)`. Its body begins with these fields:

| Field | Size | |
|-|-|-|
| node | `text` | 1 to 64 ASCII characters, from `!` to `~` |
| version | `u64` | Higher than that of any update that the node has sent before. A summary's parts share one |

To keep versions rising when a node restarts, begin from its clock, in microseconds. The last update that was accepted can be sent again, byte for byte. It's accepted again, and isn't applied twice.

### `S`: a whole summary
This adds the node, or replaces its summary, even a split one.

| Field | Size | |
|-|-|-|
| hash count | `u8` | How many positions each service takes, from 1 to 16 |
| size | `u16` | How many counters there are, from 1 to 16,384 |
| counters | 4 bits each | The first is in the high half of the first byte. If the size is odd, the last half is 0 |

### `P`: one part of a summary
| Field | Size | |
|-|-|-|
| number | `u8` | Which part this is, from 0 |
| parts | `u8` | How many there are, from 2 to 64. Together they have at most 65,536 counters |
| the fields of `S` | | This part's hash count, size and counters |

The parts may come in any order. Each gets `W` and waits, while queries and deltas use the node's old summary, if it has one. The last gets `A`, and the new summary replaces the old at once. The exact repeat of a part gets `W` while it waits, and `A` while its summary is the last accepted update.

A node has one waiting set at most. Apart from those repeats:
- A part with a higher version replaces the set, unless it's refused.
- A part with a lower version is `out_of_order`, with the set's version. So is one with the same version that disagrees on the number of parts, the size, the hash count, or the counters of a part that has come.
- Any other part is checked against the stored version, as `S` is.
- An accepted `S` or `D` discards the set, unless its version is below the set's. So don't send a heartbeat between parts, which renew the lease themselves.

Waiting parts go when the lease ends. If every part has been sent and none got `A`, send them again.

### `D`: a delta
| Field | Size | |
|-|-|-|
| base | `u64` | The version of the node's last accepted update |
| increments | a `u16` count, and that many `u16`s | Positions to raise by 1 |
| decrements | the same | Positions to lower by 1 |

Position `p` of part `n` is written `n × size + p`, here and in refusals, and one delta may touch several parts. A position may be listed more than once, and in both lists. Only each counter's net change has to keep it from 0 to 15. Wait for a delta's reply before sending the next. Remove only services that the summary holds, or others may stop being listed.

### `L`: leave
The body has only the node and the version. The node's summary and its waiting parts go, and its place under `--max-nodes` is free at once. It gets `A` with a lease of 0, even if the registry is full, is short of memory or doesn't know the node. So does a repeat.

A leave whose version isn't above both the stored one and the waiting set's is `out_of_order`, with the higher of them, and changes nothing. So a late or repeated one can't drop a node that has joined again with a higher version.

The registry remembers the leave's version for one lease from the node's last accepted leave, and a lower leave doesn't lower it. Outages don't count against that lease. Meanwhile an `S` or `P` whose version isn't above it is `out_of_order`, and changes nothing, even if newer parts are waiting. If the node has no newer summary or parts, the refusal gives the leave's version. An unknown node's leave is remembered too, unless memory is short.

The node may join again straight away, by an `S` or `P` with a higher version, and its deltas get `unknown_node` until it has. To tell whether an `out_of_order` is for a leave or for another process of the same name, send a leave with version 0. It removes nothing, and only gets `A` if the node has no summary or parts.

### `A`: accepted
The update is on disk. The body is a `u32`, the lease in milliseconds, which is 0 for a leave.

Apart from a leave, a signed update that the registry can read renews the lease if its version is above the stored one, even if it's then refused, though with `unavailable` it may not have. So does the exact repeat of the last accepted update, but no other, and nor does a part that the waiting set puts out of order. If a node has only waiting parts, a refused `S` or `D` whose version is below theirs renews no lease. A delta with no positions only renews the lease, so send one a few times in each lease.

The time that the registry is down, stuck or paused, can't write, or has a disk that can't keep up doesn't count against a lease. Afterwards a node has its whole lease, and its next delta applies as usual. An update that got no reply may have been applied, so send it again, or else expect `out_of_order` with its version.

### `W`: waiting
The part is on disk. The body is a `u8`, how many parts are still missing. From its first part on, a node has a lease and a place under `--max-nodes`.

## Queries
### `Q`: which nodes may hold a service?
A client chooses any id, and doesn't need the key.

| Field | Size | |
|-|-|-|
| service | `text` | 1 to 255 bytes, compared exactly |
| after | `text` | Empty for the first page, and then the last name of the page before |
| padding | the rest | Zeros. The whole datagram has to be at least 78 bytes |

The reply is never longer than the query, so that a forged query can't be used to flood someone else. Padding to 1,200 bytes suits most networks. A page has at most 4,096 bytes of `nodes`, however long the query is.

### `N`: nodes
| Field | Size | |
|-|-|-|
| more | `u8` | 1 if there's another page, and otherwise 0 |
| nodes | the rest | A `text` for each candidate, in byte order |

## `R`: refused
The body is a `u8` code, followed by a `u64` for each detail.

| Code | Reason | Details | What to do |
|-|-|-|-|
| 1 | `malformed` | | Mend the request |
| 2 | `unavailable` | | Send the same request later. The disk or memory is full or failing, or the server is stopping. Unlike with any other code, the update may have been applied |
| 3 | `out_of_order` | the stored version, the waiting set's or a remembered leave's | Send a whole summary, or the leave, with a higher version. One with a lower version is only accepted once the lease has ended |
| 4 | `registry_full` | | Try later, or have `--max-nodes` raised |
| 5 | `over_budget` | the rate and the budget, in trillionths. For a delta, it's the highest rate of any part | Widen the filter, or split the summary into more parts |
| 6 | `unknown_node` | | Send a whole summary |
| 7 | `bad_position` | the position | Keep positions below the filter's size, times the number of parts |
| 8 | `underflow` | the position | Send a whole summary, since the node's own count is wrong |
| 9 | `overflow` | the position | Send a whole summary with a wider filter |
| 10 | `bad_signature` | | Use the registry's key |
