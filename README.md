# Counting Bloom service registry
Nodes send this UDP server a counting Bloom filter of the services that they hold. [PROTOCOL.md](PROTOCOL.md) has the datagrams.
