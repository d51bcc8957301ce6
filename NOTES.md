# Notes

## Open questions
- **What is a phrase's "transmission cost"?** It's taken to be the bytes of its own entry in a
  proposal. The packet around the entries and the acknowledgment are charged to the edition, which
  has to pay for itself as a whole too.
- **Does the shore office get a say in an edition?** The spec only has it acknowledge. So it accepts
  every proposal that follows on from the editions that it holds.
- **Who carries the packets?** The spec names no transport, so packets are files, and the command
  opens no connection. Checksums catch accidents. Nothing is encrypted or signed.

## Rules that must always hold
1. My report only uses an edition that the other office has acknowledged.
2. A report comes out byte for byte as it went in, however late it arrives.
3. An edition never changes or disappears, and the other office doesn't hear of it, or get my
   acknowledgment of it, until it's safely on my disk.
4. A phrase is only proposed if it would have saved more on past reports than it costs to send.
5. A packet that's damaged, misaddressed or written in another dictionary is refused, and changes
   nothing.
6. The ledger never says that phrases saved more than they did, and a packet that arrives twice
   counts once.
