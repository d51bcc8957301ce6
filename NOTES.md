# Notes

## Open questions
- **May packets change, to be safe after the sender is restored from a backup?** They're kept as
  they are, which leaves two risks. A stronger fingerprint and a random id in each report would end
  both, at a few bytes a packet.
  - If a new edition has the same CRC-32 as a forgotten one, and the old acknowledgment arrives,
    reports decode to the wrong text without warning. That's one chance in four billion for ordinary
    text, but certain for phrases of the same size that each end with their own CRC-32.
  - A new report with the same number and text as a forgotten one is taken for a duplicate.
- **What is a phrase's "transmission cost"?** It's taken to be the bytes of its own entry in a
  proposal. The packet around the entries and the acknowledgment are charged to the edition, which
  has to pay for itself as a whole too.
- **What has a phrase "saved", if others overlap it?** It's taken to be at most what the reports
  would have grown by without that phrase, with all the others kept under the same numbers. So a
  later edition can stop a much-used phrase from being repaid, and a two-byte phrase before a long
  literal can show a loss. The alternative is to ignore later editions when crediting a phrase.
- **Does the shore office get a say in an edition?** The spec only has it acknowledge. So it accepts
  every proposal that follows on from the editions that it holds.
- **Who carries the packets?** The spec names no transport, so packets are files, and the command
  opens no connection. Checksums catch accidents. Nothing is encrypted or signed.

## Rules that must always hold
1. My report only uses an edition that the other office has acknowledged.
2. A report comes out byte for byte as it went in, however late it arrives.
3. An edition never changes or disappears, and the other office doesn't hear of it, or get my
   acknowledgment of it, until it's safely on my disk.
4. A phrase is only proposed if it would have saved more on past reports than it costs to send.
5. A packet that's damaged, misaddressed or written in another dictionary is refused, and changes
   nothing.
6. The ledger never says that phrases saved more than they did, and a packet that arrives twice
   counts once.

## Other rules
- Editions only add phrases. None is retired, and a proposal can't be withdrawn.
- Only one edition waits for its acknowledgment at a time, and `propose` is refused until it comes.
- `propose` studies just the files that it's given, and a file that's named twice counts once.
  Finding nothing worth proposing isn't a failure.
- A phrase has at most 255 bytes. Longer boilerplate becomes several phrases.
- Phrases are made of whole words, and a run of one ASCII character is one word. So padding is only
  learned once some width of it occurs twice, which a handful of rows may not give.
- A use of a phrase saves its text, less its number and the header of any literal that follows. But
  in each report, a phrase is credited with no more than the report would have grown without it.
  Credits that an earlier version saved without that limit stay as they are.
- A phrase's cost in `status` is its entry times the number of attempts to send it, lost ones
  included. The receiver only knows of those up to the latest that has arrived. It's repaid once it
  has saved at least that. Copies that are carried again by hand, and acknowledgments, aren't in the
  ledger.
- Attempts count from 1. A proposal with attempt 0 is refused as damaged, whatever its checksum.
- A packet adds about 12 bytes, so a report with no known phrases comes out a little longer.
- A report is a duplicate if its serial number and its text have both arrived before. One that
  shares only its number with a file that's still in the tray is named like report-7-2.txt. Texts are
  compared by SHA-256, or by CRC-32 where an earlier version recorded the first.
- outbox/ and inbox/ can't be links that lead out of the office's folder.
- If `encode` or `receive` is interrupted, the report may be in its tray and not yet in the ledger.
  Running the same command next finishes the work, under the same number.
- If `propose` is interrupted after it has saved the edition, `resend` posts it, and the attempt
  that never left is charged too.
