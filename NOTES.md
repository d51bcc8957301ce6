# Notes

## Rules that must always hold
1. My report only uses an edition that the other office has acknowledged. A new one uses the latest
   of those, whatever I've repeated.
2. A report comes out byte for byte, and is delivered once, however late or often it arrives and in
   whichever editions. The ledger counts no packet or report twice, and never says that phrases
   saved more than they did.
3. An edition never changes or disappears, and the other office doesn't hear of it, or get my
   acknowledgment of it, until it's safely on my disk.
4. A phrase is only proposed if it would have saved more on past reports than it costs to send.
5. A packet that's damaged, misaddressed or written in another dictionary is refused, and changes
   nothing.
6. A report stays kept, just as it was first sent, until that very text has been delivered at the
   other office. That holds however I repeat it, and even if a restore made me reuse its number
   (barring a chance of one in four billion).
7. Once the link works, a query, its receipt and a `repeat` deliver every unconfirmed report. One
   that can't be repeated never holds up the others.
8. A receipt never calls a report missing if the same `receive` delivered it.
9. A query and its receipt together take at most 40 bytes, plus 14 for each report asked about.
10. Every version writes a packet in the same bytes, and opens the offices of the versions before it.

## Other rules

### Editions and phrases
- An office accepts every proposal that follows on from the editions that it holds.
- Editions only add phrases. None is retired, and a proposal can't be withdrawn.
- Only one edition waits for its acknowledgment at a time, and `propose` is refused until it comes.
- `propose` studies just the files that it's given, and a file that's named twice counts once.
  Finding nothing worth proposing isn't a failure.
- A phrase has at most 255 bytes. Longer boilerplate becomes several phrases.
- Text that known phrases cover is sent again, in longer phrases, once that pays. Phrases that are new
  in the same edition aren't joined.
- Phrases are made of whole words, and a run of one ASCII character is one word. So padding is only
  learned once some width of it occurs twice, which a handful of rows may not give.
- Attempts count from 1. A proposal with attempt 0 is refused as damaged, whatever its checksum.

### The figures in `status`
- A use of a phrase saves its text, less its number and the header of any literal that follows. But
  in each report, a phrase is credited with no more than the report would have grown without it. So a
  later edition can stop a much-used phrase from being repaid, and a two-byte phrase can show a loss.
- A phrase's cost is its entry in the proposal times the number of attempts to send it, lost ones
  included. It's repaid once it has saved at least that. Copies that are carried again by hand, and
  acknowledgments, aren't in the ledger.
- "Repeats and queries took" leaves out receipts. None of the three is in the sender's other figures.
- The receiver's `Missing:` line goes by numbers alone, from 1 up to the highest in any report or
  query that it has taken.
- Counts have thousands commas, and the numbers of reports and queries don't.

### Reports
- A packet adds about 12 bytes, so a report with no known phrases comes out a little longer.
- A report that shares only its number with a file that's still in the tray is named like
  report-7-2.txt.
- A report that was refused, or only read by `decode`, hasn't arrived. Nor has one whose number
  arrived with another text.
- outbox/, inbox/ and unconfirmed/ can't be links that lead out of the office's folder.

### Queries and receipts
- One `receive` takes its other packets first and then its queries, each group in the order named,
  and prints its lines in that order. A damaged packet goes by the kind in its first byte.
- A query that comes twice is answered afresh, and the new receipt replaces the old in the outbox.
- Receipts count however late or often they come, and what's confirmed stays so. A receipt doesn't
  mark a report as missing if that was repeated after the query was made.
- A receipt is refused unless this office made a query with that number about those very reports.

### Repeats
- `repeat` posts each report once, in rising order. With `--edition`, each line names the edition,
  even if that's the original's.
- A `repeat` is refused for the first of these that applies:
  1. Its edition was never proposed, even if nothing is missing.
  2. One of its numbers isn't kept. It names the lowest such.
  3. Its edition isn't acknowledged yet, and there's a report to repeat.
- If a report's kept copy is lost, damaged or unreadable, or its packet can't be put in the outbox,
  `repeat` names it, leaves it marked and uncounted, repeats the others, and exits with 2.

### Commands that are interrupted
- After an `encode`, `receive`, `query` or `repeat`, a report or a packet may be in its tray and not
  yet recorded. Running the same command next then finishes the work, under the same number.
- `encode` adds its `may have been made` line to any error in saving the state (exit code 2) or in
  printing its result (101, or 141 for a closed pipe), and to no earlier one.
- If `propose` had saved the edition, `resend` posts it, and the attempt that never left is charged
  too.
