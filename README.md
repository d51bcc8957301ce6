# Ship to Shore Phrasebook

`phrasebook` shortens a ship's routine reports on an expensive, unreliable link. It learns repeated
phrases from past reports, and proposes them to the shore office as a numbered edition of a
dictionary. Once the shore has acknowledged that edition, each report goes as the cheapest mix of
phrase numbers and literal text, and comes out byte for byte as it went in.

Build it with `stet release -o out/phrasebook`, and put out/ on your PATH. Then run the examples
below in order, in an empty folder.

## Sending a report

Each office is a folder. Packets appear in its outbox/ for you to carry over the link, and you can
remove them once they're sent. Reports that arrive appear in its inbox/. Here both offices are on one
machine. First make them, and a few reports:

```sh
phrasebook ship init --name aurora --peer bergen
phrasebook shore init --name bergen --peer aurora

for day in 1 2 3 4; do
  echo "Fresh water remaining on board: ${day}00 tonnes at midnight" > day$day.txt
done
```

The ship learns from the first three days and proposes edition 1, which the shore acknowledges:

```sh
phrasebook ship propose day1.txt day2.txt day3.txt
phrasebook shore receive ship/outbox/proposal-1.pkt
phrasebook ship receive shore/outbox/ack-1.pkt
```

Now the fourth day's report crosses in 17 bytes:

```sh
phrasebook ship encode day4.txt
phrasebook shore receive ship/outbox/report-1.pkt
cat shore/inbox/report-1.txt
```
```text
report 1 in edition 1, 55 bytes as 17: send outbox/report-1.pkt
report 1 in edition 1, 55 bytes: read inbox/report-1.txt
Fresh water remaining on board: 400 tonnes at midnight
```

The shore can propose and encode too, with a dictionary of its own. `decode PACKET` prints a report
and records nothing. `encode` and `decode` take `-` for standard input.

The exit code is 1 if a packet or a request is refused, and 2 for trouble with the command line or a
file. With 101 or 141, the output was lost but the work may be done.

### Seeing what the phrases have saved

`status` prints what each phrase has saved and cost, in bytes:

```sh
phrasebook ship status
```
```text
From aurora to bergen: reports use edition 1
1 report, 55 bytes as 17. Proposals took 65, so the link is 27 bytes behind
Unconfirmed: 1
number  edition  uses  saved  cost  repaid  phrase
     0        1     1     30    33  no      "Fresh water remaining on board: "
     1        1     1     19    21  no      " tonnes at midnight\n"

From bergen to aurora: the latest edition here is 0
0 reports, 0 bytes as 0. Proposals took 0, so the link is 0 bytes ahead
```

Report 1 is unconfirmed because the ship hasn't yet heard that it arrived. A phrase only gets credit
for bytes that the other phrases couldn't have saved in its place. So where phrases overlap, the
`saved` column adds up to less than the reports shrank by.

### Learning more phrases

Once an edition is acknowledged, it's worth proposing from the same reports again, since a later one
can join earlier phrases into longer ones. Wording that never changes is usually learned in full by
the second edition, though pages of it may take a third.

Copies of one report count as separate reports in `propose`, so they can make one-off wording look
worth an edition. Give it each report once.

## When something goes wrong

### A report is lost or damaged

`encode` keeps a copy of each report in unconfirmed/, until a receipt says that it has arrived. So
you can ask what arrived, and repeat only what didn't. Encoding it again would make a new report.
Here the link loses report 2:

```sh
phrasebook ship encode day1.txt
phrasebook ship query
phrasebook shore receive ship/outbox/query-1.pkt
phrasebook ship receive shore/outbox/receipt-1.pkt
phrasebook ship repeat
phrasebook shore receive ship/outbox/report-2.pkt
```
```text
report 2 in edition 1, 55 bytes as 17: send outbox/report-2.pkt
query 1 asks about 2 reports: send outbox/query-1.pkt
query 1, 1 of 2 arrived: send outbox/receipt-1.pkt
receipt 1: 1 newly confirmed, 1 missing
report 2 again, 17 bytes: send outbox/report-2.pkt
report 2 in edition 1, 55 bytes: read inbox/report-2.txt
```

If you give `repeat` the numbers of unconfirmed reports, it posts those, missing or not. A repeated
report stays unconfirmed until a later receipt. If a query or its receipt is lost, run `query` again.
Several queries may be under way, and their receipts may come in any order. `receive` answers queries
after its other packets, so give it the whole batch at once. All of this works from the shore too.

Under what an office sends, `status` lists the reports that are `Unconfirmed:`, those of them that
are `Missing:`, and the bytes that repeats and queries took. Under what it receives, `Missing:` lists
the numbers that it has heard of or passed, and lacks.

A report whose packet and kept copy are both lost stays missing for good. Every query asks about it,
and `repeat` names it and exits with 2. You can only send its text again as a new report.

### Repeating a report in another edition

A later edition may make a lost report much shorter, and an earlier one gets it to an office that has
lost an edition. `repeat --edition N` picks reports as `repeat` does, and posts each with its own
number and text as the cheapest mix in edition N, even if that's longer:

```sh
phrasebook ship repeat --edition 0 2
```
```text
report 2 again in edition 0, 67 bytes: send outbox/report-2-2.pkt
```

N is 0, or any edition that the other office has acknowledged. New reports stay in their edition, and
a plain `repeat` still posts the original packet.

**The two ledgers can then differ for good.** The sender's counts the original packet, and adds the
new one only to "Repeats and queries took". The receiver's counts whichever packet arrives first.

### The offices disagree about an edition

- If a proposal or its acknowledgment is lost, run `resend`. Until the edition is acknowledged,
  reports use the one before.
- If the receiver says that edition N is missing, run `resend N` at the sender, and then receive the
  report again, or repeat it. Or repeat it at once in an edition that the receiver has.
- If the sender shows a higher cost for edition N's phrases than the receiver does, its last resend
  was lost, and an earlier attempt was acknowledged. No harm is done. `resend N` makes them agree, at
  the cost of one more attempt.
- If the offices' editions differ, as after the sender is restored from an old backup, reports still
  work in the last edition that they share. To learn more phrases, make new folders at both ends,
  with a new name such as `aurora-2` for one office, so that they refuse the old packets. Keep the
  old folders for late reports.

### A command fails or is killed

Each `encode` makes a new report, even of the same text. One that fails is safe to run again, unless
its error says `report 7 may have been made: check status before encoding it again`. **One that's
killed, by Ctrl-C or a power cut too, can't say so,** and may have made its report all the same. In
either case, run `status` before you encode anything else. Its second line starts with the count of
reports made, which is also the latest one's number. If that has gone up by one since before the
`encode`, the report was made: send its packet from the outbox, and don't encode it again. If not,
run the same `encode` again. A packet in the outbox doesn't tell you which.

`receive` stops at a disk error in its own office, such as a folder in a report's place in inbox/, and
exits with 2. Nothing is lost, but you have to mend the fault and run it again with the same packets.

### After a restore

Back up an office's whole folder, since the kept copies aren't in its state file.

**Restoring the receiver loses the reports that were confirmed since its backup.** The sender has
removed their copies, so it can't repeat them.

**A receipt removes the copy of a report that a restore or a killed `encode` made the sender forget,**
even if that report never arrived.

A restored sender forgets the reports and queries since its backup, and uses their numbers again. The
other office tells them apart by their text, and receipts for forgotten queries are refused. Three
risks remain:

- If a new edition has the same CRC-32 as a forgotten one, and the old acknowledgment arrives,
  reports decode to the wrong text without warning. That's one chance in four billion for ordinary
  text, but certain for phrases of the same size that each end with their own CRC-32.
- A new report with the same number and text as a forgotten one that arrived is taken for a
  duplicate. It's confirmed, and isn't delivered again.
- The first version recorded an arrival only by its number and CRC-32. A new report that has both is
  taken for it, and is confirmed without being delivered. For a different text, that's one chance in
  four billion, but certain if both texts end with their own CRC-32.

### After an upgrade

This version opens the folders of earlier ones as they are. A version from before `query` can't read
a state that this one has saved, and calls a query damaged, so upgrade both offices before you query.
Reports that such a version encoded weren't kept, so they're never unconfirmed. A receiver needs no
upgrade to take a repeat in another edition.

## Limits

- Studying a year of daily reports (1 MB) takes about a second, and 27 MB takes about 25 seconds and
  450 MB of memory. Varied prose or numbers take more: we've measured up to 66 seconds and 885 MB for
  27 MB. Text that's mostly padding or rows of zeros takes up to 15 seconds a megabyte.
- To encode or receive a report, or repeat it in another edition, takes up to about half a second and
  30 MB for each megabyte. Long codes in a handful of symbols, such as binary digits or DNA, can take
  up to 3 seconds a megabyte if they're packed with no separators and nearly every code is a phrase.
- Packets are checksummed against accidents, but aren't encrypted or signed.

## What's proved

These rules are about what a command reads and writes, and in what order. That it writes to the
right files, and that it's safe from crashes and from other commands, are only tested.

- **Only acknowledged editions are used.** A new report is only posted in the edition that's saved
  as acknowledged. That only advances when an acknowledgment arrives with the edition's number and
  CRC-32. `repeat --edition` only posts in that edition or an earlier one.
- **Reports arrive byte for byte.** The packet that `encode` writes spells exactly the file that it
  read. At an office that holds the same edition, however many more it has accepted since, `decode`
  prints exactly that text and `receive` writes it out, unless it's recorded as having arrived.
  Neither refuses the packet. That the two offices hold the same edition is proved below, unless
  one is restored from a backup. Then it rests on the edition's CRC-32 (see "After a restore").
- **Editions are kept.** No command changes or drops an edition that it has loaded, and the bytes
  that are saved read back as the same office. A proposal or an acknowledgment is only posted after
  an edition with exactly the proposed phrases has been saved.
- **A new edition pays for itself, going by its estimates** on the reports that `propose` read. Each
  phrase's estimated saving is more than its bytes in the proposal, and the whole edition's is more
  than the first proposal and its acknowledgment. That the estimates are right is only tested.
- **A refused packet changes nothing.** A packet is only taken if its checksum is right for the two
  offices' names. One that's refused saves, posts and delivers nothing, and `decode` writes no file.
- **A report stays unconfirmed until a receipt confirms it.** `encode` saves a copy of the packet
  before it posts it, and only succeeds once the report is saved as unconfirmed. Only a receipt for
  one of the office's own queries can change that, by flagging the report as arrived. That each flag
  stands for the right report, and that no unconfirmed report loses its copy, are only tested.
- **An `encode` that stops with a plain file error hasn't tried to record its report.** That its
  other errors warn of it, with the right number, is only tested.
- **A receipt says what the receiver has recorded,** and is only posted once that's saved. It flags
  just the reports that match a recorded arrival, by number and by 32 bits of the text's SHA-256 (or
  its CRC-32, see "After a restore"). That an arrival is only recorded once its text is in the inbox
  is only tested. So it isn't proved that a confirmed report was delivered.
- **A receipt comes after the reports in its batch.** Once a `receive` has posted a receipt, it
  delivers nothing more. The order within each group of packets is only tested.
- **A repeat is the kept report.** Without `--edition`, it's the kept packet, going by 64 bits of its
  SHA-256. With it, it has that packet's number and spells the same text, in the edition asked for.
  A `repeat` that's refused (exit code 1) posts and saves nothing. Which reports it posts, and that
  each is delivered and counted once, are only tested.
- **Repeating changes nothing that's kept.** The list of unconfirmed reports, the editions, the one
  that new reports use and both of the office's ledgers stay as they were. It only writes repeats
  and the state.
- **An error in one report's files doesn't end a repeat.** Once it has begun on the reports, the only
  error that ends it is in saving the state. That it goes on to post, print and count each of the
  others is only tested.

This is proved of the packets' format:

- **Asking is cheap.** A query and its receipt take at most 40 bytes, plus 14 for each report that's
  asked about, for an office's first 34 billion reports. That the commands add nothing to those
  packets is only tested.

These are proved of a sender and a receiver in memory, if neither is restored from a backup, and their
packets may arrive late, twice or never, but aren't damaged:

- The receiver holds every edition that reports use, and no edition that the sender doesn't.
- The receiver's ledger charges each of its editions for at least one attempt to send it, and never
  for more attempts than the sender's does.

## What's checked on every run

- Each phrase that the search picks really matches the text, or `encode` stops without posting. The
  proof of byte for byte rests on this.
- A kept copy that has the right fingerprint reads as a report in one of the office's editions, or
  `repeat --edition` stops.
- `propose` measures the phrases that it found, and drops those that fall short until none does.

## What's only tested

- The mix of phrases and literals is the cheapest that a slow search can find, in a repeat's
  edition too.
- Useful phrases are found. Where padding or wording repeats, a first edition gains at least three
  quarters of what the best single phrase in a sample would. Where up to 1,000 bytes of wording never
  change, two editions leave nothing to gain by cutting it into the longest phrases, even if parts of
  it were known before.
- A report is only taken for a duplicate if its number and its text have arrived before.
- Each proposed phrase spares the past reports more bytes than it costs, in a first edition and in
  later ones that overlap it. No phrase is credited with more than the reports would have grown
  without it, and all together with no more than the link was spared. These are against the slow
  search too, with the other phrases keeping their numbers.
- Over a link that repeats and reorders packets, and loses some for good, no report is delivered
  or counted twice, in whichever editions it's repeated. The sender's ledger has every new report and
  proposal that it sent. The receiver's has the first packet of each report that arrived, and each
  edition's attempts up to the latest that arrived. So the ledgers differ while a report or an
  edition's last attempt is missing. They're the same once it arrives, unless a repeat in another
  edition came first.
- Over a link that loses, repeats and reorders queries and receipts too, and with the sender restored
  at any time, against a model that compares whole texts: a report is only confirmed once that very
  text has been delivered, the right ones are marked as missing, and a repeat is delivered and
  counted once. From each such state, a query, its receipt and a `repeat` deliver every unconfirmed
  report. The model's reports are in edition 0. A receiver that has lost an edition needs `resend`,
  or a repeat in an earlier one.
- Confirmed reports' copies are removed, and no others that the backlog lists.
- Damaged and misaddressed packets, and those from another dictionary, are refused. This relies on
  32-bit checksums. So are malformed ones whose checksum is right.
- `propose` studies the right files, a bad packet doesn't stop `receive` from taking the others, and
  the printed tables are right.
- Each file is written under the right name, and no report replaces another. The state survives
  kills, power cuts and disk errors, and commands that run at the same time take turns.
