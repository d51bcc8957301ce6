# Reviews

## 2027-01-07, of ed9504b

### What was tried
- 600 random exchanges with the built program, of up to five editions, over a link that loses,
  repeats and reorders every kind of packet, with repeats in other editions. They were checked
  against a separate decoder and a slow search. Every report came out once and whole, and was kept
  until then. Packets were the cheapest, sampled phrases paid, and the totals in `status` were right.
- 25 shapes of text of 1 to 27 MB (prose, padding, rows of zeros, attachments, copies), and 365
  packets at once with 17,000 phrases. Nothing was slow. Studying 27 MB of varied prose took 36
  seconds and 810 MB, where README.md gives 25 and 450 for daily reports.
- Offices made by three earlier versions, restores at either end, a killed `encode`, 80 commands at
  once, a state that's cut short, links, pipes, a packet sent as a report, and odd arguments.

### Bugs
**1. A kept copy that can't be read holds up every later repeat.**

Encode three reports and lose their packets. Query, and take in the receipt, so that all three are
missing. Then make reading report 2's copy fail, as a bad sector would, and repeat:

    strace -f -o /dev/null -P "$PWD"/ship/unconfirmed/2-*.kept \
      -e inject=read,pread64:error=EIO phrasebook ship repeat

Without strace, put a folder in that file's place.

- **Right:** it posts reports 1 and 3, prints their lines, clears their marks, counts their bytes,
  names report 2 and exits with 2, as it does if that file is deleted. TICKET.md says "A lost or
  damaged copy doesn't hold up the others", and NOTES.md says the same.
- **Seen:** it prints only `"ship/unconfirmed/2-….kept": the system reported an error`, and exits
  with 2. Report 3 isn't posted, however often it's run, unless it's asked for by number. Report 1
  is put in the outbox each time with no line to say so, stays marked as missing, and isn't added to
  "Repeats and queries took". With `--edition 0`, it stops in the same place.

### For the owner to decide
Each of these was seen, and none breaks a written rule.

1. **Restoring the receiver loses reports for good, and README.md doesn't warn of it.** Back up the
   shore, deliver and confirm reports 2 and 3, and restore it. After the next report, the shore says
   `Missing: 2`, but the ship says `report 2 isn't kept here`. A late packet of report 3 is delivered
   a second time. "After a restore" only covers the sender.
2. **A receipt silently deletes what may be a lost report's last copy** (named in NOTES.md). Encode
   report 1, lose its packet, and copy an earlier backup over the ship's folder. Encode another text
   and have it confirmed. The first copy is removed, and neither office lists anything as missing.
   The same happens if `encode` is killed after posting, and another file is encoded next.
3. **A report whose copy is lost can never be cleared.** It stays `Missing`, every query pays for it,
   and every `repeat` without numbers exits with 2. Encoding its file again makes a new report.
4. **The three risks under "After a restore" all happen as README.md says,** with no warning. With
   texts that end in their own CRC-32, "Load 900 kg of sugar" decoded as "Load 400 kg of flour", and
   a report was confirmed, and its copy removed, without being delivered. The likeliest in practice
   is the second: a routine text, sent again under a reused number, is dropped as a duplicate.
5. **`receive outbox/*` answers a query before the reports beside it,** since it sorts first. They're
   then marked as missing, and `repeat` pays to send them again.
6. **Copies of one report count as separate reports in `propose`.** Three copies of a one-off
   attachment make an edition that costs 839 bytes, and can't be withdrawn.

## 2027-01-07, second review, of 3e4455f

The program is the same as above, so that review's bug and questions stand.

### What was tried
- What `propose` misses, in first and later editions, against editions that were made by hand.
- About 20 kinds of dictionary (numbers, codes, padding, source code, binaries, UTF-16, Chinese),
  each timed on reports that are unlike the ones that it was learned from.
- A kill and a disk error at every call that opens, writes, syncs, renames or removes a file, in
  `encode`, `propose`, `query`, `repeat` and each kind of `receive`, and then the same command again.
  No report or edition was lost.
- 5,000 altered packets with right checksums and extreme numbers, and every cut and flipped bit of
  each kind of packet. None caused a panic or a hang. The cut and flipped ones were all refused, and
  no altered one that was refused changed the state.
- Offices named `.`, `..`, by a link or inside another, file names that aren't UTF-8, and closed or
  full standard streams. Nothing was wrong.

### Bugs
Each example starts with two new offices. Bugs 1 to 3 were also seen in a release build.

**1. `propose` says that no edition would pay, when one would cut routine reports to a quarter.**

    for day in $(seq 365); do
      { echo "DAILY SUPPLY REPORT $day"
        printf '%-24sstock is sufficient for the voyage\n' \
          {Fresh,Frozen,Dried,Tinned,Organic}\ {apricots,beef,cod,dates,figs,lentils,peas,tomatoes}
      } > day$day.txt
    done
    phrasebook ship propose day*.txt
    phrasebook shore receive ship/outbox/proposal-1.pkt
    phrasebook ship receive shore/outbox/ack-1.pkt
    phrasebook ship encode day200.txt
    phrasebook ship propose day*.txt

- **Right:** the first edition or the second has the 40 lines that never change, in long phrases. A
  hand-made edition 2, which just cuts them into ten phrases, costs 2,400 bytes with its
  acknowledgment. The shore accepted it, and decoded day 200 from a packet of 46 bytes. That saves
  about 47,000 bytes on these reports, and pays for itself in 19 days. README.md says "Where padding
  or wording repeats, an edition gains at least three quarters of what the best single phrase in a
  sample would", and the first of those ten would gain about 4,000 bytes by itself.
- **Seen:** the report goes as 177 bytes, and the second `propose` prints `no new edition would pay
  for itself on these reports`. The ship goes on paying nearly four times as much.
- It's worse where an earlier edition knows ordinary words. Learn from the text of the GPL 3, and
  then from 365 reports of `Day N` and the 1,499 bytes of the BSD licence. After edition 2 nothing
  more "would pay", and each takes 355 bytes. With a hand-made edition 3 of 1,532 bytes it takes 32,
  which saves about 118,000.

**2. A report of packed digits takes minutes to encode, and again to receive.**

    import random
    r = random.Random(2)
    n = lambda count: ['%03d' % r.randrange(1000) for _ in range(count)]
    open('past.txt', 'w').write(''.join(' '.join(n(10)) + '\n' for _ in range(100_000)))
    open('packed.txt', 'w').write(''.join(n(3_000_000)))

Propose from past.txt, which has readings with spaces between them, and have that acknowledged. Then
encode packed.txt, which has 9 MB of such readings with no separators, and receive it.

- **Right:** about 5 seconds each. README.md says "up to about half a second" for each megabyte, and
  `repeat --edition 1` writes the same packet in 0.8 seconds.
- **Seen:** `encode` took 104 seconds and `receive` 123. The text was right. In lines of 1,080 digits,
  a megabyte takes 5 seconds, and in lines of 75 it's about as README.md says.

**3. An `encode` that fails or is interrupted at its very end is delivered twice when it's run again.**

    echo "Load 400 kg of flour" > order.txt
    strace -f -o /dev/null -e inject=fsync:error=EIO:when=8 phrasebook ship encode order.txt
    phrasebook ship encode order.txt
    phrasebook shore receive ship/outbox/*

- **Right:** one report, or else a warning that the first may have been made. NOTES.md says of an
  interrupted `encode`, "Running the same command next finishes the work, under the same number", and
  README.md only says that the work may be done after exit codes 101 and 141.
- **Seen:** the first run prints only `"ship/state": the system reported an error`, and exits with 2.
  The second makes report 2, and the shore gets the order twice. A Ctrl-C or a kill at that last sync
  (`signal=INT` for `error=EIO`) also leads to a report 2. At every earlier call, the rule held.

### For the owner to decide
1. **One bad file in a tray holds up the rest,** much as in the first review's bug. If
   outbox/report-2.pkt can't be read, `repeat 1 2 3` stops with an error and prints no report's line.
   With a folder at inbox/report-2.txt, `receive` stops there, and doesn't name the packets that it
   skipped. Both exit with 2, and nothing is lost.
2. **Studying numbers is slower than README.md suggests.** 27 MB of comma-separated readings took 66
   seconds and 885 MB, where it gives 25 and 450 for daily reports.
