# Reviews

## 2027-01-07, of ed9504b

### What was tried
- 600 random exchanges with the built program, of up to five editions, over a link that loses,
  repeats and reorders every kind of packet, with repeats in other editions. They were checked
  against a separate decoder and a slow search. Every report came out once and whole, and was kept
  until then. Packets were the cheapest, sampled phrases paid, and the totals in `status` were right.
- 25 shapes of text of 1 to 27 MB (prose, padding, rows of zeros, attachments, copies), and 365
  packets at once with 17,000 phrases. Nothing was slow. Studying 27 MB of varied prose took 36
  seconds and 810 MB, where README.md gives 25 and 450 for daily reports.
- Offices made by three earlier versions, restores at either end, a killed `encode`, 80 commands at
  once, a state that's cut short, links, pipes, a packet sent as a report, and odd arguments.

### Bugs
**1. A kept copy that can't be read holds up every later repeat.**

Encode three reports and lose their packets. Query, and take in the receipt, so that all three are
missing. Then make reading report 2's copy fail, as a bad sector would, and repeat:

    strace -f -o /dev/null -P "$PWD"/ship/unconfirmed/2-*.kept \
      -e inject=read,pread64:error=EIO phrasebook ship repeat

Without strace, put a folder in that file's place.

- **Right:** it posts reports 1 and 3, prints their lines, clears their marks, counts their bytes,
  names report 2 and exits with 2, as it does if that file is deleted. TICKET.md says "A lost or
  damaged copy doesn't hold up the others", and NOTES.md says the same.
- **Seen:** it prints only `"ship/unconfirmed/2-….kept": the system reported an error`, and exits
  with 2. Report 3 isn't posted, however often it's run, unless it's asked for by number. Report 1
  is put in the outbox each time with no line to say so, stays marked as missing, and isn't added to
  "Repeats and queries took". With `--edition 0`, it stops in the same place.

### For the owner to decide
Each of these was seen, and none breaks a written rule.

1. **Restoring the receiver loses reports for good, and README.md doesn't warn of it.** Back up the
   shore, deliver and confirm reports 2 and 3, and restore it. After the next report, the shore says
   `Missing: 2`, but the ship says `report 2 isn't kept here`. A late packet of report 3 is delivered
   a second time. "After a restore" only covers the sender.
2. **A receipt silently deletes what may be a lost report's last copy** (named in NOTES.md). Encode
   report 1, lose its packet, and copy an earlier backup over the ship's folder. Encode another text
   and have it confirmed. The first copy is removed, and neither office lists anything as missing.
   The same happens if `encode` is killed after posting, and another file is encoded next.
3. **A report whose copy is lost can never be cleared.** It stays `Missing`, every query pays for it,
   and every `repeat` without numbers exits with 2. Encoding its file again makes a new report.
4. **The three risks under "After a restore" all happen as README.md says,** with no warning. With
   texts that end in their own CRC-32, "Load 900 kg of sugar" decoded as "Load 400 kg of flour", and
   a report was confirmed, and its copy removed, without being delivered. The likeliest in practice
   is the second: a routine text, sent again under a reused number, is dropped as a duplicate.
5. **`receive outbox/*` answers a query before the reports beside it,** since it sorts first. They're
   then marked as missing, and `repeat` pays to send them again.
6. **Copies of one report count as separate reports in `propose`.** Three copies of a one-off
   attachment make an edition that costs 839 bytes, and can't be withdrawn.
