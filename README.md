# Ship to Shore Phrasebook

`phrasebook` shortens routine reports on an expensive, unreliable link. It learns repeated phrases
from past reports, proposes them to the other office as a numbered edition of a dictionary, and
once that's acknowledged, sends each report as the cheapest mix of phrase numbers and literal text.

Build it with `stet release -o out/phrasebook`, and put out/ on your PATH.

## Using it

Each office is a folder. Packets appear in its outbox/ for you to carry over the link (remove them
once they're sent), and reports that arrive appear in its inbox/. Here both are on one machine:

    for day in 1 2 3 4; do
      echo "Fresh water remaining on board: ${day}00 tonnes at midnight" > day$day.txt
    done

    phrasebook ship init --name aurora --peer bergen
    phrasebook shore init --name bergen --peer aurora

    phrasebook ship propose day1.txt day2.txt day3.txt
    phrasebook shore receive ship/outbox/proposal-1.pkt
    phrasebook ship receive shore/outbox/ack-1.pkt

    phrasebook ship encode day4.txt
    phrasebook shore receive ship/outbox/report-1.pkt
    cat shore/inbox/report-1.txt
    phrasebook ship status

The last command prints what each phrase has saved and cost, in bytes:

    From aurora to bergen: reports use edition 1
    1 report, 55 bytes as 17. Proposals took 65, so the link is 27 bytes behind
    number  edition  uses  saved  cost  repaid  phrase
         0        1     1     30    33  no      "Fresh water remaining on board: "
         1        1     1     19    21  no      " tonnes at midnight\n"

    From bergen to aurora: the latest edition here is 0
    0 reports, 0 bytes as 0. Proposals took 0, so the link is 0 bytes ahead

The shore can propose and encode too, with a dictionary of its own. `decode PACKET` prints a report
and records nothing. `encode` and `decode` take `-` for standard input. The exit code is 1 if a
packet or a request is refused, and 2 for trouble with the command line or a file.

| If | Then |
|-|-|
| A report is lost or damaged | Carry the same packet again. Encoding it again makes a new report. |
| A proposal or its acknowledgment is lost | Run `phrasebook ship resend`. Until it's acknowledged, reports use the edition before. |
| The ship shows a higher cost for edition 1's phrases than the shore does | The last resend was lost, and an earlier attempt was acknowledged. No harm is done. `phrasebook ship resend 1` makes them agree, at the cost of one more attempt. |
| The shore says that edition 1 is missing | Run `phrasebook ship resend 1`, and then receive the report again. |
| The offices' editions differ, as after the sender is restored from an old backup | Reports still work in the last edition that they share. To learn more phrases, make new folders at both ends, and keep the old ones for late reports. |

Studying a year of daily reports (1 MB) takes about a second, and 27 MB takes about 25 seconds and
450 MB of memory. Packets are checksummed against accidents, but aren't encrypted or signed.

## What's proved

- A report is only posted in the edition that's recorded as acknowledged, and that record only
  advances to an edition whose number and fingerprint an acknowledgment has matched.
- A report's packet decodes to exactly the bytes that were encoded, at any office that holds the
  sender's acknowledged editions, however many more it has accepted since. This rests on a check at
  run time that each phrase the search finds really matches the text.
- No command changes or drops an edition that it has loaded. A proposal or an acknowledgment is
  only posted after the state that holds its edition has been saved.
- Each proposed phrase's estimated saving on the past reports is more than its bytes in the
  proposal, and the whole edition's is more than the proposal and its acknowledgment. Every run
  measures this and drops what falls short. The measuring itself is only tested.

## What's only tested

- The mix of phrases and literals is the cheapest (against a slow search), and useful phrases are
  found.
- Over a link that repeats and reorders packets, and loses some for good, no report is delivered
  twice. The sender's ledger has every report and proposal that it sent. The receiver's has the
  reports that arrived, and each edition's attempts up to the latest that arrived. So the ledgers
  differ while a report or an edition's last attempt is missing, and are the same once it arrives.
- Damaged and misaddressed packets, and those from another dictionary, are refused. This relies on
  32-bit checksums and fingerprints.
- Phrases aren't credited with more bytes than they spared the link.
- The files: state survives kills, power cuts and disk errors, and commands that run at the same
  time take turns.
