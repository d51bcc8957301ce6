#!/bin/sh
# Sends a report between two offices with the built program, $PROGRAM. It runs in an empty folder.
set -eu

"$PROGRAM" ship init --name aurora --peer bergen
"$PROGRAM" shore init --name bergen --peer aurora

printf 'All is well.\r\n\000\377' > note
"$PROGRAM" ship encode - < note
"$PROGRAM" shore receive ship/outbox/report-1.pkt
cmp note shore/inbox/report-1.txt
"$PROGRAM" shore decode ship/outbox/report-1.pkt | cmp note -
