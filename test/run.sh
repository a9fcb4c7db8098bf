#!/bin/sh
# Tries the built program, $PROGRAM. It runs in an empty folder.
set -eu

printf 'episode,date\n1,2027-02-15\n' > episodes.csv
printf 'sponsor,category,reads,per_episode,per_month\nAcme,beds,1,1,1\n' > contracts.csv
VISUAL=true "$PROGRAM" episodes.csv contracts.csv plan.txt
grep -qF "| 2027-02-15 | Acme " plan.txt
