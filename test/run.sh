#!/bin/sh
# Tries the built program, $PROGRAM, with a real child process for an editor.
set -eu
export TMPDIR="$PWD/temp"
mkdir "$TMPDIR"

printf 'episode,date\n1,2027-02-15\n2,2027-02-22\n3,2027-03-01\n' > episodes.csv
printf 'sponsor,category,reads,per_episode,per_month\nAcme,beds,1,1,1\nDoze,beds,1,1,1\n' > contracts.csv
header='|episode|date|pre-roll|mid-roll|post-roll|'
printf '%s\n|1|2027-02-15|Acme|||\n|2|2027-02-22|Doze|||\n' "$header" > bad
printf '%s\r\n|1|2027-02-15| acme |||\r\n# mine\n|3|2027-03-01|Doze|||' "$header" > good

# Writes the bad plan, and mends it if it's reopened.
echo 'if cmp -s bad "$1"; then cp good "$1"; else cp bad "$1"; fi' > editor.sh
export VISUAL='sh editor.sh'

code=0
echo n | "$PROGRAM" episodes.csv contracts.csv plan.txt > out 2> err || code=$?
test "$code" = 1
test ! -e plan.txt
cmp bad out
grep -qxF 'line 3: Doze in the pre-roll is too close to its beds competitor Acme on line 2' err
cmp bad "$TMPDIR"/rotation-unsaved-*.txt
rm "$TMPDIR"/rotation-unsaved-*.txt

echo y | "$PROGRAM" episodes.csv contracts.csv plan.txt > out 2> err
cmp good plan.txt
test "$(cat out)" = 'Saved plan.txt, with 2 reads.'
test -z "$(ls "$TMPDIR")"

# Only an ordinary file can be read a second time, so any other is refused before an edit is made.
expect_refused() {
  name=$1
  shift
  code=0
  VISUAL='touch opened' timeout 20 "$PROGRAM" "$@" > out 2> err || code=$?
  test ! -e opened
  test "$code" = 2
  test "$(cat err)" = "$name has to be an ordinary file, since it's read again after each edit"
}

cat episodes.csv | expect_refused /dev/stdin /dev/stdin contracts.csv new.txt
mkfifo pipe
ln -s pipe link
for odd in pipe link /dev/null; do
  expect_refused "$odd" "$odd" contracts.csv new.txt
  expect_refused "$odd" episodes.csv "$odd" new.txt
  expect_refused "$odd" episodes.csv contracts.csv "$odd"
done

# Links to ordinary files will do.
for file in episodes.csv contracts.csv plan.txt; do ln -s "$file" "linked-$file"; done
VISUAL='sed -i s/mine/ours/' "$PROGRAM" linked-episodes.csv linked-contracts.csv linked-plan.txt > out
grep -q ours plan.txt
