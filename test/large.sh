#!/bin/sh
# Erases half of 200,000 notes and one of 50 MB, and looks for them with grep as well as the audit.
set -eu
export LC_ALL=C

"$PROGRAM" init estate
"$PROGRAM" seed estate 200000
yes 'a line of the diary' | head -c 50000000 > diary
"$PROGRAM" put estate a-diary < diary
"$PROGRAM" get estate a-diary | cmp - diary
"$PROGRAM" next estate > shown
{ echo a-diary; cat diary; } | cmp - shown
"$PROGRAM" erase estate a-diary
test "$(grep -a -c diary estate/notes.pages)" = 0

"$PROGRAM" list estate > all
test "$(wc -l < all)" -eq 200000
awk 'NR % 2 == 0' all > settled
awk 'NR % 2 == 1' all > kept

# Commands that run at once each get their own note. The last of those is among the erased.
for number in $(seq 100); do "$PROGRAM" next estate > "shown$number" & done
wait
head -q -n 1 shown[0-9]* | sort > found
head -n 100 all | cmp - found

"$PROGRAM" erase estate --stdin < settled
test "$("$PROGRAM" next estate | head -n 1)" = "$(sed -n 101p all)"
test ! -s estate/notes.journal

# The raw file has exactly one copy of each live key and reference, and none of any other.
grep -a -o 'maud[0-9]*@mail\.example' estate/notes.pages | sort > found
grep -o 'maud.*' kept | sort | cmp - found
grep -a -o 'EST-[0-9]*-' estate/notes.pages | tr -cd '0-9\n' | sort > found
tr -cd '0-9\n' < kept | sort | cmp - found

"$PROGRAM" list estate | cmp - kept
"$PROGRAM" audit estate --stdin < settled
