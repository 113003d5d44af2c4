#!/bin/sh
# Tests the output and exit codes of the built program, $PROGRAM. It runs in an empty folder.
set -eu

# Runs a command, saves what it prints in the files out and err, and checks its exit code.
expect_exit() {
  expected_code=$1
  shift
  code=0
  "$@" > out 2> err || code=$?
  if [ "$code" != "$expected_code" ]; then
    echo "$*: expected exit code $expected_code, but got $code: $(cat err)"
    exit 1
  fi
}

expect_text() {
  grep -qF -- "$2" "$1" || { echo "expected '$2' in $1, but got: $(cat "$1")"; exit 1; }
}

expect_exit 2 "$PROGRAM" list estate
expect_text err "there's no store"

expect_exit 0 "$PROGRAM" init estate
printf 'The PIN is in the blue teapot.\n' > note
expect_exit 0 "$PROGRAM" put estate bank/harbor < note
expect_exit 0 "$PROGRAM" get estate bank/harbor
diff note out
expect_exit 1 "$PROGRAM" get estate bank/other

# My place goes along with the folder.
expect_exit 0 "$PROGRAM" next estate
{ echo bank/harbor; cat note; } | cmp - out
mv estate moved
expect_exit 1 "$PROGRAM" next moved
echo 'no more notes' | cmp - err
mv moved estate

# A step that was taken, but couldn't be printed, doesn't look like a refusal.
expect_exit 101 sh -c '"$PROGRAM" next estate > /dev/full'

grep -q teapot estate/notes.pages
expect_exit 0 "$PROGRAM" erase estate bank/harbor
expect_exit 1 grep -e teapot -e harbor estate/notes.pages estate/notes.journal
expect_exit 1 "$PROGRAM" erase estate bank/harbor

expect_exit 0 "$PROGRAM" audit estate teapot harbor

# The folder may be a link, but its files may not.
ln -s estate shortcut
expect_exit 0 "$PROGRAM" list shortcut
expect_exit 0 "$PROGRAM" init other
for link in 'ln estate/notes.pages' 'ln -s notes.pages' 'ln -s missing' 'ln note'; do
  rm estate/notes.journal
  $link estate/notes.journal
  for command in 'list estate' 'next estate' 'salvage estate --into new' \
    'salvage other --into estate' 'wipe estate --yes'; do
    expect_exit 2 "$PROGRAM" $command
    expect_text err link
  done
done
rm estate/notes.journal
expect_text note teapot
expect_exit 0 "$PROGRAM" audit estate

# No key or phrase is taken for a path, even one that names the folder that holds the link.
mkdir bank
ln -s ../estate bank/store
for key in bank . "$PWD/bank" --into=bank; do
  expect_exit 0 "$PROGRAM" put bank/store -- "$key" < note
  expect_exit 0 "$PROGRAM" get bank/store -- "$key"
  diff note out
  expect_exit 0 "$PROGRAM" erase bank/store -- "$key"
  expect_exit 0 "$PROGRAM" audit bank/store -- "$key"
done
expect_exit 0 "$PROGRAM" put bank/store bank < note
expect_exit 0 "$PROGRAM" salvage --into bank/new bank/store
expect_exit 0 "$PROGRAM" erase bank/store bank
expect_exit 0 "$PROGRAM" audit bank/store bank
expect_exit 0 "$PROGRAM" audit bank/store -- --into bank

# A salvage that was made, but couldn't say so, doesn't look like a refusal.
expect_exit 101 sh -c '"$PROGRAM" salvage estate --into other > /dev/full'

# Plants a leftover in the gap of the only leaf.
printf teapot | dd of=estate/notes.pages bs=1 seek=10000 conv=notrunc 2> err
expect_exit 1 "$PROGRAM" audit estate
expect_text out 'page 2 has leftover bytes in its gap'

# Only the owner can read the notes.
test -z "$(find estate -perm -040 -o -perm -004)"

expect_exit 0 "$PROGRAM" --help
expect_text out usage
