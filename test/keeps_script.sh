#!/bin/sh
# Tests that the built program, $PROGRAM, never saves a drawing over its script, whatever each is
# called. It runs in an empty folder.
set -eu

printf '# My only copy\nblack address: 12 Towpath Lane\n' > original
cp original words.txt
mkdir folder
ln words.txt hard
ln -s words.txt soft
ln -s ../soft folder/softer
ln -s . here
names="words.txt ./words.txt $PWD/words.txt folder/../words.txt here/words.txt hard soft folder/softer"

# Runs the program, and expects it to refuse, with nothing changed under any name.
expect_refusal() {
  code=0
  "$PROGRAM" "$@" 2> err || code=$?
  for name in $names; do
    cmp -s original "$name" || { echo "$* changed $name" >&2; exit 1; }
  done
  [ "$code" = 2 ] || { echo "$* exited with $code" >&2; exit 1; }
  grep -q 'the drawing would overwrite the script' err
}

for script in $names /dev/stdin; do
  for out in $names; do
    expect_refusal --script "$script" -o "$out" < words.txt
    expect_refusal --script "$script" --layer brown --out "$out" < words.txt
  done
  expect_refusal --script "$script" -o /dev/stdout < words.txt 1<> words.txt
  expect_refusal --script "$script" -o /dev/fd/3 < words.txt 3<> words.txt
done

# A copy is another file, and --words may save over the script by any name.
cp original copy
"$PROGRAM" --script words.txt -o copy
grep -q '^<svg' copy
"$PROGRAM" --script words.txt --words > transcript
for out in $names; do
  cp original "$out"
  "$PROGRAM" --script "$out" --words -o "$out"
  cmp transcript "$out"
done

# A device or a pipe holds nothing to lose, so it may be both.
"$PROGRAM" --script /dev/null -o /dev/null
mkfifo pipe
timeout 300 "$PROGRAM" --script pipe -o pipe &
timeout 300 sh -c 'cat original > pipe && cat pipe' > piped
wait $!
cmp copy piped
