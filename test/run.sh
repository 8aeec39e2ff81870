#!/bin/sh
# Tests the options and exit codes of the built program, $PROGRAM. It runs in an empty folder.
set -eu

# Runs the program, saves what it prints in the files out and err, and checks its exit code.
expect_exit() {
  expected=$1
  shift
  code=0
  "$PROGRAM" "$@" > out 2> err || code=$?
  [ "$code" = "$expected" ] || { echo "expected exit code $expected, got $code: $(cat err)"; exit 1; }
}

# The same options give the same drawing, printed or saved, and another seed gives another.
"$PROGRAM" --seed 3 --black-sells fish > printed.svg
"$PROGRAM" --seed 3 --black-sells fish --out saved.svg
cmp printed.svg saved.svg
grep -q 'FRESH FISH / FRESHER FISH / STILL SWIMMING' saved.svg
"$PROGRAM" --seed 4 --black-sells fish | grep '<path' > other.paths
grep '<path' saved.svg > both.paths
if cmp -s both.paths other.paths; then echo "the seed changed nothing"; exit 1; fi

# The two layers, drawn one at a time, are exactly the whole drawing.
for ink in black brown; do
  "$PROGRAM" --seed 3 --black-sells fish --layer $ink | grep '<path'
done > layers.paths
cmp both.paths layers.paths

# Saving prints nothing, and brown alone is exactly the brown layer of a sheet that's full of holes.
save_oxford() {
  expect_exit 0 --seed 3 --black "Good Food Co-op of Old Oxford Road" \
    --brown "Collocott & O'Connor Chocolate Co." \
    --black-sells "cocoa, coffee and chocolate croissants" "$@"
  if [ -s out ] || [ -s err ]; then echo "saving printed something"; exit 1; fi
}
save_oxford -o oxford.svg
save_oxford --layer brown -o brown.svg
grep '<path' brown.svg > brown.paths
sed -n '/<g id="brown"/,$p' oxford.svg | grep '<path' | cmp - brown.paths

# About the longest argument that a system will pass is refused, and leaves the saved drawing alone.
long=$(yes 'fish' | head -n 25000 | tr '\n' ' ')
expect_exit 2 --black-sells "$long" --out saved.svg
grep -q 'too long' err
cmp printed.svg saved.svg

# Seed 14 is always the same drawing: with no script, an empty one, or its own words.
"$PROGRAM" --seed 14 -o brook.svg
sha256sum brook.svg | grep -q 064ad69929d33e715bd0ddcb78956f19518fb1965c2ef95b3fa7b093041a7a1d
: > empty.txt
"$PROGRAM" --seed 14 --words -o words.txt
for script in empty.txt words.txt; do
  "$PROGRAM" --seed 14 --script $script | cmp - brook.svg
done

# A script's boasts are in the title, and the words of its sheet draw that sheet again.
printf 'boast 3: Never blunt\nheckle 6: Says who?\nboast 8: Ça, non\n' > blunt.txt
expect_exit 0 --seed 14 --script blunt.txt -o blunt.svg
grep -q 'SHARPER KNIVES / NEVER BLUNT / SPLITS ATOMS / .* / OURS / ÇA, NON</title>' blunt.svg
"$PROGRAM" --seed 14 --script blunt.txt --words > words.txt
"$PROGRAM" --seed 14 --script words.txt | cmp - blunt.svg

# Addresses add strokes at the end of their own layers, and change nothing else in the file. That
# holds even for one that shares CASH ONLY with the seed.
printf 'black address: The Old Mill * Cash only\nbrown address: 3 Café Row, Oxford\n' > shops.txt
expect_exit 0 --seed 14 --script shops.txt -o shops.svg
at_foot='^<path d="M[0-9]* 41[1-5][0-9][0-9]l'
grep -v "$at_foot" shops.svg | cmp - brook.svg
[ "$(grep -B1 '^</g>' shops.svg | grep -c "$at_foot")" = 2 ]
expect_exit 0 --seed 14 --script shops.txt --layer brown -o brown.svg
grep '<path' brown.svg > brown.paths
sed -n '/<g id="brown"/,$p' shops.svg | grep '<path' | cmp - brown.paths
"$PROGRAM" --seed 14 --script shops.txt --words > words.txt
"$PROGRAM" --seed 14 --script words.txt | cmp - shops.svg

# A huge line is refused by its number, however far down it is.
for key in 'boast 3' 'heckle 3' 'brown address'; do
  { yes '# fish' | head -n 1000000; echo "$key: $long"; } > huge.txt
  expect_exit 2 --script huge.txt --out saved.svg
  grep -q "line 1000001: $key is too long" err
done
cmp printed.svg saved.svg

expect_exit 3 --out missing/river.svg
expect_exit 0 --help
grep -q usage out
