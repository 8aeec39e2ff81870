# Two Rivers, Rival Signs

Two-pen plotter drawings in which a black river and a brown river share one channel and try to
out-advertise each other all the way downstream. Six boasts, each bigger than the last, shove the
boundary from bank to bank, where it rolls up into eddies of small print. At the mouth, both shout
for the last exclamation mark.

## Running it

    stet release -o out/two-rivers

    out/two-rivers --seed 14 > river.svg
    out/two-rivers --black "Pike & Sons" --brown "Mrs Tench's" --black-sells fish -o fish.svg
    out/two-rivers --black-sells tyres --brown-sells "crème brûlée" --layer brown -o brown.svg

The seed, which is 1 unless you give one, chooses the course, the boasts and whatever you leave out.
Two shops that both sell one of these get that trade's own boasts: fish, bread, eggs, pies, cheese,
coffee, hats, beds, ices, clocks, boots, knives, honey, books, soap or pickles.

The SVG is an upright A3 sheet for two 0.25 mm pens. It has a numbered layer for each pen, and
nothing in those but unfilled paths, in an order that keeps the pen's travel short. `--layer` gives
one pen's layer alone.

Names and goods are painted in capitals. They may use A to Z, digits, `& ! ? . , : ' - + / % $ £ *`
and one accent on a letter, like those of `à é ô ñ ü å ç`. They can run to about 45 characters on two
lines, but break only at a space, so one word can have about 25. Any other character, or words too
long to read, is refused with exit code 2. The code is 3 if the drawing can't be written.

## Writing and proofreading the quarrel

`--words` prints all that a sheet says instead of drawing it, and `--script` takes your own words in
the same form. So you can save the seed's words, edit them and give them back:

    out/two-rivers --seed 14 --words -o words.txt
    out/two-rivers --seed 14 --script words.txt -o river.svg

The heading that `--words` prints, with the shops' names, is only a comment, and editing it changes
nothing. A script doesn't hold the seed, the names or the goods, so give the same ones again as options.

A script is UTF-8 text. Its lines can be in any order, and the seed fills in any that you leave out.
A line ends at a line feed, a carriage return, the pair CR LF, a vertical tab, a form feed, U+0085,
U+2028 or U+2029, and one file may mix them.

    # For the cycle fair
    boast 1: Fast bikes
    excuse 1: Downhill only
    heckle 1: Ha
    boast 3: No hill too steep
    excuse 3: Pushing allowed * Gradient 1:50
    boast 7: Ride
    boast 8: Fly

The boasts run downstream, and the odd ones are black's. 7 and 8 are the cries, which can't have a
`!`. Each of the other six has an eddy, with an `excuse` in the boaster's arm and a `heckle` in its
rival's. In an arm, `*` is a diamond between phrases, and more diamonds fill whatever room you leave.
Words take the same characters as names. Each place holds roughly this many:

| | 1 | 2 | 3 | 4 | 5 | 6 | 7 | 8 |
|-|-|-|-|-|-|-|-|-|
| boast | 60 | 60 | 55 | 55 | 50 | 45 | 13 | 12 |
| excuse | 28 | 34 | 42 | 49 | 58 | 67 | | |
| heckle | 17 | 21 | 29 | 33 | 41 | 49 | | |

Those boasts take two lines, so one word can have about half as many. A cry stays on one line. Since
each boast is bigger than the last, a long one shrinks all those before it, and short cries give the
boldest sheet. An excuse or a heckle that's a little too long is set up to a twentieth tighter.

Editing a boast moves the eddies, which changes their arms a little. With the same seed and shops,
small print that you saved and left alone is never refused as too long. But once in a while the swell
leaves an arm too narrow for a tail or an accent, and editing a boast can cause this, even in a line
that you didn't touch. Reword that line, or delete it to let the seed choose again.

A script can also say where to find either shop, or both. The seed never invents an address.

    black address: 12 Towpath Lane * 01865 123456
    brown address: 3 Café Row, Oxford

Each is a straight line of 3 mm capitals in its shop's ink, 5 mm above the bottom edge. Black's begins
10 mm from the left edge, and brown's ends 10 mm from the right. An address takes the same characters
as an arm, and no diamonds are added. The 277 mm between those margins hold roughly 115 characters.
One address may have them all, but two have to share them, and leave a word's space between. The
rest of the drawing stays as it was, and `--words` prints any addresses last.

A line that's badly written or doesn't fit is refused by its number, with exit code 2, and nothing is
printed or saved. `--words` refuses the same, and is a quick way to try a script.

A drawing is refused in the same way if `-o` leads to its script, by any path or link. `--words` may
save over the script that it read. Use `-o` and not the shell's `>` for that, and never send a drawing
to the script with `>`: the shell empties the file before the program starts.

## How it's drawn

The water is a height map, and the current lines are its contours (src/currents.stet). Each letter
is a steep ridge on that map, so the lines that meet it swerve along it and bunch until they look
solid, and its drop shadow is a gentler slope (src/relief.stet). The water in each hole of a letter
is a level pool, which has no contours, so the currents go round it (src/pool.stet). Only the small
print, the addresses, and the band with which each pen outlines its rival's bank, are drawn apart
from the map.
src/plan.stet settles the words and where they go, and src/drawing.stet draws them.

## What's proved, checked and tested

- **The inks never touch or cross.** This is checked on every run, before anything is written, and
  a drawing that failed would stop the program. The check is proved: strokes that pass it keep the
  middles of the two pens at least 0.55 mm apart, at every spot along every move. That drawings do
  pass it, and that the SVG holds the same strokes, is only tested.
- **No sign loses a word.** It's proved that each name and each boast gets a sign that's marked for
  its own river's ink, and has all of its words in order.
- **Every boast is bigger than the last.** It's proved that each boast's capitals are planned to be
  at least a tenth taller than the last's (over 1.099 times), and that none is under 6.5 mm. That the
  letters also get wider is only tested.
- **A script's words reach their places.** It's proved that each of your boasts replaces the seed's.
  It's also proved that an eddy's two texts start with your whole excuse and your whole heckle, marked
  for the boaster's ink and the rival's. That each boast has its eddy, and that only diamonds follow
  your words, is only tested.
- **An address goes to its own shop.** It's proved that a shop with an address in the script gets
  just that one, marked for its own ink, and that a shop without one gets none. That the rest of the
  drawing stays as it was is only tested.
- **`--words` refuses what drawing would.** Both start from the same plan of the sheet, and it's
  proved that drawing a plan refuses nothing. It could still stop at one of the checks that are made
  on every run.
- **Putting the strokes in order for the pen loses none and repeats none.** This is proved.
- **Small print keeps off the shore.** This is checked on every run, at the ends of each move of the
  pen, and it's proved that no arm skips the check. That the check measures rightly, and that each
  arm finds words that pass it, is only tested.
- **Every stroke is on the sheet.** This is checked on every run.
- **The same options and script give the same drawing.** The compiler checks that drawing uses no
  clock, file or other outside input, and a test compares two runs.

The four proofs about signs, boasts, scripts and addresses are about the plan, and not the paper. They
share three gaps, which are only tested:

- **Before the plan:** reading the options and the script, matching each key to its place, and
  turning words into letters.
- **Refusals:** that words which fit are accepted, and that those which don't are refused.
- **After the plan:** that the words are drawn whole and uncrowded, in the right place, at the
  planned size and by the pen that they're marked for, and that `--words` prints them and gives the
  same drawing again.

The rest is only tested:

| Where | What |
|-|-|
| test/words.stet, on nine finished sheets | The names, the boasts and the small print can be read back from their own pen's strokes, letter for letter. The signs' heights are right to 4%, and the boasts grow. The flourishes are there, and the inks share the last mark. |
| test/own_words.stet, on nine sheets with scripts | The same, for a script's words, even in arms that are set tighter or start sooner. On all eighteen, `--words` says what was read, and the foot of each layer reads as its shop's address, or as nothing. |
| test/holes.stet, on the same eighteen | No current, stub or speck is in a hole of any name or boast. No hole is filled in, or has lost its shadow. |
| src/pool.tests, on every character | The same, for one character in straight currents: at its smallest in both inks, and at generated sizes and angles. The water away from a hole is left as it was. |
| src/drawing.tests, on two sheets | Every current runs unbroken from the source to the mouth. |
| test/sheet.py, on seven finished sheets | Each layer has only pen strokes, in its own colour, and alone outlines its rival. The inks are apart. Each river has half the water, to 0.1% of the whole. The six lobes take turns, each reaches further and leaves less room than the last, and each has an eddy. |
| test/layout_rules.stet, on generated layouts | The sizes, the shoves and the water again. Lettering, accents, tails, flourishes and small print keep clear of the shore. The seed repeats no phrase. |
| test/script_rules.stet, on generated scripts | Each line is in its place and its ink. `--words` matches the signs and the arms, and gives the same plan when it's the script. Saved small print is taken word for word after boasts are edited. |
| src/small_print.tests | The seed's small print is never too long for its arm, however far the eddy moves in the strongest swell. At their tightest, no two characters touch, and words stay distinct. |
| src/script.tests | Any mix of line ends gives each line its own words and number. |
| test/keeps_script.sh | A drawing isn't saved over its script, by any pair of paths or links. |
| test/huge_lines.py | A 1 MB line of any shape is refused quickly, with the right message. Run by hand with `--memory`, it also checks that this takes under 100 MB. |
| test/run.sh | Seed 14 is byte for byte as it was before scripts, with an empty one or with its own words. Addresses only add strokes at its foot. |
| src/address.tests | An address's size, spacing and margins, and the widest one and the closest pair that are taken. Generated pairs keep clear of each other, the river and the edge. |
| src/sign.tests, on every pair of characters | A sign's letters don't touch, even at their smallest and most squeezed. |
| src/specimen.txt | The shape of every character, which was checked by eye. |

The reader in test/reader.stet is told where each line runs and how big it is, and knows the
program's own letter shapes. So it shows that the right letters are on the paper, and not that a
person finds them easy to read. That was judged by eye, on a screen. No drawing has been put through
a real plotter.

That the holes are clear isn't proved, or checked on every run. test/holes.stet paints each character
alone, and floods the paper to find its holes, which isn't how the program finds them. In each hole,
the strokes on the sheet must match those that the character would have in still water, to about
0.2 mm. It uses the program's own brush and relief for that, so it doesn't judge the shape of an
outline or a shadow.

## Sweeps

Some faults show in only one seed of a thousand. After changing the swell, the layout or the
lettering, run the sweeps in slow/, which are too long for the gate. Each prints the options of any
drawing that breaks a rule, and then exits with 1. `--first` and `--count` choose other seeds.

    # 10,000 seeds' layouts, each also with invented shops, a script and edits: about 11 minutes on four cores
    stet build slow/layouts.stet -o tmp/layouts && tmp/layouts

    # 200 finished sheets, read and measured as above: about half an hour
    stet build && stet build slow/sheets.stet -o tmp/sheets && PROGRAM=$PWD/tmp/main tmp/sheets
