# Two Rivers, Rival Signs

This program makes drawings for a two-pen plotter. A black river and a brown river share one channel,
and each advertises a rival shop in letters that are made of its own currents. Every boast is bigger
than the last, and shoves the boundary toward the other bank, where it rolls up into an eddy of small
print. At the mouth, both rivers shout for the last exclamation mark.

## Making a drawing

Run these commands in the project's folder. The first builds the program, and the second draws two
fishmongers in a few seconds.

    stet build -o tmp/two-rivers
    tmp/two-rivers --black "Pike & Sons" --brown "Mrs Tench's" --black-sells fish -o tmp/fish.svg

The drawing is an SVG of an upright A3 sheet, with a numbered layer for each of two 0.25 mm pens.
Without `-o` it's printed, and `--layer brown` or `--layer black` gives one pen's layer alone.
`--seed`, which is 1 unless you give one, chooses the river's course, the boasts and any names or
goods that you leave out. `--help` lists all the options.

You can also write the words yourself. `--words` gives all that a sheet says instead of drawing it,
and `--script` takes words in the same form. So you can save the seed's words, edit them and give
them back:

    tmp/two-rivers --seed 14 --words -o tmp/words.txt
    tmp/two-rivers --seed 14 --script tmp/words.txt -o tmp/river.svg

A script doesn't hold the seed, the names or the goods, so give the same options again. The heading
that `--words` prints is only a comment.

**Never send the output to your script with the shell's `>`, `>>` or `1<>`.** The program can't
protect it from those, and `>` empties the file before the program starts. Use `-o`, which refuses
to save a drawing over its script, though it lets `--words` replace it.

## What's proved, and what's only tested

These things are proved about the plan of a sheet, which settles its words and where they go:

- Each name and boast gets a sign that has all of its words in order, marked for its own river's ink.
- Each boast's capitals are about a tenth taller than the last's, or more, and none is under 6.5 mm.
- Each boast in your script replaces the seed's. Each of your excuses and heckles stands whole at the
  start of a text that's marked for its own arm of an eddy, and for the right ink.
- A shop gets just the address that your script gives it, marked for its own ink, or else gets none.

It's also proved that drawing a plan refuses nothing, so `--words` is a fair way to try a script, and
that putting the strokes in order for the pen loses none and repeats none. The compiler checks that
drawing uses no clock, file or other outside input, so the same options and script give the same sheet.

Three rules are checked on every run, before anything is written. That drawings pass these checks is
only tested, and one that couldn't would stop the program.

- The inks never touch or cross. It's proved that strokes which pass this check keep the middles of
  the two pens at least 0.55 mm apart, all along every move.
- Small print keeps off the shore, at the ends of each move of the pen. It's proved that no arm skips
  this check, but not that it measures rightly.
- Every stroke is on the sheet.

Everything else is only tested. That includes reading your options and script, matching each key to
its place, turning words into letters, and refusing just the words that don't fit. It includes that
`--words` says what the sheet says, and that the SVG holds the strokes that were checked. It also
includes all that the plan becomes on paper. Tests read the words back from the strokes of finished
sheets, and check their places, sizes and inks. They measure that each river has half the water, that
each layer alone outlines its rival, and that no current crosses the hole in a letter.

The tests' reader knows the program's own letter shapes, so it shows that the right letters are there.
That a person finds them easy to read was judged by eye, on a screen. No drawing has been put through
a real plotter.

## Writing a script

A script is UTF-8 text, with a key and its words on each line. The lines can be in any order, and the
seed fills in any that you leave out, except for the addresses.

    # For the cycle fair
    boast 1: Fast bikes
    excuse 1: Downhill only
    heckle 1: Ha
    excuse 3: Pushing allowed * Gradient 1:50
    boast 8: Fly
    black address: 12 Towpath Lane * 01865 123456

The boasts run downstream, and the odd ones are black's. Boasts 7 and 8 are the cries at the mouth,
which can't have a `!`. Each of the other six has an eddy, with an `excuse` in the boaster's arm and a
`heckle` in its rival's. A `*` is a diamond between phrases, and more diamonds fill any room that you
leave in an arm. A `black address` or a `brown address` goes in one line at the foot of the sheet.

## Limits

All words are painted in capitals. They may use A to Z, digits, `& ! ? . , : ' - + / % $ £ *` and one
accent on a letter, like those of `à é ô ñ ü å ç`. A name or a shop's goods can have about 45
characters, and one word of them about 25. The two addresses share about 115. The other places hold
roughly this many:

| | 1 | 2 | 3 | 4 | 5 | 6 | 7 | 8 |
|-|-|-|-|-|-|-|-|-|
| boast | 60 | 60 | 55 | 55 | 50 | 45 | 13 | 12 |
| excuse | 28 | 34 | 42 | 49 | 58 | 67 | | |
| heckle | 17 | 21 | 29 | 33 | 41 | 49 | | |

A boast that long takes two lines and breaks only at a space, so one word can have about half as many.
A cry stays on one line. A long boast shrinks all those before it, so short cries give the boldest sheet.

Once in a while an arm is too narrow for a tail or an accent, as on a Q or an É. Editing a boast moves
the eddies, so this can happen to a line that you didn't touch. Reword that line, or delete it to let
the seed choose again.

Words that can't be painted or don't fit are refused, and so is a badly written line. The message
gives the number of any line at fault, nothing is printed or saved, and the exit code is 2. The code
is 3 if the output can't be written.

## Working on the program

SPEC.md is the brief, and NOTES.md has the rules in full. src/plan.stet settles the words and where
they go, and src/drawing.stet draws them. The water is a height map, and the current lines are its
contours (src/currents.stet). Each letter is a steep ridge on that map, so the lines bunch along it
until they look solid (src/relief.stet). The small print and the addresses are drawn apart from the
map, in single strokes (src/single_stroke.stet).

A change has to pass `stet prove --thorough` and `stet test --thorough --scripts`. Some faults show in
only one seed of a thousand, so after changing the swell, the layout or the lettering, run the two
sweeps as well. On four cores, the first checks 10,000 seeds' layouts in about 11 minutes, and the
second reads 200 finished sheets in about half an hour. Each prints any order that breaks a rule, and
takes `--first` and `--count` to choose other seeds.

    stet build slow/layouts.stet -o tmp/layouts && tmp/layouts
    stet build && stet build slow/sheets.stet -o tmp/sheets && PROGRAM=$PWD/tmp/main tmp/sheets

To check that a huge line is refused in little memory, run `PROGRAM=tmp/main test/huge_lines.py --memory`.
