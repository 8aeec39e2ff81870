# Two Rivers, Rival Signs

Two-pen plotter drawings in which a black river and a brown river share one channel and try to
out-advertise each other all the way downstream. Six boasts, each bigger than the last, shove the
boundary from bank to bank, where it rolls up into eddies of small print. At the mouth, both shout
for the last exclamation mark.

## Running it

    stet release -o out/two-rivers

    out/two-rivers --seed 14 > river.svg
    out/two-rivers --black "Pike & Sons" --brown "Mrs Tench's" --black-sells fish -o fish.svg
    out/two-rivers --black-sells tyres --brown-sells "crème brûlée" --layer brown -o brown.svg

The seed, which is 1 unless you give one, chooses the course, the boasts and whatever you leave out.
Two shops that both sell one of these get that trade's own boasts: fish, bread, eggs, pies, cheese,
coffee, hats, beds, ices, clocks, boots, knives, honey, books, soap or pickles.

The SVG is an upright A3 sheet for two 0.25 mm pens. It has a numbered layer for each pen, and
nothing in those but unfilled paths, in an order that keeps the pen's travel short. `--layer` gives
one pen's layer alone.

Names and goods are painted in capitals. They may use A to Z, digits, `& ! ? . , : ' - + / % $ £ *`
and one common accent on a letter, and can run to about 45 characters if they can break into two
lines. Any other character, or words too long to read, is refused with exit code 2. The code is 3
if the drawing can't be written.

## How it's drawn

The water is a height map, and the current lines are its contours (src/currents.stet). Each letter
is a steep ridge on that map, so the lines that meet it swerve along it and bunch until they look
solid, and its drop shadow is a gentler slope (src/relief.stet). Only the small print, and the band
with which each pen outlines its rival's bank, are drawn apart from the map. src/drawing.stet puts
it all together.

## What's proved, checked and tested

- **The inks never touch or cross.** This is checked on every run, before anything is written, and
  a drawing that failed would stop the program. The check is proved: strokes that pass it keep the
  middles of the two pens at least 0.55 mm apart, at every spot along every move. That drawings do
  pass it, and that the SVG holds the same strokes, is only tested.
- **Every boast is bigger than the last.** It's proved that the chosen heights of the capitals grow
  by at least a tenth each time, and that none is under 6.5 mm. That the letters are then painted at
  those heights is only tested.
- **Every stroke is on the sheet.** This is checked on every run.
- **Only tested:** each river has half the water, to 0.1% of the whole; either layer alone outlines
  its rival; each boast leaves its rival less room; lettering keeps clear of the boundary and the
  banks; the file has only pen strokes; and the same options give the same drawing. test/sheet.py
  measures the clearance, the outlines and the water on finished SVG files.
- Whether the lettering reads well was judged by eye, on a screen. No drawing has been put through
  a real plotter.
