# Notes

## Open questions
None.

## Rules that must always hold
1. The two inks never touch or cross, even in the tightest curl.
2. Either layer plotted alone shows the silhouette of its rival. It runs a steady 1 mm outside the rival, and is open at the top and the bottom.
3. I can read every boast. If my words can't be drawn readably, I'm told so, and nothing is dropped or garbled.
4. Every boast is bigger than the last, and shoves the boundary nearer to the other bank. Bigger means that its letters are taller and wider. It needn't cover more paper: a short answer like BESTER is the joke.
5. Each river ends up with half the water. That's half the area between the banks, whatever length of line each pen draws.
6. Every mark is a stroke that a real pen can draw, and it's on the sheet.
7. The same seed and shops give me the same drawing.
8. No current crosses the hole of any character in a name or a boast, the cries included, or leaves a stub or a speck in one. A hole is paper that one character wholly encloses. Its character's own outline and drop shadow may show in it, and it's never filled in, or robbed of its shadow, to hide a current.

## Other rules
- Black has the left bank and boasts first. Each shop's name is painted at its source.
- If only one shop's goods are given, the other sells the same. If only one shop's name is given, the other gets a different one.
- The two cries at the mouth count as boasts, and are the biggest. They don't shove the boundary, which runs down through the exclamation mark and leaves the sheet in the middle.
- Long goods make the first two boasts smaller. A name is never under 5 mm tall, and a blank one is refused.
- Letters under 8 mm have no drop shadow, and a sign has flourishes only where there's room.
- A sign's letters don't touch each other, though a shadow or a current may run from one to the next. Its two lines move apart if a tail could meet an accent, and its swash runs below any tails.
- A current goes round a hole unbroken, inside the letter's paint, and never stops short in open water. It may still pass between letters, and through the open side of a C or an E.
- Where a character's serifs meet, as a small M's can, the paper that they close off counts as a hole.
- Small print doesn't touch the shore. Where the swell narrows an arm, that arm's letters are shorter, by at most 28%. If that isn't enough, the arm does without phrases that have a tail or an accent.
- In each eddy, the boaster's arm holds its excuses and the rival's arm holds heckles. No phrase of small print appears twice on a sheet.
- The SVG's title lists the shops and the boasts. Its cream background is only a style, and isn't plotted.
