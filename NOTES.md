# Notes

## Open questions
- The spec doesn't say what "half the water" measures. Here it's the area between a river's bank and the boundary, and not the ink that it uses. By length of line, black draws about 47% to 51% of a sheet.
- Nor does it say what makes a boast "bigger". Here its letters are taller and wider, so a short boast may cover less paper than the long one before it. That happens on about three sheets in four, as with BESTER after SIMPLY THE BEST in seed 14. Should each cover more paper too? The answers would then have to be longer, or the long boasts smaller.
- The "exact silhouette" can't be exact if the inks never touch. Each layer's outline runs a steady 1 mm outside its rival's, and is open at the top and bottom, where the water flows in and out.
- Is a boast "readable" if a current runs through its letters? Here a few do, and under about 8 mm one can make an O look like an Ø. The alternative is to break a current where it meets a letter.

## Rules that must always hold
1. The two inks never touch or cross, even in the tightest curl.
2. Either layer plotted alone shows the silhouette of its rival.
3. I can read every boast. If my words can't be drawn readably, I'm told so, and nothing is dropped or garbled.
4. Every boast is bigger than the last, and shoves the boundary nearer to the other bank.
5. Each river ends up with half the water.
6. Every mark is a stroke that a real pen can draw, and it's on the sheet.
7. The same seed and shops give me the same drawing.

## Other rules
- Black has the left bank and boasts first. Each shop's name is painted at its source.
- If only one shop's goods are given, the other sells the same. If only one shop's name is given, the other gets a different one.
- The two cries at the mouth count as boasts, and are the biggest. They don't shove the boundary, which runs down through the exclamation mark and leaves the sheet in the middle.
- Long goods make the first two boasts smaller. A name is never under 5 mm tall, and a blank one is refused.
- Letters under 8 mm have no drop shadow, and a sign has flourishes only where there's room.
- A sign's letters don't touch each other, though a shadow or a current may run from one to the next. Its two lines move apart if a tail could meet an accent, and its swash runs below any tails.
- Small print doesn't touch the shore. Where the swell narrows an arm, that arm's letters are shorter, by at most 28%. If that isn't enough, the arm does without phrases that have a tail or an accent.
- In each eddy, the boaster's arm holds its excuses and the rival's arm holds heckles. No phrase of small print appears twice on a sheet.
- The SVG's title lists the shops and the boasts. Its cream background is only a style, and isn't plotted.
