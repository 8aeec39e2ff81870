# Notes

## Open questions
1. Is it right that an arm starts about 5 mm sooner when edited boasts leave it more than a twentieth too short for a line that the seed chose? That's rare, and only in the second eddy. The other ways are to set the line up to a tenth tighter, which is crowded, or to refuse it, which breaks rule 13.
2. Should a drawing also be refused when the shell sends it to the script, as with `>> words.txt` or `1<> words.txt`? For now only `-o` is checked. Checking would need leave to read wherever the output goes, and couldn't help with `>`, which empties the script before the program starts.

## Rules that must always hold
1. The two inks never touch or cross, even in the tightest curl.
2. Either layer plotted alone shows the silhouette of its rival. It runs a steady 1 mm outside the rival, and is open at the top and the bottom.
3. I can read every boast. If my words can't be drawn readably, I'm told so, and nothing is dropped or garbled.
4. Every boast is bigger than the last, and shoves the boundary nearer to the other bank. Bigger means that its letters are taller and wider. It needn't cover more paper: a short answer like BESTER is the joke.
5. Each river ends up with half the water. That's half the area between the banks, whatever length of line each pen draws.
6. Every mark is a stroke that a real pen can draw, and it's on the sheet.
7. The same seed, shops and script give me the same drawing. An empty script is the same as none.
8. No current crosses the hole of any character in a name or a boast, the cries included, or leaves a stub or a speck in one. A hole is paper that one character wholly encloses. Its character's own outline and drop shadow may show in it, and it's never filled in, or robbed of its shadow, to hide a current.
9. Every word of my script is on the sheet, readable, in its place and its ink, or I'm refused. My words are never cut, crowded or swapped for the seed's. An arm's line that would otherwise be too long may be set up to a twentieth tighter, which isn't crowded so long as its letters don't touch and its words stay distinct.
10. `--words` says what the sheet says. Given back as the script, with the same seed and shops, it gives the same drawing, byte for byte.
11. An address is on the sheet whole, readable and in its shop's ink, or I'm refused. The seed never invents one.
12. An address changes nothing else. The title and every other stroke stay as they'd be without it, even if the seed's small print shares a phrase with it.
13. Small print that I saved and left alone is never refused as too long because I edited a boast. With the same seed and shops it's taken word for word, unless its arm is now too narrow for a tail or an accent.
14. A drawing never overwrites the script that it was made from, by any path or link. `--words` may save over it.

## Other rules
- Black has the left bank and boasts first. Each shop's name is painted at its source.
- If only one shop's goods are given, the other sells the same. If only one shop's name is given, the other gets a different one.
- The two cries at the mouth count as boasts, and are the biggest. They don't shove the boundary, which runs down through the exclamation mark and leaves the sheet in the middle.
- Long words make their own boast smaller, and those before it. A name is never under 5 mm tall, and a blank one is refused.
- Letters under 8 mm have no drop shadow, and a sign has flourishes only where there's room.
- A sign's letters don't touch each other, though a shadow or a current may run from one to the next. Its two lines move apart if a tail could meet an accent, and its swash runs below any tails.
- A current goes round a hole unbroken, inside the letter's paint, and never stops short in open water. It may still pass between letters, and through the open side of a C or an E.
- Where a character's serifs meet, as a small M's can, the paper that they close off counts as a hole.
- Small print doesn't touch the shore. Where the swell narrows an arm, that arm's letters are shorter, by at most 28%. If that isn't enough, the seed does without phrases that have a tail or an accent, and a line of mine that has one is refused.
- Boasts can shorten the second eddy's arms by more than a twentieth. An arm then starts about 5 mm sooner, but only for a line of the seed's own phrases that it would hold with the eddy higher or lower. Any other line that needs more than a twentieth is refused.
- In each eddy, the boaster's arm holds its excuses and the rival's arm holds heckles.
- I may repeat myself, but the seed's small print never repeats a phrase: its own, or one from my arms or my boasts. If I've used all that it had for an arm, it says something numbered, like SEE NOTE 3 or FIB NO. 3.
- The seed's phrase about a shop is one phrase, even if the name or goods put a diamond in it. It's left out if any part of it is one of mine.
- For whatever my script leaves out, the seed chooses the same names, goods and boasts as without it, even if I've used those words too. A boast that I write gets no footnote from the seed.
- An arm that I write holds only my words, spaced around their diamonds as I typed them, and then diamonds to fill it.
- An arm or an address of nothing but diamonds is refused as having no words.
- `--words` keeps diamonds that I typed at the end of an arm, and leaves off those that the program added.
- An address's 3 mm, 5 mm, 10 mm and 277 mm are measured to the middle of the pen's line. Its capitals stand on the 5 mm, so a comma or a tail hangs up to about half a millimetre lower.
- Each pen draws its address last.
- Two addresses share one line, and must leave a word's space (2.2 mm). If they fit alone but not together, the refusal blames the later line and names the earlier.
- Any seed has room for six boasts of NO HILL TOO STEEP FOR US, two cries of ALL MINE, and DOWNHILL ONLY in every arm.
- A refusal names the first badly written line before anything that doesn't fit. It blames a line, a name or the goods, and never words that the seed chose, unless I saved them and they have a tail or an accent that no longer fits.
- If a script has a fault and `-o` also leads to it, the fault is what's reported. A hard link counts as the same file.
- A 1 MB line is refused in about a second and under 100 MB. All of it is still read and measured, so a bad character at its end is still named.
- Goods with a character that can't be painted are refused, even if my script leaves them off the sheet.
- `--words` and the SVG's title keep a curly apostrophe or a separate accent as I typed it. It's painted the same either way, and counts as the same phrase.
- The SVG's title lists the shops and the boasts. Its cream background is only a style, and isn't plotted.
