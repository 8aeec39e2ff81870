# Notes

## Rules that must always hold
1. The two inks never touch or cross, even in the tightest curl.
2. Either layer plotted alone shows the silhouette of its rival. It runs a steady 1 mm outside the rival, and is open at the top and the bottom.
3. I can read every name and boast. Every word of my script, an address included, is on the sheet, readable, in its place and in its ink. If that can't be done, I'm refused: my words are never cut, garbled, crowded or swapped for the seed's. An arm's line that would otherwise be too long may be set up to a twentieth tighter, which isn't crowded so long as its letters don't touch and its words stay distinct.
4. Every boast is bigger than the last, and shoves the boundary nearer to the other bank. Bigger means that its letters are taller and wider. It needn't cover more paper: a short answer like BESTER is the joke. The two cries are the biggest boasts, but don't shove the boundary, which runs down through the exclamation mark and leaves the sheet in the middle.
5. Each river ends up with half the water. That's half the area between the banks, whatever length of line each pen draws.
6. Every mark is a stroke that a real pen can draw, and it's on the sheet.
7. The same seed, shops and script give me the same drawing, byte for byte, and an empty script is the same as none. `--words` says what the sheet says, and given back as the script, it gives that same drawing.
8. No current crosses a hole in any character of a name or a boast, the cries included, or leaves a stub or a speck in one. It goes round unbroken, inside the letter's paint, and never stops short in open water. A hole is paper that one character wholly encloses, even where its serifs meet, as a small M's can. The gap between letters and the open side of a C aren't holes. A character's own outline and drop shadow may show in its hole, which is never filled in, or robbed of its shadow, to hide a current.
9. The seed never invents an address, and one of mine changes nothing else. The title and every other stroke are as they'd be without it, even if the seed's small print shares a phrase with it.
10. Small print that I saved and left alone is never refused as too long because I edited a boast. With the same seed and shops it's taken word for word, unless its arm is now too narrow for a tail or an accent. Boasts can shorten the second eddy's arms by more than a twentieth. An arm then starts about 5 mm sooner, but only for a line of the seed's own phrases that it would hold with the eddy higher or lower.
11. `-o` never saves a drawing over the script that it was made from, by any path or link, hard links included. `--words` may save over it. Where the shell sends the output is my own affair, and isn't checked.

## Other rules

### Shops and signs
- Black has the left bank. Each shop's name is painted at its source, and is never under 5 mm tall. A blank one is refused.
- If only one shop's goods are given, the other sells the same. If only one shop's name is given, the other gets a different one.
- Two shops that both sell one of these get that trade's own boasts: fish, bread, eggs, pies, cheese, coffee, hats, beds, ices, clocks, boots, knives, honey, books, soap or pickles.
- Letters under 8 mm have no drop shadow, and a sign has flourishes only where there's room.
- A sign's letters don't touch each other, though a shadow or a current may run from one to the next. Its two lines move apart if a tail could meet an accent, and its swash runs below any tails.
- For whatever my script leaves out, the seed chooses the same names, goods and boasts as without it, even if I've used those words too. A boast that I write gets no footnote from the seed.

### Small print
- Small print doesn't touch the shore. Where the swell narrows an arm, that arm's letters are shorter, by at most 28%. If that isn't enough, the seed does without phrases that have a tail or an accent, and a line of mine that has one is refused.
- I may repeat myself, but the seed's small print never repeats a phrase: its own, or one from my arms or my boasts. A phrase about a shop is left out whole if the name or goods put a diamond in it and any part is one of mine. If I've used all that the seed had for an arm, it says something numbered, like SEE NOTE 3 or FIB NO. 3.
- An arm that I write holds only my words, spaced around their diamonds as I typed them, and then diamonds to fill it. `--words` keeps diamonds that I typed at the end, and leaves off those that the program added.
- Any seed has room for six boasts of NO HILL TOO STEEP FOR US, two cries of ALL MINE, and DOWNHILL ONLY in every arm.

### Addresses
- An address is a straight line of 3 mm capitals, with no diamonds added. Black's begins 10 mm from the left edge, and brown's ends 10 mm from the right. It stands 5 mm above the bottom edge, so a comma or a tail hangs up to about half a millimetre lower. All of these are measured to the middle of the pen's line.
- One address may fill the 277 mm between the margins. Two must leave a word's space (2.2 mm). If they fit alone but not together, the refusal blames the later line and names the earlier.

### Scripts and refusals
- A script's line ends at a line feed, a carriage return, the pair CR LF, a vertical tab, a form feed, U+0085, U+2028 or U+2029, and one file may mix them.
- I'm told of only the first fault, in this order: a script that can't be read, its first badly written line, black's name, brown's name, the boasts, goods that the boasts leave out, the arms going downstream, the addresses, and an `-o` that leads to the script. Each gives exit code 2.
- A refusal blames a line, a name or the goods. It never blames words that the seed chose, unless I saved them and they have a tail or an accent that no longer fits.
- An arm or an address of nothing but diamonds is refused as having no words.
- Goods with a character that can't be painted are refused, even if my script leaves them off the sheet.
- A 1 MB line is refused in about a second and under 100 MB. A bad character at its very end is named.

### The output
- `--words` and the SVG's title keep a curly apostrophe or a separate accent as I typed it. It's painted the same either way, and counts as the same phrase.
- `--words` prints any addresses last, and each pen draws its address last.
- A layer has nothing but unfilled paths, in an order that keeps the pen's travel short.
- The SVG's title lists the shops and the boasts. Its cream background is only a style, and isn't plotted.
