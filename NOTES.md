# Notes

## Open questions
- The spec doesn't say what "half the water" measures. Here it's the area between a river's bank and the boundary, and not the ink that it uses.

## Rules that must always hold
1. The two inks never touch or cross, even in the tightest curl.
2. Either layer plotted alone shows the silhouette of its rival.
3. I can read every boast. If my words can't be drawn readably, I'm told so, and nothing is dropped or garbled.
4. Every boast is bigger than the last, and shoves the boundary nearer to the other bank.
5. Each river ends up with half the water.
6. Every mark is a stroke that a real pen can draw, and it's on the sheet.
7. The same seed and shops give me the same drawing.
