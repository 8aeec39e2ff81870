# Reviews

## 2027-01-07, at c8450f9

One bug, which needs an uncommon kind of file.

### Bug: a script with bare carriage returns is ignored or garbled, with no warning
Its lines end in CR alone, as old Mac text files' do.

    printf '# For the fair\rboast 1: Fast bikes\rblack address: 12 Towpath Lane\r' > a.txt
    two-rivers --seed 14 --script a.txt -o a.svg

    printf 'black address: 12 Towpath Lane\rbrown address: 3 Mill Street\r' > b.txt
    two-rivers --seed 14 --script b.txt -o b.svg

- **The right answer:** each line's words in their place and ink, or a refusal with exit code 2.
  Nothing promises to accept such a file, but rules 9 and 11 in NOTES.md allow no third outcome.
- **What it did:** both exit with 0. a.svg is byte for byte seed 14 with no script, so the boast and
  the address are lost. b.svg has `12 TOWPATH LANE BROWN ADDRESS: 3 MILL STREET` in black, and no
  brown address. Boasts run together in the same way (`FAST BIKES BOAST 2: FASTER BIKES`), and so do
  two addresses with U+2028 between them. `--words` does show the wrong words.

### For the owner to decide
These break no rule, but could cost a user something.
1. The shops' names in the first line of `--words` are only a comment. Edit them and give the file
   back, and the sheet keeps the old names, with no warning. Should a heading that differs be refused?
2. `--script words.txt -o words.txt` replaces the script with the SVG. Should that be refused?
3. A script has no size limit. A 1 MB boast is rightly refused, but takes 6 s and 1.4 GB.

### What was tried, and found sound
- 8,500 generated orders through `--words`, many near the limits, with accents and tails. There was no
  panic, and each line that was refused is also refused alone. The 5,785 that were given back as
  scripts lost no word, and printed the same words again.
- 20,000 seeds with every arm mostly full of ÅÇ. One was refused as too narrow, which README.md allows.
- 195 finished sheets of random characters, with all seven accents and both addresses. None stopped
  at a check, and all pass test/sheet.py. Six more, with prices and letters like Ŵ, Ů and Ķ, were read
  back whole, with clear holes.
- slow/layouts.stet on 2,000 new seeds, and pictures of four sheets, with every character in an address.
- Odd spaces, NUL, UTF-16, two byte-order marks, repeated names, misspelled keys, a script cut short, a
  folder, links, a full disk, and `--words` piped into `--script`.

Nothing was tried on a real plotter.

## 2027-01-07, second review, at 08ccb37

One new bug, in ordinary use. The carriage-return bug above is still there.

### Bug: editing a boast in the saved words gets an untouched line of small print refused
This is the way of working that README.md shows: save the seed's words, edit them and give them back.

    two-rivers --words -o words.txt
    sed 's/^boast 8:.*/boast 8: Us/' words.txt > a.txt
    two-rivers --script a.txt -o a.svg

    two-rivers --seed 5 --words -o words.txt
    sed 's/^boast 5:.*/boast 5: Tour winners/' words.txt > b.txt
    two-rivers --seed 5 --script b.txt -o b.svg

- **The right answer:** a drawing. Each edit shortens a boast (OURS and SIMPLY THE BEST), and is taken
  as a script on its own. Every other line is the program's own, for the same seed and shops. And
  NOTES.md says that a refusal never blames words that the seed chose.
- **What it did:** both exit with 2, and save nothing. The first says `line 16: heckle 5 is too long to
  paint readably`, and the second says `line 6: excuse 2 is too long to paint readably`. Neither line
  was edited or is in the edited boast's eddy, and nothing points to the edit.
- **How often:** on seeds 1 to 1,000, with everyday slogans, it happened 97 times after changing one
  of the first six boasts, 65 times after changing one cry, and 209 times after changing all six.
  Each time, the edited lines alone were taken.
- **How bad:** nothing is lost or drawn wrongly, and deleting the blamed line gets both examples
  drawn, with other small print there. Rule 9 allows a refusal, if saved words count as the user's
  own. If the owner reads it so, README.md should warn that a boast changes what every arm holds.

### What was tried, and found sound
- 160 finished sheets, most with scripted boasts, measured from the SVG alone. No current crosses or
  touches the small print (the nearest is 0.28 mm, middle to middle), and each ink has all 35 of its
  long lines unbroken from the source to the mouth.
- 40 sheets with names and goods that look like keys, headings or the seed's phrases, or have
  diamonds, curly apostrophes or separate accents. Each is well-formed XML, and its `--words` gave the
  same drawing, byte for byte.
- 3,000 scripts of long boasts, on one side or both. Six were refused, each for a line that's also
  refused alone. 4,500 more seeds took the tallest two-line boasts, arms of wide letters, or the
  NO HILL TOO STEEP script, with no refusal or panic.
- Pictures of two sheets, with prices, times, a postcode, and flourishes above and below accents and tails.
- The same bytes on one, two and four cores, and each `--layer` against the whole sheet.
- Four runs saving to one file, runs killed while drawing, `-o` to a pipe or a device, a closed
  standard output, a slow pipe as the script, and a script of two million comment lines.
- The least and greatest seeds, and options that are repeated, lack a value or aren't UTF-8.

Nothing was tried on a real plotter.
