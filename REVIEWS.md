# Reviews

## 2027-01-07, at c8450f9

One bug, which needs an uncommon kind of file.

### Bug: a script with bare carriage returns is ignored or garbled, with no warning
Its lines end in CR alone, as old Mac text files' do.

    printf '# For the fair\rboast 1: Fast bikes\rblack address: 12 Towpath Lane\r' > a.txt
    two-rivers --seed 14 --script a.txt -o a.svg

    printf 'black address: 12 Towpath Lane\rbrown address: 3 Mill Street\r' > b.txt
    two-rivers --seed 14 --script b.txt -o b.svg

- **The right answer:** each line's words in their place and ink, or a refusal with exit code 2.
  Nothing promises to accept such a file, but rules 9 and 11 in NOTES.md allow no third outcome.
- **What it did:** both exit with 0. a.svg is byte for byte seed 14 with no script, so the boast and
  the address are lost. b.svg has `12 TOWPATH LANE BROWN ADDRESS: 3 MILL STREET` in black, and no
  brown address. Boasts run together in the same way (`FAST BIKES BOAST 2: FASTER BIKES`), and so do
  two addresses with U+2028 between them. `--words` does show the wrong words.

### For the owner to decide
These break no rule, but could cost a user something.
1. The shops' names in the first line of `--words` are only a comment. Edit them and give the file
   back, and the sheet keeps the old names, with no warning. Should a heading that differs be refused?
2. `--script words.txt -o words.txt` replaces the script with the SVG. Should that be refused?
3. A script has no size limit. A 1 MB boast is rightly refused, but takes 6 s and 1.4 GB.

### What was tried, and found sound
- 8,500 generated orders through `--words`, many near the limits, with accents and tails. There was no
  panic, and each line that was refused is also refused alone. The 5,785 that were given back as
  scripts lost no word, and printed the same words again.
- 20,000 seeds with every arm mostly full of ÅÇ. One was refused as too narrow, which README.md allows.
- 195 finished sheets of random characters, with all seven accents and both addresses. None stopped
  at a check, and all pass test/sheet.py. Six more, with prices and letters like Ŵ, Ů and Ķ, were read
  back whole, with clear holes.
- slow/layouts.stet on 2,000 new seeds, and pictures of four sheets, with every character in an address.
- Odd spaces, NUL, UTF-16, two byte-order marks, repeated names, misspelled keys, a script cut short, a
  folder, links, a full disk, and `--words` piped into `--script`.

Nothing was tried on a real plotter.
