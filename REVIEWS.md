# Reviews

## 2027-01-09, after short names

One small bug, in how the film is drawn. No wrong place, draw or explanation was found.

### What was tried

- 2,000 generated schools with groups, limits, lotteries, short names, shuffled lines and odd names
  (right-to-left, invisible characters, markup, very long, nearly alike). Places and draws agreed
  with a separate model, full and short names found the same story, and every published picture
  parsed and was linked from the page.
- A film and three replays in Chromium, and the width of the panel's text in four alphabets.
- An empty file, a doubled one, one that isn't UTF-8, a pipe, links, the program's own output as
  input, two `publish` runs into one folder at once, and one that was killed partway.
- Size. With 100,000 applicants and 500 clubs, `result` takes 1 s and `animate` 4 s. With five clubs
  of 10,000 seats they take about 40 s, but no school has such clubs.

### Bug: names in Cyrillic capitals run off the film's last page

    applicant ФЁДОР ШИШКО:
    applicant МАША ФОМИНЫХ:
    applicant МАША ШИШКО:
    applicant ДМИТРИЙ ДЫМШИЦ:
    applicant ИВАН ШИШКО:

Run `animate`, and look at the last page in a browser. It should show all five names whole, since
NOTES.md says that nothing is cut there. In Chromium, with a font of Arial's widths, the second line
runs 17 px past the picture's edge, and the last child reads "ИВАН ШИШ" and a sliver of the К. In 150
such schools of up to five children, 41 lines ran past the edge. Mixed-case Cyrillic, Latin capitals
and Arabic fitted. There were no fonts here to try Indian or East Asian scripts.

### For the owner to decide

Each of these follows the ticket or README.md, but could hurt a family.

1. **`names: short` publishes some surnames, with no warning.** A name with no space is shown whole,
   as 김민수, 李明, ジョン・スミス and J.Smith are. So is a surname that's one written syllable, as in
   민수 김 and प्रिया झा. A surname that comes first is kept: Nguyen Van An is "Nguyen A". Should the
   organizer be warned, or be able to say what a child is shown as?
2. **The page's note on tickets gives some honest families the wrong ticket.** It only says "in lower
   case". With the seed `spring 2027`, `νίκος` gives 07bc0c…, which is ahead of Ben's 3d26d3…, but the
   draw has Ben first, so it looks rigged. Most Greek boys' names end in ς. Jonas Weiß moves too.
   README.md explains ς and ß, but the page doesn't. Neither explains Turkish: İpek has to be written
   with an i and then U+0307, and Işık as `işık`. Should the page say more?
3. **Short names hide a child who's entered twice.** `Sam O'Neil` and `Sam O’Neil`, with a straight
   and a curly apostrophe, count as two children and can win two places. In full, the repeat is easy
   to spot. As "Sam O #1" and "Sam O #2" it looks like any two namesakes. Should the two apostrophes
   compare as the same?
4. **A child's number can pass to their namesake.** "Ada L #1" and "Ada L #2" follow the lines, so
   after an edit and a new `publish`, a family that was told its number may read the other Ada's
   place, with nothing on the page to tell them. README.md warns only that numbers can change.
