# Reviews

## 2027-01-09, after short names

One small bug, in how the film is drawn. No wrong place, draw or explanation was found.

### What was tried

- 2,000 generated schools with groups, limits, lotteries, short names, shuffled lines and odd names
  (right-to-left, invisible characters, markup, very long, nearly alike). Places and draws agreed
  with a separate model, full and short names found the same story, and every published picture
  parsed and was linked from the page.
- A film and three replays in Chromium, and the width of the panel's text in four alphabets.
- An empty file, a doubled one, one that isn't UTF-8, a pipe, links, the program's own output as
  input, two `publish` runs into one folder at once, and one that was killed partway.
- Size. With 100,000 applicants and 500 clubs, `result` takes 1 s and `animate` 4 s. With five clubs
  of 10,000 seats they take about 40 s, but no school has such clubs.

### Bug: names in Cyrillic capitals run off the film's last page

    applicant ФЁДОР ШИШКО:
    applicant МАША ФОМИНЫХ:
    applicant МАША ШИШКО:
    applicant ДМИТРИЙ ДЫМШИЦ:
    applicant ИВАН ШИШКО:

Run `animate`, and look at the last page in a browser. It should show all five names whole, since
NOTES.md says that nothing is cut there. In Chromium, with a font of Arial's widths, the second line
runs 17 px past the picture's edge, and the last child reads "ИВАН ШИШ" and a sliver of the К. In 150
such schools of up to five children, 41 lines ran past the edge. Mixed-case Cyrillic, Latin capitals
and Arabic fitted. There were no fonts here to try Indian or East Asian scripts.

### For the owner to decide

Each of these follows the ticket or README.md, but could hurt a family.

1. **`names: short` publishes some surnames, with no warning.** A name with no space is shown whole,
   as 김민수, 李明, ジョン・スミス and J.Smith are. So is a surname that's one written syllable, as in
   민수 김 and प्रिया झा. A surname that comes first is kept: Nguyen Van An is "Nguyen A". Should the
   organizer be warned, or be able to say what a child is shown as?
2. **The page's note on tickets gives some honest families the wrong ticket.** It only says "in lower
   case". With the seed `spring 2027`, `νίκος` gives 07bc0c…, which is ahead of Ben's 3d26d3…, but the
   draw has Ben first, so it looks rigged. Most Greek boys' names end in ς. Jonas Weiß moves too.
   README.md explains ς and ß, but the page doesn't. Neither explains Turkish: İpek has to be written
   with an i and then U+0307, and Işık as `işık`. Should the page say more?
3. **Short names hide a child who's entered twice.** `Sam O'Neil` and `Sam O’Neil`, with a straight
   and a curly apostrophe, count as two children and can win two places. In full, the repeat is easy
   to spot. As "Sam O #1" and "Sam O #2" it looks like any two namesakes. Should the two apostrophes
   compare as the same?
4. **A child's number can pass to their namesake.** "Ada L #1" and "Ada L #2" follow the lines, so
   after an edit and a new `publish`, a family that was told its number may read the other Ada's
   place, with nothing on the page to tell them. README.md warns only that numbers can change.

## 2027-01-09, a second look

Two bugs, one rare and one cosmetic, and two more questions for the owner. No wrong place or draw was
found. The code is as it was for the review above, so all of that still stands.

### What was tried

- 200 films and replays, played by Chromium itself. After every round, on the first showing and on a
  repeat, the benches agreed with a separate model. The page at a phone's width, and at five sizes of
  school. Hebrew, Cyrillic and long names on signs and tags.
- 12,000 schools whose clubs and children have nearly alike or odd names. Nothing crashed, and no two
  labels were the same. For the 6,014 without `names: short`, `result`, `story`, `animate` and
  `replay` printed just what they did before that ticket.
- Names that look like options or paths, odd file and folder names, a full output device, other
  encodings and line endings, a file cut at every byte, and a folder replaced during `publish`.
- 5,000 nearly alike names, 300 choices each, and 100 overlapping groups. `result`, `animate` and
  `replay` each took under a second.

### Bug: two `publish` runs can mix, putting full names on a site with short ones

An organizer starts `publish`, sees that `names: short` is missing, and pauses it with Ctrl-Z. They
delete the folder and publish again, and later the first run is resumed. This writes about 3 GB:

    { echo 'club Chess, 500 seats:'; seq -f 'applicant Kid%g Lee: Chess' 2000; } > full.txt
    { echo 'names: short'; cat full.txt; } > short.txt
    spots publish full.txt site & first=$!
    sleep 1; kill -STOP $first; rm -r site
    spots publish short.txt site
    kill -CONT $first; wait $first

The first run should fail, or at least leave the new folder alone. README.md says that two runs are
never mixed, and that a folder with its index.html has every picture. In 10 tries of 10, both runs
exited with 0. The finished site gained over 1,500 replays with surnames, and its index.html was
replaced by one with full names and over 350 dead links.

It's rare, since the first run has to be alive when its folder is replaced. Without the pause,
`mv site old` and an immediate second `publish` mixed the runs in 2 tries of 20. And `rm site/*` during
a run leaves an index.html with no film and hundreds of dead links, again with exit code 0.

### Bug: a Hebrew name's last apostrophe is drawn before its first letter

    applicant ג'ורג':

That's George, typed with plain apostrophes. Run `publish`, and look at the page or the film in a
browser. The last apostrophe belongs after the last letter, at the name's left end, since it's part
of the spelling. Chromium draws it at the right end, so the name reads as if it began with one. The
same happens to the group `כיתה ו'` (Year 6), and to the "…" of a Hebrew club's name that's cut short.

### For the owner to decide

1. **With a lottery, strangers can work out the surnames that `names: short` hides.** The page gives
   the seed, the whole draw and the recipe for a ticket, so anyone can test whether a guessed surname
   fits a child's place in the draw. In three made-up schools of 400, a short script had only
   index.html and a list of 1,000 surnames, which covered four children in five. It got 257, 262 and
   282 surnames right, where chance gives about 7. It got 63 in a school of 120, and 3 in one of 30.
   This follows the ticket, but nothing warns the organizer. Should the public page leave out the
   seed when names are short, or should README.md warn of it?
2. **A large school's page is slow, because the film plays at its top.** In Chromium with no GPU, the
   page for 2,000 children took 11 s to load and then drew 2 frames a second. For 1,000 it was 3 s
   and 5 frames, and for 400 under 1 s and 20 frames, though by then the film is too small to read.
   Should a large school's page only link to the film?
