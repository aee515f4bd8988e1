# Who Gets Which Spot

`spots` assigns school clubs by ranked choices, and shows families how it went. It runs deferred
acceptance: everyone tries their favorite club, each club holds its best applicants so far, and
those it releases try their next choice. It draws that as an animated SVG of figures walking between
benches, and replays any one applicant's story, with the reason for each refusal and the name of
whoever took the seat.

## Running it

    stet build -o tmp/spots

    tmp/spots publish examples/maple.txt tmp/site    # everything: open tmp/site/index.html
    tmp/spots result examples/maple.txt              # who gets which spot
    tmp/spots story examples/maple.txt Mateo         # one story, in words
    tmp/spots animate examples/maple.txt > tmp/matching.svg
    tmp/spots replay examples/maple.txt Mateo > tmp/mateo.svg
    tmp/spots lottery school.txt                     # the draw, if the file has a lottery

Open the pictures in a browser. They need no script, and they repeat. A viewer that can't animate
shows the outcome.

`publish` needs a folder that's new or empty, so that two runs are never mixed. If the folder is
deleted, moved, emptied or otherwise changed during the run, it exits with 3 and leaves no page. It
saves nothing in a new folder of the same name.

A long name is cut short on its sign or tag, in the same way in the film and in every replay. No two
clubs and no two children get the same label. Where cutting would make them alike, each keeps what
tells it apart, as in "Creative Writing… (Tuesday)". If that can't fit, the label ends with its
position among the file's clubs or applicants, so "#12" on a tag is the 12th `applicant` line.

Text is laid out by Arial's widths. In a font that has those, no text in Latin, Greek or Cyrillic
letters runs off a film or a replay. Other scripts' widths are estimates, so their text still can.

A story reads like this:

    Round 5: Chess has no free seat left for Elena, and bumps Mateo, the lowest of those it held. Elena takes the seat. Chess ranks Elena 2nd and Mateo 4th.

The exit code is 1 for a mistake in the file, a name that means no applicant or several, or `lottery`
on a file without one. It's 2 for a wrong command line or a file that can't be read, and 3 if the
output can't be written.

## The organizer's file

    title: Spring clubs

    # A club has its seats, and then its priorities, with the highest first.
    club Chess, 1 seat: Ben, Ada
    club Drama, 2 seats:

    # An applicant has their choices, with the favorite first.
    applicant Ada: Chess, Drama
    applicant Ben: Chess

The title is optional, and either kind of list may be empty. A name can have spaces, but no comma or
colon. Applicants whom a club doesn't list come after those it does, and are tied. Unless there's a
lottery, ties go by *sign-up order*, which is the order of the `applicant` lines.

In the file and on the command line, names are compared without their case, extra spaces or
invisible characters (Unicode's default-ignorable ones, such as a zero-width space), and the curly
apostrophes ‘ and ’ count as the straight one. So you can paste a name from any story, result or
page, except that the file takes no short names (see below). A name is shown as on the line that
defines it. Accents still count: Zoe and Zoë are two children, and so are İpek and ipek. So are two
names that are spelled with look-alike letters from different alphabets.

There's no limit on size, but the pictures are easiest to follow with a few dozen applicants. With
2,000 applicants and 50 clubs, `animate` takes under a second, and the sizes depend on how many
clubs each applicant tries. If each ranks 5, `animate` prints 6 MB, and `publish` saves 0.5 GB in a
few seconds. If each ranks all 50, it's 25 MB, and 6 GB in about 40 seconds.

### Groups, limits and the lottery

These lines are optional, and can go anywhere in the file:

    group Year 5: Chloe
    group Year 6: Ada, Ben
    group Returning: Ben
    limit Chess: Year 5, Year 6
    lottery: spring 2027

A **group** lists applicants in any order, or nobody, and a child may be in several. It can't list
another group, or have an applicant's name. A club's priorities may mix groups and children, as in
`club Chess, 2 seats: Returning, Chloe, Year 6`. Each entry is one rank, and a child has the first
entry that covers them. Children who share an entry are tied.

**Group names appear in other children's stories,** as in "Chess ranks Ada 1st and Ben 2nd (Year
6)", and on the signs and the published page. So every family can learn who's in a group. Don't give
one a name that reveals something private, such as "Free school meals".

A **limit** opens a club only to children in at least one of its groups, whatever the club's
priorities say. Anyone else tries it in their turn and is refused, even if seats stay empty. A club
can have one limit, which lists one or more groups and no children.

The **lottery** is one draw that breaks the ties at every club. Its *seed* is the text after the
colon, with extra spaces dropped. `spots lottery` prints the seed and the draw. The published page
has the draw too, and the seed unless names are short. Whoever picks the seed could try several, so
pick it where families can see, for example with dice, once the names are final. **Type the seed
rather than pasting it.** Pasted text can bring invisible characters, which count in a seed, so a
family who typed what they see would get other tickets.

### Short names, for a website

This line is optional, can go anywhere in the file, and can only be there once:

    names: short

With it, a child is shown by the first word of their name and the first letter of the last, as it's
written. Ada Lee is "Ada L", Elena de la Cruz is "Elena C", and Femi stays "Femi". That goes for
`result`, `story`, `lottery`, the pictures, the published page and the replays' file names, such as
replay-1-ada-l.svg. It never changes who gets which spot, or the draw. Clubs, groups and the title
stay whole, so keep children's surnames out of those.

**Keep the lottery's seed off the website.** Anyone who has it can test guessed surnames against the
draw. So with short names, `publish` saves it nowhere, and the page tells families to ask the school.
`spots lottery` still prints it, so don't post what that prints, and don't put the seed in the title
or a name. **Pick a seed that can't be guessed,** such as twenty or more rolls of a die, and that
has never been published. A stranger could guess "spring 2027", and the draw would confirm it.

Keep writing full names in the file. Error messages still quote them, and lottery tickets are still
made from them. `story` and `replay` take either form.

If two children would have the same short name, each gets their position among the `applicant` lines,
as in "Ada L #1" and "Ada L #3". So does a child whose short name is a group's name or another
child's full name. Tell those families which number is theirs: `spots story school.txt "Ada Lee"`
shows it.

## Checking a lottery ticket

A child's ticket is the SHA-256 of the seed, a colon and their full name, in UTF-8. The lowest ticket
is drawn first. Write the seed just as it's given, capitals included. These are the rules for the
name, and a page that gives the seed has them too:

- Write it in lower case, with single spaces between its words, none around it, and no invisible
  characters. Type it rather than pasting it, since a pasted Arabic or Hebrew name ends with an
  invisible mark.
- Keep its accents, each as one character with its letter (Unicode's NFC).
- Write the curly apostrophes ‘ and ’ as the straight one (').
- Write ß as ss, ς as σ, I as i, and İ as i followed by U+0307 (a combining dot above). So Νίκος is
  `νίκοσ`, and Işık is `işık`.
- A few rarer letters change too, by Unicode's full case folding, so write և as եւ.

On a Mac, use `shasum -a 256` for `sha256sum`.

    $ printf '%s' "spring 2027:ada lee" | sha256sum
    a7edf682df2957cf2509a02cac2cb074c4c6ff8453c4a6403981bd461ac84c4d  -
    $ printf '%s' "spring 2027:ben" | sha256sum
    3d26d36bdc2d4ed4b4dacfd65813452a9760f8f1ac6091a648ed27de763642e8  -

Compare two tickets from the left, where 0 to 9 come before a to f. Here Ben is drawn before
Ada Lee, whoever else applies. Any SHA-256 tool will do, so long as it adds no line break to the text.

## Limits

- A short name keeps a surname that comes first, is one written syllable, or has no space beside it.
  Nguyen Van An is "Nguyen A", and 민수 김, 김민수 and J.Smith stay whole.
- After an edit, a child's number can pass to their namesake, since the numbers follow the lines.
  "Ada L #1" may then be the other Ada, so tell both families again.
- A Hebrew name's final apostrophe is drawn at the wrong end, before the name's first letter.
- A large school's page is slow, because the film plays at its top. In Chromium with no GPU, it took
  3 seconds to load for 1,000 children, and 11 for 2,000.

## What's proved, and what's tested

These are proved for every school. src/promises.stet has the exact statements about the matching,
and src/wording.stet has each sentence beside what makes it true.

The names and the draw:

- No two applicants, no two clubs and no two groups have the same name, and no group has an
  applicant's.
- A lottery draws every applicant once, with the lowest ticket first. A ticket depends only on the
  seed and the child's name. That it's the SHA-256 described above, and so differs from child to
  child, is only tested.
- With short names, no child is shown by another child's name, short or full, or by a group's. A
  number counts as part of the name, so "Ada L #1" and "Ada L #3" differ.
- Shortening the names leaves everyone's choices and groups, the clubs' seats, priorities and limits,
  and the draw as they were. That the outcome is then the same is only tested.

The matching:

- No club ever holds more applicants than it has seats.
- In the outcome, nobody has two places, or a place that they didn't ask for.
- Nobody is ever held by a club that's closed to them, and nobody is refused as if an open club were
  closed.
- In the outcome, nobody prefers a club that's open to them and either has room or puts them above
  someone it kept. A club goes by the first entry that covers each child, and then by the draw, or
  by sign-up order if there's no lottery.
- Every recorded event is true of the bench at that moment. Whoever is bumped, or is named as having
  the last seat, is the lowest of a full club's holders, and the one who wins the seat is ahead.
- The events lead to the outcome, and turn each applicant away once for each club that they missed.
- Every event has the right round. A first try is in round 1, and any other is in the round after
  the applicant was turned away.
- In a round, a club answers its best newcomer first. It never bumps someone in the round in which
  it gave them a seat, or named them in a refusal.
- The matching ends, and doesn't crash unless memory runs out.

The words:

- A story has one chapter for each recorded event in which its applicant tried a club or was bumped,
  in order, and no other chapters.
- Each chapter names the right children, club and choice, and gives the true reason.
- The ranks in a reason are the club's own, with the winner's first, and each names its group if it
  has one. "Doesn't list" is only said of someone whom no entry covers.
- Only a tie is put down to the lottery, with both children's real places in the draw, or to sign-up
  order if there's no lottery. A closed club always gives its limit as the reason.
- A story's closing lines give the applicant's real place, or say that there's none. Then each club
  that they missed, unless it has no seats or is closed to them, has a line with its members or their
  number, and all of those are ahead of the applicant there.
- The place that's given for an applicant, as in "Band, 2nd choice", is their real one, and "Without
  a place" names just those who have none.
- Each line of the draw, as in "3rd: Ada", names the child who was drawn in that place.
- No command can tell a story or give results from a run that isn't true of that school.

All of these are about the school as the program read it. Reading the file is only tested, and so is
deciding when two names are the same. A child who's entered under two spellings counts as two
applicants, and can get two places. The proofs stop at the sentences above, and don't cover putting
them on a page or in a picture. They take Stet's libraries as correct.

These are only tested:

- That every line of the file is read correctly or refused, so that no child, club, seat or choice is
  lost, and that sign-up order is the order of the lines.
- Finding the applicant whom a command names.
- How a name is shortened, that it's only numbered if it has to be, and that only the short form is
  published. test/short_names.py checks those on generated schools. A short form can still have a
  surname in it (see Limits).
- That with short names, nothing that's published gives the seed. test/short_names.py checks that
  two seeds with the same draw give the same site, byte for byte.
- That the rules for writing a name give the published draw. test/tickets.py follows the page's and
  this file's, on generated names and on every letter that has a case.
- That with a lottery, reordering the file's lines doesn't change who gets which spot.
- The rest of the words: a story's opening line, the "Round 5:" before a chapter, each club's line
  in the results and the count of rounds. These, and the way that the sentences are put together in
  `story`, `result`, `lottery` and index.html, are checked on generated schools.
- That what a chapter says about a free seat agrees with the bench that its replay shows. The proofs
  are about the bench when the club answers, which is after any better newcomers in that round.
- That no other stable outcome is better for any applicant, and that a run repeats exactly.
- The pictures. test/pictures.py, which needs python3, plays the SVG's keyframes for schools of up
  to 1,000 applicants, and compares each round with a textbook run. It checks who's in each seat,
  the signs, the shirts, the names, the badges, the captions, the header, the last page, each
  chapter of a replay with its reason, and what a viewer that can't animate shows. No test has a
  browser play them.
- That a label is the same in every picture, fits its room and shows what tells it apart.
  test/labels.py checks that on generated schools, with the program's own table of Arial's
  widths. That no two labels are alike is also checked on every run that has to change one.
- That the film's last page has every club's line and "Without a place" in full, in a picture that's
  only taller when it has to be. test/last_page.py checks that on generated schools.
- That no text in Latin, Greek or Cyrillic letters runs off a picture. test/widths.py has Chromium
  lay out every such letter, in a font with Arial's widths. Without Chromium, it checks nothing.
- That names in right-to-left scripts, such as Arabic and Hebrew, keep their places in a sentence in
  the pictures, the page and what's printed. test/direction.py checks that by Unicode's rules, and
  pastes the printed names back.
- That `publish` only leaves an index.html with every picture, whatever failed, and that it exits
  with 0 only if its folder has its whole site and nothing else. The names, sizes and times of the
  files are also checked on every run, just before and after the page is saved.

Indexes and arithmetic that aren't proved safe are checked as the program runs.
