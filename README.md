# Who Gets Which Spot

`spots` assigns school clubs by the children's ranked choices, and shows families how it went. It
prints who gets which spot, draws the matching as a film of figures walking between benches, and
tells any one child's story, with the reason for each refusal.

## A first school

Build the program with `stet build -o tmp/spots`, in the project's folder. A school is a text file
like this one, and `result` prints its outcome:

    $ cat examples/spring.txt
    title: Spring clubs

    # A club has its seats, and then its priorities, with the highest first.
    club Chess, 1 seat: Ben, Ada
    club Drama, 2 seats:

    # An applicant has their choices, with the favorite first.
    applicant Ada: Chess, Drama
    applicant Ben: Chess

    $ tmp/spots result examples/spring.txt
    Spring clubs
    Settled after 2 rounds.

    Chess (1 of 1 seat): Ben
    Drama (1 of 2 seats): Ada
    Without a place: nobody

    Ada: Drama, 2nd choice
    Ben: Chess, 1st choice

The method is called deferred acceptance. Everyone tries their favorite club, each club holds its
best applicants so far, and those it turns away try their next choice. `story` tells how that went
for one child:

    $ tmp/spots story examples/spring.txt Ada
    Ada asks for Chess, then Drama.
    Round 1: Ada tries Chess (1st choice) and is refused, since Ben has its only seat. Chess ranks Ben 1st and Ada 2nd.
    Round 2: Ada tries Drama (2nd choice). It has a free seat, and holds it for Ada.
    Ada gets Drama (2nd choice).
    Chess ends with Ben, who is ahead of Ada there.

## Pictures and a page for families

`publish` saves the film, a replay of each child's story, and a page that has them all. Try it on a
larger school, and then open tmp/site/index.html in a browser. `animate` prints only the film, and
`replay` prints only one child's replay.

    $ tmp/spots publish examples/maple.txt tmp/site
    $ tmp/spots animate examples/maple.txt > tmp/matching.svg
    $ tmp/spots replay examples/maple.txt Mateo > tmp/mateo.svg

The pictures are SVG files, which need no script and repeat by themselves. A viewer that can't
animate shows the outcome. **Stories and replays name other children and give their ranks,** so read
about short names below before you put them on a website.

`publish` needs a folder that's new or empty, so that two runs are never mixed. If the folder is
deleted, moved, emptied or otherwise changed during the run, it exits with 3 and leaves no page. It
saves nothing in a new folder of the same name.

For every command, the exit code is 1 for a mistake in the file, a name that means no applicant or
several, or `lottery` on a file without one. It's 2 for a wrong command line or a file that can't be
read, and 3 if the output can't be written.

## The organizer's file

The file has a `club` line for each club and an `applicant` line for each child, as in the first
school. The title is optional, and either kind of list may be empty. A name can have spaces, but no
comma or colon. Applicants whom a club doesn't list come after those it does, and are tied. Unless
there's a lottery, ties go by *sign-up order*, which is the order of the `applicant` lines.

In the file and on the command line, names are compared without their case, extra spaces or
invisible characters (Unicode's default-ignorable ones, such as a zero-width space), and the curly
apostrophes ‘ and ’ count as the straight one. So you can paste a name from any story, result or
page, except that the file takes no short names (see below). A name is shown as on the line that
defines it. Accents still count: Zoe and Zoë are two children, and so are İpek and ipek.

In the pictures, a long name is cut short on its sign or tag, in the same way in the film and in
every replay. Where cutting would make two labels alike, each keeps what tells it apart, as in
"Creative Writing… (Tuesday)". If that can't fit, the label ends with its position among the file's
clubs or applicants, so "#12" on a tag is the 12th `applicant` line.

### Groups, limits and the lottery

The `group`, `limit` and `lottery` lines are optional, and can go anywhere in the file:

    $ cat examples/lottery.txt
    club Chess, 2 seats: Returning, Chloe, Year 6
    applicant Ada Lee: Chess
    applicant Ben: Chess
    applicant Chloe: Chess

    group Year 5: Chloe
    group Year 6: Ada Lee, Ben
    group Returning: Ben
    limit Chess: Year 5, Year 6
    lottery: spring 2027

    $ tmp/spots lottery examples/lottery.txt
    Lottery: spring 2027
    1st: Chloe
    2nd: Ben
    3rd: Ada Lee

A **group** lists applicants in any order, or nobody, and a child may be in several. It can't list
another group, or have an applicant's name. A club's priorities may mix groups and children, as
those of Chess do here. Each entry is one rank, and a child has the first entry that covers them.
Children who share an entry are tied.

**Group names appear in other children's stories,** as in "Chess ranks Ada 1st and Ben 2nd (Year
6)", and on the signs and the published page. So every family can learn who's in a group. Don't give
one a name that reveals something private, such as "Free school meals".

A **limit** opens a club only to children in at least one of its groups, whatever the club's
priorities say. Anyone else tries it in their turn and is refused, even if seats stay empty. A club
can have one limit, which lists one or more groups and no children.

The **lottery** is one draw that breaks the ties at every club. Its *seed* is the text after the
colon, with extra spaces dropped. `spots lottery` prints the seed and the draw. The published page
has the draw too, and the seed unless names are short. Whoever picks the seed could try several, so
pick it where families can see, for example with dice, once the names are final. **Type the seed
rather than pasting it.** Pasted text can bring invisible characters, which count in a seed, so a
family who typed what they see would get other tickets.

### Short names, for a website

This line is optional, can go anywhere in the file, and can only be there once:

    names: short

With it, a child is shown by the first word of their name and the first letter of the last, as it's
written. Ada Lee is "Ada L", Elena de la Cruz is "Elena C", and Femi stays "Femi". That goes for
`result`, `story`, `lottery`, the pictures, the published page and the replays' file names, such as
replay-1-ada-l.svg. It never changes who gets which spot, or the draw. Clubs, groups and the title
stay whole, so keep children's surnames out of those. Some names keep their surname even when
they're short (see Limits).

**Keep the lottery's seed off the website.** Anyone who has it can test guessed surnames against the
draw. So with short names, `publish` saves it nowhere, and the page tells families to ask the
school. `spots lottery` still prints it, so don't post what that prints, and don't put the seed in
the title or a name. **Pick a seed that can't be guessed,** such as twenty or more rolls of a die,
and that has never been published. A stranger could guess "spring 2027", and the draw would confirm
it.

Keep writing full names in the file. Error messages still quote them, and lottery tickets are still
made from them. `story` and `replay` take either form.

If two children would have the same short name, each gets their position among the `applicant`
lines, as in "Ada L #1" and "Ada L #3". So does a child whose short name is a group's name or
another child's full name. Tell those families which number is theirs, which `story` shows if you
give it the child's full name.

## Checking a lottery ticket

A child's ticket is the SHA-256 of the seed, a colon and their full name, in UTF-8. The lowest
ticket is drawn first. Write the seed just as it's given, capitals included. These are the rules for
the name, and a page that gives the seed has them too:

- Write it in lower case, with single spaces between its words, none around it, and no invisible
  characters. Type it rather than pasting it, since a pasted Arabic or Hebrew name ends with an
  invisible mark.
- Keep its accents, each as one character with its letter (Unicode's NFC).
- Write the curly apostrophes ‘ and ’ as the straight one (').
- Write ß as ss, ς as σ, I as i, and İ as i followed by U+0307 (a combining dot above). So Νίκος is
  `νίκοσ`, and Işık is `işık`.
- A few rarer letters change too, by Unicode's full case folding, so write և as եւ.

On a Mac, use `shasum -a 256` for `sha256sum`.

    $ printf '%s' "spring 2027:ada lee" | sha256sum
    a7edf682df2957cf2509a02cac2cb074c4c6ff8453c4a6403981bd461ac84c4d  -
    $ printf '%s' "spring 2027:ben" | sha256sum
    3d26d36bdc2d4ed4b4dacfd65813452a9760f8f1ac6091a648ed27de763642e8  -

Compare two tickets from the left, where 0 to 9 come before a to f. Here Ben is drawn before Ada
Lee, whoever else applies. Any SHA-256 tool will do, so long as it adds no line break to the text.

## Limits

- A short name keeps a surname that comes first, is one written syllable, or has no space beside it.
  Nguyen Van An is "Nguyen A", and 민수 김, 김민수 and J.Smith stay whole.
- After an edit, a child's number can pass to their namesake, since the numbers follow the lines.
  "Ada L #1" may then be the other Ada, so tell both families again.
- A child who's entered under two spellings counts as two applicants, and can get two places. That
  includes spellings with look-alike letters from different alphabets.
- Long names that differ early only in case can be cut a letter apart, so Isabella de la Fuente
  Garcia and Isabella De La Fuente Lopez are tagged "de la Fuent…" and "De La Fuen…".
- Text is laid out by Arial's widths. It can run off a picture in a font with other widths, or in a
  script other than Latin, Greek or Cyrillic, whose widths are estimates.
- A Hebrew name's final apostrophe is drawn at the wrong end, before the name's first letter.
- A school can be any size, but the pictures are easiest to follow with a few dozen applicants. With
  2,000 applicants and 50 clubs, `animate` takes under a second. If each ranks 5 clubs, it prints
  6 MB, and `publish` saves 0.5 GB in a few seconds. If each ranks all 50, it prints 25 MB, and
  `publish` saves 6 GB in about 40 seconds.
- A large school's page is slow, because the film plays at its top. In Chromium with no GPU, it took
  3 seconds to load for 1,000 children, and 11 for 2,000.

## What's proved

`stet prove` proves these for every school, as the program read it, and takes Stet's libraries as
correct. src/promises.stet has the exact statements about the matching, and src/wording.stet has
each sentence beside what makes it true.

- No club ever holds more applicants than it has seats, or one whom it's closed to. In the outcome,
  nobody has two places, or a place that they didn't ask for.
- In the outcome, nobody prefers a club that's open to them and either has room or puts them above
  someone it kept.
- The matching ends, and doesn't crash unless memory runs out. Each event that it records has the
  right round and is true of the bench at that moment, and together they lead to the outcome.
- A story has one chapter for each of its child's tries and bumps, in order, with the right names,
  ranks and reason. Its closing lines give the child's real place, and then the members, or their
  number, of each missed club that has seats and is open to the child.
- Each child's place in the results, the "Without a place" line and each line of the draw are true.
- No two applicants, no two clubs and no two groups have the same name, and no group has an
  applicant's.
- A lottery draws every applicant once, with the lowest ticket first. A ticket depends only on the
  seed and the child's name.
- With short names, no child has another child's name, short or full, or a group's. A number counts
  as part of the name. Shortening changes no choices, groups, seats, priorities, limits or draw.

## What's only tested

`stet test --scripts` runs the tests, and needs python3. Those of the commands are in src/commands/,
with a file for each subject, and the scripts in test/ run the built program. Most of these are
tested on generated schools.

- The file is read correctly or refused. The rules for when two names are the same are followed, and
  a command finds the child whom it names.
- No other stable outcome is better for any applicant, and a run repeats exactly. Short names don't
  change the outcome, and with a lottery, nor does the order of the lines.
- A ticket is the SHA-256 described above, and following the rules here or on the page gives the
  published draw.
- Names are shortened and numbered as described. Then only the short forms are published, and the
  seed isn't.
- The rest of the words are right, such as a story's opening line and each club's line in the
  results. So is the way that the proved sentences are put together and printed, or put on the page.
  Right-to-left names keep their places in them.
- The pictures agree with the stories and, round by round, with a textbook run, and the film's last
  page is whole. A script reads their keyframes, and no test has a browser play them.
- A label is the same in every picture, fits its room and shows what tells it apart. That no two are
  alike is also checked on every run that has to change one.
- No text in Latin, Greek or Cyrillic letters runs off a picture. That test needs Chromium and a
  font with Arial's widths, and checks nothing without Chromium.
- `publish` leaves a page only if it has saved every picture, and exits with 0 only if its folder
  has its whole site and nothing else. The folder is also checked on every run, just before and
  after the page is saved.

Indexes and arithmetic that aren't proved safe are checked as the program runs.
