# Who Gets Which Spot

`spots` assigns school clubs by ranked choices, and shows families how it went. It runs deferred
acceptance: everyone tries their favorite club, each club holds its best applicants so far, and
those it releases try their next choice. It draws that as an animated SVG of figures walking between
benches, and replays any one applicant's story, with the reason for each refusal and the name of
whoever took the seat.

## Running it

    stet build -o tmp/spots

    tmp/spots publish examples/maple.txt tmp/site    # everything: open tmp/site/index.html
    tmp/spots result examples/maple.txt              # who gets which spot
    tmp/spots story examples/maple.txt Mateo         # one story, in words
    tmp/spots animate examples/maple.txt > tmp/matching.svg
    tmp/spots replay examples/maple.txt Mateo > tmp/mateo.svg

Open the pictures in a browser. They need no script, and they repeat. A viewer that can't animate
shows the outcome. `publish` needs a folder that's new or empty, so that two runs are never mixed.

A story reads like this:

    Round 5: Chess is full when Elena arrives, and bumps Mateo, the lowest of those it held. Elena takes the seat. Chess ranks Elena 2nd and Mateo 4th.

The exit code is 1 for a mistake in the file or an unknown applicant, 2 for a wrong command line or
a file that can't be read, and 3 if the output can't be written.

## The organizer's file

    title: Spring clubs

    # A club has its seats, and then its priorities, with the highest first.
    club Chess, 1 seat: Ben, Ada
    club Drama, 2 seats:

    # An applicant has their choices, with the favorite first.
    applicant Ada: Chess, Drama
    applicant Ben: Chess

The title is optional, and either kind of list may be empty. A name can have spaces, but no comma or
colon, and its case doesn't matter. Applicants whom a club doesn't list come after those it does, in
*sign-up order*, which is the order of the `applicant` lines.

There's no limit on size, but the pictures are easiest to follow with a few dozen applicants. With
2,000 applicants and 50 clubs, `animate` takes under a second and prints 10 MB, and `publish` takes
about 20 seconds and saves 1.6 GB.

## What's proved, and what's tested

These are proved of the matching, for every school. src/promises.stet has the exact statements.

- No club ever holds more applicants than it has seats.
- In the outcome, nobody has two places, or a place that they didn't ask for.
- In the outcome, nobody prefers a club that has room, or that ranks them above someone it kept.
- Every recorded event is true of the bench at that moment. Whoever is bumped, or is named as having
  the last seat, is the lowest of a full club's holders, and the one who wins the seat ranks higher.
- The events lead to the outcome, and turn each applicant away once for each club that they missed.
- A story has one chapter for each recorded event in which its applicant tried a club or was bumped,
  in order, and no other chapters.
- The matching never runs forever.

These are only tested:

- Reading the file into rankings and priorities.
- The wording of stories, captions and results, including each story's opening and closing lines.
  The chapters are compared with a textbook run on generated schools.
- The numbers of the rounds, and that no other stable outcome is better for any applicant.
- The pictures. A script reads the SVG's keyframes, and compares each round's benches with a
  textbook run, for schools of up to 1,000 applicants.
- That a published folder which has its index.html has every picture too, whatever failed.

Indexes and arithmetic that aren't proved safe are checked as the program runs.
