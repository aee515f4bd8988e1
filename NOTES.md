# Notes

## Open questions about the spec
None.

## Rules that must always hold
1. No club ever holds more applicants than it has seats, or one whom it's closed to.
2. Nobody holds two places, or a place at a club that they didn't ask for.
3. At the end, nobody prefers a club that's open to them and either has room or puts them above
   someone it kept.
4. Every explanation matches an event that really happened, and gives the reason that really decided
   it, even if that was sign-up order or the lottery. No refusal goes unexplained.
5. The pictures show the run as it was: after each round, everyone sits where the run put them. Signs
   and captions agree with the stories.
6. The matching always settles, and the same file always gives the same outcome.
7. Nobody gets a second place, or another ticket, by an invisible difference in their name or by
   typing a curly apostrophe for a straight one. A name that's copied in full from any story, result
   or page finds the same child, club or group. A child's short name does so in `story` and `replay`.
   In the file it's a mistake, and never means someone else.
8. The film's last page names every child, with their club or as without a place. Nothing on it is cut
   or counted: the picture grows taller, and a word that's too long to squeeze runs on to the next line.
9. No two children, and no two clubs, are labeled alike in a school's pictures.
10. With a lottery, reordering the file's lines never changes who gets which spot, and adding or
    removing a child never changes the others' order in the draw.
11. Adding `names: short` never changes who gets which spot, or the order of the draw.
12. With `names: short`, a child's name is only shown in its short form, in everything that's printed
    or saved, file names included. Only error messages quote full names. Nothing that's published
    gives the seed, unless the organizer also wrote it in the title or a name.
13. `publish` exits with 0 only if its folder holds its whole site, and nothing else.
14. In a font with Arial's widths, no text in Latin, Greek or Cyrillic letters runs off a picture.

## Other rules

### The file
- A line ends with LF or CR LF. Any other line break inside a line, even a comment, is a mistake.
- A name that's unknown, defined twice or listed twice is a mistake, and so is a control character.
  Only one mistake is reported, with its line.
- A school may be empty. A club may have 0 seats, and then its refusals name nobody.
- A group may have a club's name. If it has an applicant's, the mistake is on the group's line.
- An entry in a club's priorities uses up its rank even if it covers nobody new, as an empty group
  does.
- A limit's groups are named in the limit's order. If they're all empty, the club is closed to all.

### Names
- Marks that only look like an apostrophe, such as ʼ, ʻ, ´ and `, make another name.
- A name or a seed of only invisible characters is missing, even if it's all that a list has. The
  direction marks U+200E, U+200F and U+061C are dropped from a name, and are control characters
  elsewhere, as in the title. Other invisible characters stay where they were typed, except in an
  initial. Outside error messages, a name in a right-to-left script is followed by one U+200E, so that
  it keeps its place in a sentence.
- An initial skips punctuation, so Ali 'Umar is "Ali U". If the last word has no letter, its first
  visible character stands in.
- If a numbered short name is a group's name or another child's full name, the number is repeated. A
  short name without its number finds a child if it can only mean one, and a full name always wins.

### Rounds and stories
- In a round, everyone without a seat tries at once, and each club answers its best newcomer first.
  A better newcomer may take the last free seat in that round, so a story says "no free seat left",
  and never that a club was full on arrival.
- When a full club refuses someone, the refusal names the holder of its last seat at that moment: the
  lowest in its priorities of those that it was holding.
- A newcomer who bumps someone takes that very seat. If several do, the best newcomer takes the seat
  of the lowest holder, and so on. Names are listed in the order of the seats.
- A story closes with who has each missed club in the end, by name for up to six, and else by count.

### Pictures and the page
- A replay shows only the clubs that its applicant tried and the people who sat there. It skips the
  rounds in which its applicant tries nothing and nobody takes a seat at those clubs, but has every
  chapter of the story.
- In the film, a round's captions that don't fit are counted, with bumps and refusals shown first.
- A sign has its club's real capacity, though at most 24 seats that stay empty are drawn. In the film,
  its second line has the priorities as they were entered, or else "sign-up order" or "lottery". In a
  replay, it has the child's rank and the group that it comes from, or says that the club doesn't list
  them or is closed to them. A limit gets a third line, such as "Only for Year 6". Those two lines are
  cut short at a word, but a replay's keeps the rank, and then as much of the group's name as fits.
- A label is squeezed before it's cut short, and a replay's yard is widened if a sign needs that to
  show the film's label. Labels count as alike if they differ only as two spellings of one name may,
  or by a space before "…", or if even the wider of two signs would cut both names in the same way.
  Each then keeps every word at which its name first differs from such a name, or the letters around
  the difference if the word is too long, and then as much of its start as fits. If another name
  looks just like a numbered label, the number gets a colon before it.
- A line with a rarer Latin, Greek or Cyrillic letter, such as ễ or Ә, is drawn at just its estimated
  width, so it may be a little squeezed or stretched.
- A figure's looks come from its position in the file, and say nothing about the child. Its shirt has
  room for three digits.
- The draw has every applicant, even one who asks for no club. The page has it after the stories.
- If `publish` fails partway, it leaves the pictures that it saved, and perhaps a draft whose name
  ends in ".part". Empty the folder before trying again.
