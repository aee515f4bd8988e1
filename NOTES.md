# Notes

## Open questions about the spec
None.

## Rules that must always hold
1. No club ever holds more applicants than it has seats.
2. Nobody holds two places, or a place at a club that they didn't ask for.
3. At the end, nobody prefers a club that's open to them and either has room or puts them above
   someone it kept.
4. Every explanation matches an event that really happened, and gives the reason that really decided
   it. No refusal goes unexplained.
5. The pictures show the run as it was: after each round, everyone sits where the run put them. Signs
   and captions agree with the stories.
6. The matching always settles, and the same file always gives the same outcome.
7. Nobody gets a second place by an invisible difference in their name, or by typing a curly
   apostrophe for a straight one. A name that's copied in full from any story, result or page finds
   the same child, club or group. A child's short name does so in `story` and `replay`. In the file
   it's a mistake, and never means someone else.
8. The film's last page names every child, with their club or as without a place.
9. No two children, and no two clubs, are labeled alike in a school's pictures.
10. Nobody is ever held by a club that's closed to them.
11. With a lottery, reordering the file's lines never changes who gets which spot, and adding or
    removing a child never changes the others' order in the draw.
12. Adding `names: short` never changes who gets which spot, or the order of the draw.
13. With `names: short`, a child's name is only shown in its short form, in everything that's printed
    or saved, file names included. Only error messages quote full names.
14. With `names: short`, nothing that's published gives the seed, unless the organizer also wrote it
    in the title or a name.
15. `publish` exits with 0 only if its folder holds its whole site, and nothing from another run.
16. In a font with Arial's widths, no text in Latin, Greek or Cyrillic letters runs off a picture.

## Other rules
- A ticket is made from the full name as it's compared, so two spellings of one name have one ticket.
- Invisible characters count in a seed, as in a title. A seed that has nothing else is empty. A
  seed's curly apostrophes stay curly.
- Only ‘ and ’ count as '. Other marks that look like it, such as ʼ, ʻ, ´ and `, make another name.
- An initial skips punctuation, so Ali 'Umar is "Ali U". If the last word has no letter, its first
  visible character stands in. The first word keeps any invisible characters, and the initial doesn't.
- A short name also gets its number if it's a group's name or another child's full name. If the
  numbered name is one of those too, the number is repeated.
- A short name without its number finds a child if it can only mean one. A full name always wins.
- Whenever sign-up order or the lottery decided a seat, the explanation says so.
- An entry in a club's priorities uses up its rank even if it covers nobody new, as an empty group
  does.
- A limit's groups are named in the limit's order. If they're all empty, the club is closed to all.
- A group may have a club's name. If it has an applicant's, the mistake is on the group's line.
- When a full club refuses someone, the refusal names the holder of its last seat at that moment: the
  lowest in its priorities of those that it was holding.
- Stories and replays name other children, and give their ranks.
- In a round, everyone without a seat tries at once, and each club answers its best newcomer first.
  So nobody is held and bumped in the same round. A better newcomer may take the last free seat in
  that round, so a story says "no free seat left", and never that a club was full on arrival.
- A newcomer who bumps someone takes that very seat. If several do, the best newcomer takes the seat
  of the lowest holder, and so on. Names are listed in the order of the seats.
- A club may have 0 seats, and then its refusals name nobody. A school may be empty.
- A name that's unknown, defined twice or listed twice is a mistake, and so is a control character.
  Only one mistake is reported, with its line.
- A name of only invisible characters is missing, even if it's all that a list has.
- The direction marks U+200E, U+200F and U+061C are dropped from a name. Elsewhere, as in the title,
  they're control characters. Otherwise a name is shown as on the line that defines it.
- A line ends with LF or CR LF. Any other line break inside a line, even a comment, is a mistake.
- A story closes with who has each missed club in the end, by name for up to six, and else by count.
- A replay shows only the clubs that its applicant tried and the people who sat there. It skips the
  rounds in which its applicant tries nothing and nobody takes a seat at those clubs.
- A bench is drawn with at most 24 seats that stay empty. Its sign has the real capacity.
- The film's sign lists a club's priorities as they were entered. If there are none, it says "sign-up
  order" or "lottery". A limited club's sign has a third line, such as "Only for Year 6".
- A replay's sign gives its child's rank and the group that it comes from, or says that the club
  doesn't list them. If the club is closed to them, it says that instead.
- The small lines of a sign are cut short at a word if they're too long, but a replay's always keeps
  the rank, and then as much of the group's name as fits. A shirt has room for three digits.
- In a picture, a name that's too long is squeezed and then cut short. A round's captions that don't
  fit are counted, with bumps and refusals shown first. A replay always has every chapter.
- A line with a rarer Latin, Greek or Cyrillic letter, such as ễ or Ә, is drawn at just its estimated
  width, so it may be a little squeezed or stretched.
- Two signs count as alike if even the wider one would cut both names in the same way. Labels also
  count as alike if they differ only as two spellings of one name may, or by a space before "…".
- A replay has the film's labels, and its yard is widened if a sign needs that.
- A sign or a tag that would be like another keeps each word at which its name first differs from
  such a name, or the letters around the difference if the word is too long, and then as much of its
  start as fits. If another name looks just like a numbered label, the number gets a colon before
  it.
- Nothing is cut or counted on the film's last page. The picture is made taller if the page needs it,
  and a word that's too long to squeeze runs on to the next line.
- In the pictures, the page, `result`, `story` and `lottery`, a name in a right-to-left script is
  followed by one invisible mark (U+200E), so that it keeps its place in a sentence. The title, the
  seed and error messages get none.
- The draw has every applicant, even one who asks for no club. The page has it after the stories.
- A figure's looks come from its position in the file, and say nothing about the child.
- If `publish` fails partway, it leaves the pictures that it saved, and perhaps a draft whose name
  ends in ".part". Empty the folder before trying again.
- Any file that's added to the folder during a run makes it fail, even one that isn't from a run.
