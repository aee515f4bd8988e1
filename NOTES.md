# Notes

## Open questions about the spec
- **What if a club's priorities leave an applicant out?** The spec says that nobody may be left
  wanting a club that has room, so being left out can't mean being barred. Such applicants come
  after everyone on the list, in the order of the file, which we call sign-up order. An explanation
  says so whenever that decided a seat. A school that wants a lottery should shuffle the file.
- **Who "took the seat" when a full club refuses someone who never sat there?** We name the holder
  of its last seat at that moment: the lowest in its priorities of those that it was holding.
- **May families see other children's names and priorities?** The spec asks for the names, and
  speaks of sample applicants, so nothing is hidden. Think again before using real children's data.

## Rules that must always hold
1. No club ever holds more applicants than it has seats.
2. Nobody holds two places, or a place at a club that they didn't ask for.
3. At the end, nobody prefers a club that has room for them, or that ranks them above someone it kept.
4. Every explanation matches an event that really happened, and no refusal goes unexplained.
5. The pictures show the run as it was: after each round, everyone sits where the run put them.
6. The matching always settles, and the same file always gives the same outcome.
