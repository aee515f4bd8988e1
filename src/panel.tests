import ./matching
import ./school_file

test "each answer has its caption" {
  school = school_file.parse("""
    club Art, 1 seat: Ben
    club Band, 1 seat: Ada
    club Chess, 0 seats:
    club Drama, 1 seat:
    limit Drama: Year 6, Year 5
    group Year 5: Ben
    group Year 6:
    applicant Ada: Art, Band
    applicant Ben: Art
    applicant Cy: Band, Chess, Drama
    """)
    .for_display()
  notes = matching.run(school).events.map(event => caption(school, event))
  expect notes.map(note => (note.badge, note.lines.join(" "))) == [
    (:held, "Art holds a free seat for Ben."),
    (:refused, "Art refuses Ada: Ben has the last seat."),
    (:held, "Band holds a free seat for Cy."),
    (:bumped, "Ada bumps Cy from Band."),
    (:refused, "Chess refuses Cy: it has no seats."),
    (:refused, "Drama refuses Cy: it's only for Year 6 and Year 5."),
  ]
}

test "a page counts the notes that don't fit" {
  note = Note(none, "Hello")
  height = notes_top + 3 * note.height()
  expect page(List.filled(3, note), height).text().count("Hello") == 3
  crowded = page(List.filled(4, note), height).text()
  expect crowded.count("Hello") == 2 and crowded.contains("… and 2 more.")
}
