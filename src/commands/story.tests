// What `story` prints, and the reasons that it gives.
import server/scenarios
import ../main { expect_mistake, expect_output, small }

test "story finds an applicant whatever the case" with scenarios {
  expected = """
    Ben asks for Art.
    Round 1: Ben tries Art (1st choice). It has a free seat, and holds it for Ben.
    Ben gets Art (1st choice).

    """
  expect_output(small, "story school bEN", expected)
  expect_mistake(small, "story school Zed", `there is no applicant named "Zed"`)
}

test "a reason names the group that a rank comes from" with scenarios {
  school = """
    group Year 6: Ben, Ada, Dev
    group Year 5: Elena, Dev, Chloe
    group Returning:
    club Chess, 1 seat: Returning, Year 6, Ben
    club Art, 1 seat: Dev, Year 6
    club Drama, 1 seat: Year 5, Year 6
    club Garden, 1 seat: Returning, Year 6
    applicant Ada: Chess
    applicant Ben: Chess, Art, Drama, Garden
    applicant Chloe: Garden
    applicant Dev: Art
    applicant Elena: Art, Drama
    """
  expected = """
    Ben asks for Chess, then Art, then Drama, then Garden.
    Round 1: Ben tries Chess (1st choice) and is refused, since Ada has its only seat. Chess ranks both 2nd (Year 6), and Ada signed up first.
    Round 2: Ben tries Art (2nd choice) and is refused, since Dev has its only seat. Art ranks Dev 1st and Ben 2nd (Year 6).
    Round 3: Ben tries Drama (3rd choice) and is refused, since Elena has its only seat. Drama ranks Elena 1st (Year 5) and Ben 2nd (Year 6).
    Round 4: Ben tries Garden (4th choice). It has no free seat left, but Ben takes the seat from Chloe. Garden ranks Ben 2nd (Year 6), and doesn't list Chloe.
    Ben gets Garden (4th choice).
    Chess ends with Ada, who is ahead of Ben there.
    Art ends with Dev, who is ahead of Ben there.
    Drama ends with Elena, who is ahead of Ben there.

    """
  expect_output(school, "story school Ben", expected)
}

test "a closed club refuses a child, whatever its seats and priorities" with scenarios {
  school = """
    group Year 4: Ada
    group Year 5: Chloe
    group Year 6: Ben
    limit Chess: Year 5, Year 6
    limit Gym: Year 6
    limit Choir: Year 4
    club Chess, 3 seats: Ada
    club Gym, 0 seats:
    club Choir, 0 seats:
    club Art, 1 seat: Year 5
    applicant Ada: Chess, Gym, Choir, Art
    applicant Ben: Chess
    applicant Chloe: Art
    """
  expected = """
    Ada asks for Chess, then Gym, then Choir, then Art.
    Round 1: Ada tries Chess (1st choice) and is refused, since it's only for Year 5 and Year 6.
    Round 2: Ada tries Gym (2nd choice) and is refused, since it's only for Year 6.
    Round 3: Ada tries Choir (3rd choice) and is refused, since it has no seats.
    Round 4: Ada tries Art (4th choice) and is refused, since Chloe has its only seat. Art ranks Chloe 1st (Year 5), and doesn't list Ada.
    Ada has no choices left, and gets no place.
    Art ends with Chloe, who is ahead of Ada there.

    """
  expect_output(school, "story school Ada", expected)
}

test "a reason gives both places in the draw if the lottery decided" with scenarios {
  school = """
    lottery: spring 2027
    group Year 6: Ben, Dev
    club Chess, 1 seat: Year 6
    club Art, 1 seat:
    club Drama, 2 seats: Femi
    applicant Ben: Chess, Art, Drama
    applicant Femi: Drama
    applicant Elena: Drama
    applicant Chloe: Art
    applicant Dev: Chess
    applicant Ada: Chess
    """
  expected = """
    Ben asks for Chess, then Art, then Drama.
    Round 1: Ben tries Chess (1st choice) and is refused, since Dev has its only seat. Chess ranks both 1st (Year 6), and the lottery drew Dev 2nd and Ben 4th.
    Round 2: Ben tries Art (2nd choice) and is refused, since Chloe has its only seat. Art lists neither of them, and the lottery drew Chloe 3rd and Ben 4th.
    Round 3: Ben tries Drama (3rd choice). It has no free seat left, but Ben takes the seat from Elena. Drama lists neither of them, and the lottery drew Ben 4th and Elena 5th.
    Ben gets Drama (3rd choice).
    Chess ends with Dev, who is ahead of Ben there.
    Art ends with Chloe, who is ahead of Ben there.

    """
  expect_output(school, "story school Ben", expected)
}

test "a story's ending names six members of a club, and counts seven" with scenarios {
  var school = "club Choir, 7 seats: \nclub Art, 6 seats: \n"
  for name in "Ada Ben Chloe Dev Elena Femi Grace".words() { school += "applicant {name}: Choir\n" }
  for name in "Imani Jonas Kai Lucia Mateo Noor".words() { school += "applicant {name}: Art\n" }
  school += "applicant Hiro: Choir, Art\n"
  expected = """
    Hiro asks for Choir, then Art.
    Round 1: Hiro tries Choir (1st choice) and is refused, since Grace has the last of its 7 seats. Choir lists neither of them, and Grace signed up first.
    Round 2: Hiro tries Art (2nd choice) and is refused, since Noor has the last of its 6 seats. Art lists neither of them, and Noor signed up first.
    Hiro has no choices left, and gets no place.
    Choir ends with 7 others, all ahead of Hiro there.
    Art ends with Imani, Jonas, Kai, Lucia, Mateo and Noor, all ahead of Hiro there.

    """
  expect_output(school, "story school Hiro", expected)
}
