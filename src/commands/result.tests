// What `result` prints.
import server/scenarios
import ../main { expect_output, small }

test "result prints the outcome by club and by applicant" with scenarios {
  expected = """
    Spring
    Settled after 3 rounds.

    Art (1 of 1 seat): Ben
    Band (1 of 1 seat): Ada
    Chess (0 of 0 seats): nobody
    Without a place: Cy

    Ada: Band, 2nd choice
    Ben: Art, 1st choice
    Cy: no place

    """
  expect_output(small, "result school", expected)
}

test "groups, limits and the lottery decide an outcome together" with scenarios {
  school = """
    title: Spring clubs
    club Robotics, 2 seats: Returning, Year 6
    club Art, 2 seats:
    club Football, 3 seats:
    applicant Femi: Robotics, Art
    applicant Elena: Art, Football
    applicant Ben: Robotics, Art, Football
    applicant Chloe: Robotics, Football, Art
    applicant Dev: Robotics, Art
    applicant Ada: Football, Robotics, Art
    limit football: year  6
    limit Robotics: Year 5, Year 6
    group Returning: Femi, Ada
    group Year 6: Ben, Dev
    group Year 5: Femi, Chloe
    group Year 4: Ada, Elena
    lottery: spring 2027
    """
  expected = """
    Spring clubs
    Settled after 4 rounds.

    Robotics (2 of 2 seats): Femi and Dev
    Art (2 of 2 seats): Ada and Chloe
    Football (1 of 3 seats): Ben
    Without a place: Elena

    Femi: Robotics, 1st choice
    Elena: no place
    Ben: Football, 3rd choice
    Chloe: Art, 3rd choice
    Dev: Robotics, 1st choice
    Ada: Art, 3rd choice

    """
  expect_output(school, "result school", expected)
}

test "a file may be saved on Windows, with any case, spacing and order of lines" with scenarios {
  school = """
    \u{feff}# Saved on Windows
    APPLICANT Ada: model trains,choir

    Club Choir, 1200 Seats:
      club  Model   trains , 0 seat :
    applicant Ben:
    Title : Spring: clubs
    """
  expected = """
    Spring: clubs
    Settled after 2 rounds.

    Choir (1 of 1,200 seats): Ada
    Model trains (0 of 0 seats): nobody
    Without a place: Ben

    Ada: Choir, 2nd choice
    Ben: no place

    """
  expect_output(school.replace("\n", "\r\n"), "result school", expected)
}

test "an empty file is an empty school" with scenarios {
  expected = "Who gets which spot\nNobody asked for a club.\n\nWithout a place: nobody\n\n"
  expect_output("", "result school", expected)
}
