// What the tests in commands/ share. They run the real main on a simulated machine, and have a file
// for each subject.
import server/scenarios { CommandResult, run_command }

pub const small = """
  title: Spring
  club Art, 1 seat: Ben, Ada
  club Band, 1 seat:
  club Chess, 0 seats:
  applicant Ada: Art, Band
  applicant Ben: Art
  applicant Cy: Band, Chess
  """

// Plays the scene on a machine whose one file is named "school".
pub fn with_school(school: Str, scene: fn()) {
  scenarios.run(main, autostart: false, files: [("school", school)], scene)
}

// The command succeeds, and prints just this.
pub fn expect_output(school: Str, command: Str, expected: Str) {
  with_school(school, () => {
    expect run_command(command) == CommandResult { stdout: expected }
  })
}

// The command exits with 1, and prints nothing but this message.
pub fn expect_mistake(school: Str, command: Str, message: Str) {
  expected = CommandResult { exit_code: 1, stderr: "spots: {message}\n" }
  with_school(school, () => { expect run_command(command) == expected })
}
