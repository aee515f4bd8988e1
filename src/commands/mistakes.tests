// Mistakes and exit codes. school_file.tests has the message for each mistake in a file.
import server/scenarios { CommandResult, run_command, start_command }
import ../main { expect_mistake, small, with_school }

test "each kind of failure has its exit code" with scenarios {
  expect_mistake("\napplicant Ada: Go", "result school", `line 2: there is no club named "Go"`)
  with_school(small, () => {
    expect run_command("result x")
      == CommandResult { exit_code: 2, stderr: "spots: \"x\": no such file or folder\n" }
    expect run_command("").exit_code == 2
    expect run_command("--help").stdout.contains("usage")
  })
}

test "a mistake within a line is reported before an unknown name on an earlier one" with scenarios {
  school = "applicant Ada: Go\ntitle: Spring\ntitle: Summer\n"
  expect_mistake(school, "result school", "line 3: there is already a title")
}

test "a limit that lists a child is a mistake" with scenarios {
  school =
    "club Chess, 1 seat:\napplicant Ada: Chess\ngroup Year 6: Ada\nlimit Chess: Year 6, Ada\n"
  expect_mistake(school, "result school", `line 4: a limit can't list the applicant "Ada"`)
}

test "a reader that goes away ends the tool with 141" with scenarios {
  with_school(small, () => {
    process = start_command("result school")
    process.close_output()
    expect process.wait_for_exit(1m) == 141
  })
}
