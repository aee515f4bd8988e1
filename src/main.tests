// These tests run the real main on a simulated machine.
import server/scenarios { CommandResult, run_command, start_command }

const small = """
  title: Spring
  club Art, 1 seat: Ben, Ada
  club Band, 1 seat:
  club Chess, 0 seats:
  applicant Ada: Art, Band
  applicant Ben: Art
  applicant Cy: Band, Chess
  """

fn with_tool(scene: fn()) {
  files: [(Str, [u8])] = [("small", small), ("empty", ""), ("bad", "\napplicant Ada: Go")]
  scenarios.run(main, autostart: false, files: files, scene)
}

test "result prints the outcome by club and by applicant" with scenarios {
  expected = """
    Spring
    Settled after 3 rounds.

    Art (1 of 1 seat): Ben
    Band (1 of 1 seat): Ada
    Chess (0 of 0 seats): nobody
    Without a place: Cy

    Ada: Band, 2nd choice
    Ben: Art, 1st choice
    Cy: no place

    """
  with_tool(() => {
    expect run_command("result small") == CommandResult { stdout: expected }
    expect run_command("result empty").stdout.contains("Nobody asked for a club.")
  })
}

test "story finds an applicant whatever the case" with scenarios {
  expected = """
    Ben asks for Art.
    Round 1: Ben tries Art (1st choice). It has a free seat, and holds it for Ben.
    Ben gets Art (1st choice).

    """
  with_tool(() => {
    expect run_command("story small bEN") == CommandResult { stdout: expected }
    expect run_command("story small Zed")
      == CommandResult { exit_code: 1, stderr: "spots: there is no applicant named \"Zed\"\n" }
  })
}

test "each kind of failure has its exit code" with scenarios {
  with_tool(() => {
    expect run_command("result bad")
      == CommandResult { exit_code: 1, stderr: "spots: line 2: there is no club named \"Go\"\n" }
    expect run_command("result x")
      == CommandResult { exit_code: 2, stderr: "spots: \"x\": no such file or folder\n" }
    expect run_command("").exit_code == 2
    expect run_command("--help").stdout.contains("usage")
  })
}

test "a reader that goes away ends the tool with 141" with scenarios {
  with_tool(() => {
    process = start_command("result small")
    process.close_output()
    expect process.wait_for_exit(1m) == 141
  })
}
