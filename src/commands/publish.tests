// What `publish` saves, and what it leaves if its folder is in use, is changed or fails.
import io
import sim
import server/scenarios { CommandResult, check_concurrent, read_file, run_command, write_file }
import ../main { small, with_school }

const pictures: List<(Text, Text)> = [
  ("matching.svg", "animate school"),
  ("replay-1-ada.svg", "replay school Ada"),
  ("replay-2-ben.svg", "replay school Ben"),
  ("replay-3-cy.svg", "replay school Cy"),
]

test "publish saves every picture, and a page that links to them" with scenarios {
  with_school(small, () => {
    expect run_command("publish school site") == CommandResult {}
    page = read_file("site/index.html") else ""
    for (name, command) in pictures {
      expect page.contains("href=\"./{name}\"")
      expect read_file("site/{name}") == run_command(command).stdout
    }

    expect page.contains("<b>Ada</b>: Band, 2nd choice")
    expect page.contains("is refused, since Ben has its only seat.")
  })
}

test "publish leaves a folder that's in use as it was" with scenarios {
  with_school(small, () => {
    write_file("empty", "")
    expect run_command("publish school site").exit_code == 0
    before = read_file("site/matching.svg")
    expect run_command("publish empty site")
      == CommandResult { exit_code: 3, stderr: "spots: \"site\": the folder isn't empty\n" }
    expect read_file("site/matching.svg") == before
  })
}

test "publish adds nothing to a folder that has the organizer's own file" with scenarios {
  with_school("club Chess, 1 seat:\napplicant Ada: Chess\n", () => {
    write_file("site/notes.txt", "Keep this.\n")
    expect run_command("publish school site")
      == CommandResult { exit_code: 3, stderr: "spots: \"site\": the folder isn't empty\n" }
    expect files_in("site") == Map.of_pairs([("notes.txt", "Keep this.\n")])
  })
}

test "two runs into one folder don't mix their files" with scenarios {
  with_school(small, () => {
    write_file("empty", "")
    check_concurrent("publish school site", "publish empty site")
  })
}

test "whatever fails, a folder that has the page has every picture" with scenarios {
  with_school(small, () => {
    exit_code = simulate(() => run_command("publish school site").exit_code)
    has_page = read_file("site/index.html") is not none
    expect has_page or exit_code != 0
    for (name, _) in pictures {
      if has_page {
        expect (read_file("site/{name}") else "").ends_with("</svg>\n")
      }
    }
  })
}

// What the organizer does to the folder while a run is paused.
type Meddling =
  | delete
  | delete_and_publish
  | move_and_publish
  | empty
  | remove_one
  | copy_over
  | add_another

fn files_in(folder: Path) -> Map<Text, Text> {
  entries = io.list_names(folder) catch io.Error { reason: :missing, .. } { [] }
  Map.of(entries, name => (name, io.read_text("{folder}/{name}")))
}

// The other run's files have the same names and sizes, and differ only in their title.
fn meddle(meddling: Meddling) {
  if not io.exists("site") { return }
  match meddling {
    :delete | :delete_and_publish => io.remove_tree("site")
    :move_and_publish => io.rename("site", "moved")
    :empty => for name in io.list_names("site") { io.remove("site/{name}") }
    :remove_one => io.remove("site/replay-1-ada.svg")
    :copy_over => io.copy_file("theirs/replay-1-ada.svg", "site/replay-1-ada.svg")
    :add_another => io.copy_file("theirs/replay-1-ada.svg", "site/replay-4-ada.svg")
  }

  if meddling is :delete_and_publish | :move_and_publish {
    expect run_command("publish other site") == CommandResult {}
  }
}

const most_file_operations = 130

test "whatever is done to its folder, and when, publish makes a whole site or no page"
    with scenarios {
  with_school(small, () => {
    write_file("other", small.replace("Spring", "Summer"))
    expect run_command("publish school ours").exit_code == 0
    expect run_command("publish other theirs").exit_code == 0
    (ours, theirs) = (files_in("ours"), files_in("theirs"))
    (meddling, operation) = (each(Meddling.all), each(1..=most_file_operations))
    (first, seen) = sim.pause_at_file_operation(
      operation,
      1m,
      () => run_command("publish school site"),
      _ => {
        before = files_in("site")
        meddle(meddling)
        (before, files_in("site"))
      },
    )

    if operation == most_file_operations { expect seen is none }  // So none was left out.
    (before, meddled) = seen else return
    after = files_in("site")
    if meddled == theirs { expect after == theirs }
    if first.exit_code == 0 {
      // Nothing can be done about what happens to a site once it's finished.
      expect after == ours or before == ours
    } else {
      expect first.exit_code == 3 and (after == theirs or not after.has("index.html"))
    }
  })
}
