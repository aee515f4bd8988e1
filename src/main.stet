// The command line. Only this module reads or writes anything.
import cli
import io
import system
import ./film
import ./matching
import ./roster { Roster }
import ./school { School }
import ./school_file
import ./site
import ./story
import ./summary

// Assigns clubs by ranked choices, and shows how everyone got their spot.
type Command =
  | result(file: cli.File)                     // print who gets which spot
  | story(file: cli.File, name: Text)          // print one applicant's story
  | lottery(file: cli.File)                    // print the lottery's seed and its draw
  | animate(file: cli.File)                    // print the whole matching as an animated SVG
  | replay(file: cli.File, name: Text)         // print one applicant's story as an animated SVG
  | publish(file: cli.File, folder: cli.File)  // save every picture, and a page, in a new folder

Command is cli.Cli

// Each case holds the message for the user.
type Failure = bad_input(Text) | read_failed(Text) | write_failed(Text)

fn read_roster(file: cli.File) -> Roster {
  text = io.read_text(file.path()) catch e { fail Failure.read_failed("{e}") }
  school_file.parse(text) catch mistake {
    fail Failure.bad_input("line {mistake.line}: {mistake.message}")
  }
}

fn load(file: cli.File) -> School { read_roster(file).for_display() }

fn load_with_hero(file: cli.File, name: Str) -> (School, Size) {
  roster = read_roster(file)
  match roster.applicants_named(name) {
    [hero] => (roster.for_display(), hero)
    [] => fail Failure.bad_input("there is no applicant named \"{name}\"")
    several => fail Failure.bad_input(
      "\"{name}\" is short for {roster.full_names_of(several)}, so give the full name"
    )
  }
}

fn print(text: Str) {
  io.with_stdout(add => add(text)) catch e {
    fail Failure.write_failed("the output is incomplete: {e.text()}")
  }
}

// The size and time of each file that this run has saved, by its name.
type Saved = Map<Text, (Int, system.FileTime)>

// The draft is measured before it gets its name, so that another run's file can't be taken for it.
fn save(folder: io.Folder, edit saved: Saved, name: Str, text: Str) {
  draft = "{name}.part"
  folder.stage(name, text, at: draft)
  stat = folder.stat(draft) else fail folder.error(draft, :missing)
  folder.rename(draft, name)
  saved[name] = (stat.size, stat.modified)
}

// Fails unless the path still leads to this folder, and it has just what this run saved.
fn check_unchanged(path: Path, folder: io.Folder, saved: Saved) {
  found = Map.of(folder.list(), entry => (entry.name, (entry.stat.size, entry.stat.modified)))
  is_in_place =
    (io.stat(path), folder.stat()) is (some(named), some(opened)) and named.is_same_file(opened)
  if found != saved or not is_in_place { fail io.error(path, :changed) }
}

// The folder has to be empty, or a replay from another run could pass for one of this run's. It's
// opened just once, since its path may lead to another run's folder later.
fn publish(school: School, path: Path) {
  run = matching.run(school)
  labels = film.labels_of(school, run)
  folder = io.Folder.open_or_create(path)
  _lock = folder.lock()
  if not folder.list_names().is_empty() { fail io.error(path, :not_empty) }
  var saved = Saved()
  save(folder, edit saved, site.overview_name, film.overview(school, run, labels))
  for applicant in 0..school.applicants.size {
    replay = film.replay(school, run, labels, applicant)
    save(folder, edit saved, site.replay_name(school, applicant), replay)
  }

  // The page comes last, so a folder that has it has everything that it links to. The folder may
  // change even while the page is being saved, and then the page is taken back.
  page = site.index(school, run)
  check_unchanged(path, folder, saved)
  {
    save(folder, edit saved, site.index_name, page)
    check_unchanged(path, folder, saved)
  } catch e {
    folder.remove(site.index_name)
    fail e
  }
}

fn carry_out(command: Command) {
  match command {
    :result(file) => {
      school = load(file)
      print(summary.report(school, matching.run(school)))
    }
    :story(file, name) => {
      (school, hero) = load_with_hero(file, name)
      print(story.tell(school, matching.run(school), hero).text())
    }
    :lottery(file) => {
      school = load(file)
      drawn = school.lottery else fail Failure.bad_input("this file has no lottery")
      print(summary.lottery_report(school, drawn))
    }
    :animate(file) => {
      school = load(file)
      run = matching.run(school)
      print(film.overview(school, run, film.labels_of(school, run)))
    }
    :replay(file, name) => {
      (school, hero) = load_with_hero(file, name)
      run = matching.run(school)
      print(film.replay(school, run, film.labels_of(school, run), hero))
    }
    :publish(file, folder) => {
      school = load(file)
      publish(school, folder.path()) catch e { fail Failure.write_failed("{e}") }
    }
  }
}

fn main() -> u8 {
  command = cli.read<Command>("spots") catch e { return cli.report(e) }
  carry_out(command) catch failure {
    (exit_code, message): (u8, Text) = match failure {
      :bad_input(message) => (1, message)
      :read_failed(message) => (2, message)
      :write_failed(message) => (3, message)
    }

    return io.report(exit_code, "spots: {system.unquoted_line(message)}")
  }

  0
}
