// The page that ties a folder of pictures together, and the names of its files.
import markup
import unicode
import ./matching { Run }
import ./promises
import ./school { Applicant, School }
import ./story
import ./summary

pub const index_name = "index.html"
pub const overview_name = "matching.svg"
const style: Html = embed "site_style.html"
const longest_slug = 40

// The number tells apart names whose ASCII letters are the same, or that have none.
pub fn replay_name(school: School, applicant: Size) -> Text {
  plain = unicode.nfd(school.applicants[applicant].name).lower_ascii()
  var slug = ""
  for byte in plain.bytes {
    if byte is 'a'..='z' | '0'..='9' { slug.push(byte) } else if byte == ' ' { slug.push('-') }
  }

  stem = "replay-{applicant + 1}-{slug.first_bytes(longest_slug)}"
  "{stem.trim_chars("-")}.svg"
}

fn story_section(school: School, run: Run, applicant: Size) -> Html {
  proved require promises.is_true_run(school, run)

  name = school.applicants[applicant].name
  lines: List<Html> = story.tell(school, run, applicant).text().lines().map(line => "<p>{line}</p>")
  """
    <details><summary><b>{name}</b>: {summary.place_of(school, run, applicant)}</summary>
    <p><a href="./{replay_name(school, applicant)}">Watch {name}'s replay</a></p>{lines}</details>

    """
}

// With the seed, anyone could test a guessed surname against a child's place in the draw.
const seed_withheld: Html = """
  <h2>Lottery</h2>
  <p>One draw breaks the ties at every club. Its seed could give away surnames, so ask the school if you'd like to check it.</p>
  """

// These are the rules of `names.key`, in a family's words. README.md has them too.
fn how_to_check(seed: Str) -> Html {
  """
    <h2>Lottery: {seed}</h2>
    <p>One draw breaks the ties at every club. A child's ticket is the SHA-256 of the seed above, a colon and their name, in UTF-8. The lowest ticket is drawn first. Write the seed just as it's shown. Write the name in lower case, with single spaces between its words, none around it, and no invisible characters, which pasting can bring. Keep its accents, each as one character with its letter (Unicode's NFC). Write the curly apostrophes ‘ and ’ as the straight one ('). Write ß as ss, ς as σ, I as i, and İ as i followed by U+0307 (a combining dot above). A few rarer letters change too, by Unicode's full case folding, so write և as եւ.</p>
    """
}

fn lottery_section(school: School) -> Html {
  drawn = school.lottery else return ""
  lines: List<Html> = summary.draw_lines(school, drawn).map(line => "<li>{line}</li>\n")
  """
    {if school.is_seed_secret { seed_withheld } else { how_to_check(drawn.seed) }}
    <ul style="columns: 14em; list-style: none; padding: 0">{lines}</ul>

    """
}

pub fn index(school: School, run: Run) -> Text {
  proved require promises.is_true_run(school, run)

  clubs: List<Html> =
    List.filled_by(school.clubs.size, club => "<li>{summary.club_line(school, run, club)}</li>\n")
  stories =
    List.filled_by(school.applicants.size, applicant => story_section(school, run, applicant))
  page: Html = """
    <!doctype html>
    <html lang="en"><meta charset="utf-8">
    <meta name="viewport" content="width=device-width, initial-scale=1">
    <title>{school.title}</title>
    {style}
    <h1>{school.title}</h1>
    <a href="./{overview_name}"><img src="./{overview_name}" alt="Applicants walk between the clubs' benches, round by round."></a>
    <h2>{summary.headline(run)}</h2>
    <ul>{clubs}<li>{summary.unplaced_line(school, run)}</li></ul>
    <h2>Each applicant's story</h2>
    {stories}{lottery_section(school)}</html>

    """
  page.into_text()
}

test "a replay's file name is plain, whatever the applicant's is" {
  names: List<Text> = ["Zoë O'Brien", "../../x", "李", "a".repeat(300)]
  applicants = names.map(name => Applicant { name, choices: [] })
  school = School { title: "", applicants, clubs: [] }
  expect List.filled_by(4, applicant => replay_name(school, applicant)) == [
    "replay-1-zoe-obrien.svg",
    "replay-2-x.svg",
    "replay-3.svg",
    "replay-4-{"a".repeat(40)}.svg",
  ]
}
