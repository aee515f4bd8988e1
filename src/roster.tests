import random
import ./matching
import ./samples
import ./school_file

// Many of these share a short name, or are another's short or numbered one.
fn confusing_names(edit rng: random.Rng, count: Size) -> List<Text> {
  firsts: List<Text> = ["Ada", "ADA", "A\u{ad}da", "مريم"]
  lasts: List<Text> = [
    "",
    "L",
    "Lee",
    "li",
    "de Luca",
    "\u{200b}Lam",
    "ßa",
    "Ss",
    "حداد",
    "حسن",
    "L #1",
    "L #2",
    "L #3",
  ]
  var found = Map<Text, Text>()
  while found.size < count {
    name = "{firsts[rng.below(firsts.size)]} {lasts[rng.below(lasts.size)]}".trim()
    found[names.key(name)] = name
  }

  found.values()
}

type ChildCount = Int where 1 <= it <= 20

test "a child is found by their full name and as they're shown, and is never shown as a group" (
  seed: u32,
  count: ChildCount,
) {
  var rng = random.new(seed)
  drawn = confusing_names(edit rng, count + 2)
  lines = drawn[..2].map(name => "group {name}:") + drawn[2..].map(name => "applicant {name}:")
  roster = school_file.parse("names: short\n{lines.join("\n")}")
  for at, shown in roster.for_display().applicants {
    expect roster.applicants_named(shown.name) == [at]
    expect roster.applicants_named(roster.applicants[at].name) == [at]
    expect roster.applicants_named(short_names.shorten(roster.applicants[at].name)).size > 0
    expect not roster.groups.any(group => names.key(group) == names.key(shown.name))
  }
}

test "short names change neither the draw nor anything that happens in the run" (seed: u32) {
  var rng = random.new(seed)
  Roster { title, applicants, clubs, groups, lottery: drawn, .. } = samples.busy_roster(seed)
  full_names = confusing_names(edit rng, applicants.size)
  roster = Roster {
    title,
    applicants: List.filled_by(full_names.size, at => {
      Applicant { ..applicants[at], name: full_names[at] }
    }),
    clubs,
    groups,
    lottery: drawn.map(earlier => lottery.draw(earlier.seed, full_names)),
    wants_short_names: true,
  }

  as_written = School {
    title,
    applicants: roster.applicants,
    clubs,
    groups,
    lottery: roster.lottery,
  }

  shown = roster.for_display()
  expect shown.lottery == roster.lottery and matching.run(shown) == matching.run(as_written)
}
