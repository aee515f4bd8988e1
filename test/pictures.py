#!/usr/bin/env python3
"""Plays the built program's SVG files, and compares what they show with a textbook run."""
import re
import sys

sys.dont_write_bytecode = True  # The helpers are in the project's own folder.
import textbook
from player import Film
from program import published, spots
from textbook import Club, School

INSTANT = 1e-7
HELD, REFUSED, BUMPED = BADGES = "#held-badge", "#refused-badge", "#bumped-badge"


def nth(number):
    suffix = "th" if 11 <= number % 100 <= 13 else {1: "st", 2: "nd", 3: "rd"}.get(number % 10, "th")
    return f"{number}{suffix}"


def counted(count, one, many):
    return f"{count:,} {one if count == 1 else many}"


def series(names):
    return " and ".join(filter(None, [", ".join(names[:-1]), *names[-1:]])) or "nobody"


def check_rounds(film, rounds):
    times = film.round_times()
    assert list(times) == [number for number, each in enumerate(rounds) if each.tries]
    for number, (_, end) in times.items():
        assert film.benches(end) == rounds[number].benches, number
    assert list(film.benches(1).items()) == list(rounds[-1].benches.items())


def check_frame(film, title, rounds):
    last = len(rounds) - 1
    assert film.root.find("title").text == title and film.header(0) == [title]
    for number, (start, _) in film.round_times().items():
        assert film.header(start) == [title, f"Round {number} of {last}"]
    ending = f"Settled after {counted(last, 'round', 'rounds')}"
    assert film.header(1) == [title, ending if last else "Nobody asked for a club"]
    legend = [each.get("href") or each.text for each in film.legend[1:7]]
    assert legend == [HELD, "held for now", REFUSED, "refused", BUMPED, "bumped"]


def check_playback(film):
    """Everything keeps the same time, and a viewer that can't animate shows the last frame."""
    assert len({(each.get("dur"), each.get("repeatCount")) for each in film.keys}) == 1
    for group in film.root.iterfind(".//*[@keyTimes]/.."):
        animation, last = group[0], film.value(group[0], 1)
        if animation.tag == "animate":
            assert group.get("display") == last and animation.get("calcMode") == "discrete"
        else:
            assert group.get("transform") == f"translate({last})"


def rank_name(school, club, rank):
    entry = school.clubs[club].listed[rank - 1]
    return f"{nth(rank)} ({entry})" if entry in school.groups else nth(rank)


def check_brief(shown, whole):
    is_cut = shown.endswith(" …") and whole.startswith(shown[:-1]) and len(shown) > 30
    assert shown == whole or is_cut, shown


def check_signs(film, school, outcome, hero=None):
    for plot, club in zip(film.clubs, outcome):
        seats, listed = school.clubs[club]
        name, note, detail, *limit = film.texts(plot, 0)
        assert (name, note) == (club, counted(seats, "seat", "seats"))
        assert len(plot.findall("use")) == min(seats, len(outcome[club]) + 24)
        assert len(limit) == (club in school.limits)
        if limit:
            check_brief(limit[0], f"Only for {series(school.limits[club])}")
        if hero:
            choice = nth(school.rankings[hero].index(club) + 1)
            rank = textbook.ranks(school, club).get(hero)
            if textbook.is_closed(school, club, hero):
                assert detail == f"{choice} choice, which is closed to {hero}"
            elif rank:
                assert detail == f"{choice} choice, which ranks {hero} {rank_name(school, club, rank)}"
            else:
                assert detail == f"{choice} choice, which doesn't list {hero}"
        else:
            tie_break = "lottery" if school.seed else "sign-up order"
            check_brief(detail, f"Priority: {', '.join(listed) or tie_break}")


def check_figures(film, school, rounds, hero=None):
    """As each round ends, everyone has their name, their latest choice and this round's answer."""
    cast = {hero} if hero else set(school.rankings)
    assert set(film.figures) == cast | {each.name for tries, _ in rounds for each in tries}
    shirts = {}
    moments = [(0, [])]
    moments += [(end - INSTANT, rounds[at].tries) for at, (_, end) in film.round_times().items()]
    for time, tries in moments + [(1, [])]:
        badges = {}
        for name, club, answer, other in tries:
            shirts[name] = [str(school.rankings[name].index(club) + 1)]
            badges[name] = [REFUSED if answer == "refused" else HELD]
            if answer == "bumps":
                badges[other] = [BUMPED]
        for name, figure in film.figures.items():
            words = " ".join(film.texts(figure, time))
            assert words == " ".join(shirts.get(name, []) + [name]), (words, time)
            parts = film.parts(figure, time)
            assert [part for part in parts if part in BADGES] == badges.get(name, []), name
            assert parts.count("#eyes") == 1
            assert ("#spotlight" in parts) == (name == hero)


def check_layout(film, notes):
    """No note is on top of another, or runs off the panel."""
    edges = [0] + [y for note in notes for y in (note.top - 14, note.bottom)] + [film.panel_height]
    assert edges == sorted(edges)


def check_page(film, time, heading, expected):
    """The page has the expected badges and texts. It only counts those that can't fit."""
    assert film.headings(time) == [heading]
    notes = film.notes(time)
    check_layout(film, notes)
    shown = [(note.badge, note.text) for note in notes]
    if shown == expected:
        return
    kept = len(shown) - 1
    assert shown == expected[:kept] + [(None, f"… and {len(expected) - kept:,} more.")], shown
    most_lines = len(expected[kept][1]) // 40 + 1
    assert notes[-1].top + 19 * most_lines + 23 > film.panel_height, shown


def refusal(school, club, name):
    """Why a refusal names nobody."""
    is_closed = textbook.is_closed(school, club, name)
    return f"it's only for {series(school.limits[club])}" if is_closed else "it has no seats"


def caption(school, name, club, answer, other):
    if answer == "held":
        return HELD, f"{club} holds a free seat for {name}."
    if answer == "bumps":
        return BUMPED, f"{name} bumps {other} from {club}."
    why = f"{other} has the last seat" if other else refusal(school, club, name)
    return REFUSED, f"{club} refuses {name}: {why}."


def check_commentary(film, school, rounds):
    assert film.headings(0) == ["How it works"] and len(film.notes(0)) == 3
    for number, (start, end) in film.round_times().items():
        tries = rounds[number].tries
        who = counted(len(tries), "applicant tries", "applicants try")
        heading = f"{who} their {'first' if number == 1 else 'next'} choice"
        captions = [caption(school, *each) for each in tries]
        captions.sort(key=lambda note: [BUMPED, REFUSED, HELD].index(note[0]))
        check_page(film, start, heading, [])
        check_page(film, end - INSTANT, heading, captions)
    outcome = rounds[-1].benches
    lines = [
        f"{club} ({len(bench):,} of {counted(school.clubs[club].seats, 'seat', 'seats')}): "
        + series(bench)
        for club, bench in outcome.items()
    ]
    placed = set().union(*outcome.values())
    unplaced = [name for name in school.rankings if name not in placed]
    lines.append(f"Without a place: {series(unplaced)}")
    check_page(film, 1, "Who gets which spot", [(None, line) for line in lines])
    assert [note.text for note in film.notes(1)] == lines  # This page may never count them.


def reason(school, club, winner, loser):
    high, low = map(textbook.ranks(school, club).get, (winner, loser))
    if high != low:
        start = f"{club} ranks {winner} {rank_name(school, club, high)}"
        if not low:
            return f"{start}, and doesn't list {loser}"
        return f"{start} and {loser} {rank_name(school, club, low)}"
    tie = f"ranks both {rank_name(school, club, high)}" if high else "lists neither of them"
    if not school.seed:
        return f"{club} {tie}, and {winner} signed up first"
    early, late = (nth(textbook.tie_order(school).index(name) + 1) for name in (winner, loser))
    return f"{club} {tie}, and the lottery drew {winner} {early} and {loser} {late}"


def check_reason(chapter, school, name, club, answer, other):
    if answer == "bumps":
        assert chapter.endswith(f". {reason(school, club, name, other)}."), chapter
    elif answer == "refused" and other:
        assert chapter.endswith(f". {reason(school, club, other, name)}."), chapter
    elif answer == "refused":
        assert chapter.endswith(f"is refused, since {refusal(school, club, name)}."), chapter


def check_narration(film, school, story, rounds, hero):
    """The replay has the printed story, and each part appears during the round that it tells of."""
    notes = film.root.findall(".//g[@class='note']")
    assert [" ".join(note.itertext()) for note in notes] == story.splitlines()
    for shown in film.root.iterfind(".//g[@display]/g[@class='note']/.."):
        appears = film.keys[shown[0]][1][0]
        part = "".join(shown.itertext()).split(":")[0]
        if part.startswith("Round"):
            start, end = film.round_times()[int(part.split()[1])]
            assert start < appears < end
    opening, *rest = story.splitlines()
    told = [(None, opening)]
    for number, (_, end) in film.round_times().items():
        for name, club, answer, other in rounds[number].tries:
            if name == hero:
                told.append((REFUSED if answer == "refused" else HELD, rest.pop(0)))
            elif other == hero:
                told.append((BUMPED, rest.pop(0)))
            else:
                continue
            assert told[-1][1].startswith(f"Round {number}: ")
            check_reason(told[-1][1], school, name, club, answer, other)
        assert [(note.badge, note.text) for note in film.notes(end - INSTANT)] == told, number
        assert film.highlighted(end - INSTANT) == [told[-1][1]]
    told += [(None, line) for line in rest]
    assert [(note.badge, note.text) for note in film.notes(1)] == told
    assert film.highlighted(1) == rest
    check_layout(film, film.notes(1))


def play(*arguments):
    """Draws the picture twice, since the same file has to give the same run every time."""
    source = spots(*arguments)
    assert spots(*arguments) == source
    film = Film(source)
    check_playback(film)
    return film


def check_draw(school):
    drawn = [f"{nth(at)}: {name}" for at, name in enumerate(textbook.tie_order(school), 1)]
    assert spots("lottery", "school").splitlines() == [f"Lottery: {school.seed}", *drawn]
    return drawn


def check_school(school):
    textbook.save(school, "school")
    if school.seed:
        check_draw(school)
    rounds = textbook.rounds_of(school)
    overview = play("animate", "school")
    check_frame(overview, school.title, rounds)
    lawn = "Everyone starts on the lawn, and comes back if they run out of choices."
    assert lawn in overview.texts(overview.root, 0)
    check_rounds(overview, rounds)
    check_signs(overview, school, rounds[-1].benches)
    check_figures(overview, school, rounds)
    check_commentary(overview, school, rounds)
    for hero, ranking in list(school.rankings.items())[:10]:
        replay = play("replay", "school", hero)
        check_frame(replay, f"{hero}'s story · {school.title}", rounds)
        lawn = f"This shows the clubs that {hero} tried, and everyone who sat there."
        assert lawn in replay.texts(replay.root, 0)
        replayed = textbook.as_replayed(rounds, hero)
        check_rounds(replay, replayed)
        check_signs(replay, school, replayed[-1].benches, hero)
        check_figures(replay, school, replayed, hero)
        won = [at for at, club in enumerate(ranking) if hero in rounds[-1].benches[club]]
        assert list(replay.benches(1)) == ranking[: won[0] + 1 if won else None]
        check_narration(replay, school, spots("story", "school", hero), replayed, hero)


check_school(textbook.random_school(0, 0, 0, 0, 0))
for seed in range(20):
    check_school(textbook.random_school(seed, 3 + seed, 5, 4, 5))
check_school(textbook.random_school(0, 1000, 30, 50, 8))
for seed in range(30):
    check_school(textbook.with_rules(seed, textbook.random_school(seed, 3 + seed, 5, 4, 5)))
check_school(textbook.with_rules(1, textbook.random_school(1, 1000, 30, 50, 8)))

spring = School(
    {"Robotics": Club(2, ["Returning", "Year 6"]), "Art": Club(2, []), "Football": Club(3, [])},
    {
        "Femi": ["Robotics", "Art"],
        "Elena": ["Art", "Football"],
        "Ben": ["Robotics", "Art", "Football"],
        "Chloe": ["Robotics", "Football", "Art"],
        "Dev": ["Robotics", "Art"],
        "Ada": ["Football", "Robotics", "Art"],
    },
    {
        "Returning": ["Femi", "Ada"],
        "Year 6": ["Ben", "Dev"],
        "Year 5": ["Femi", "Chloe"],
        "Year 4": ["Ada", "Elena"],
    },
    {"Football": ["Year 6"], "Robotics": ["Year 5", "Year 6"]},
    "spring 2027",
)
check_school(spring)
site = published("school")
assert not any(re.search("sign-up|signed up", text) for text in site.values())
assert ">Only for Year 5 and Year 6<" in site["matching.svg"]
assert ">2nd choice, which is closed to Ada<" in site["replay-6-ada.svg"]
_, draw = site["index.html"].split("<h2>Lottery: spring 2027</h2>")
assert re.findall("<li>(.*)</li>", draw) == check_draw(spring)

# Ada needs a shirt with three digits, and ends up at a club that's too large to draw in full.
closed = {f"C{number}": Club(0, []) for number in range(101)}
check_school(School({**closed, "Choir": Club(1200, [])}, {"Ada": [*closed, "Choir"]}))
