#!/usr/bin/env python3
"""Plays the built program's SVG files, and compares who sits where with a textbook run."""
import os
import random
import subprocess
import xml.etree.ElementTree as xml

SVG = "{http://www.w3.org/2000/svg}"


def make_school(seed, applicant_count, club_count, most_seats, most_choices):
    """Writes the file `school`, and returns its clubs and rankings."""
    draw = random.Random(seed)
    names = [f"P{number} <&'\"é>" for number in range(applicant_count)]
    clubs = {
        f"C{number}": (draw.randint(0, most_seats), draw.sample(names, draw.randint(0, len(names))))
        for number in range(club_count)
    }
    rankings = {name: draw.sample(list(clubs), draw.randint(0, most_choices)) for name in names}
    with open("school", "w", encoding="utf-8") as file:
        for club, (seats, listed) in clubs.items():
            print(f"club {club}, {seats} seats: {', '.join(listed)}", file=file)
        for name, ranking in rankings.items():
            print(f"applicant {name}: {', '.join(ranking)}", file=file)
    return clubs, rankings


def textbook_rounds(clubs, rankings):
    """Returns each club's holders after each round, starting from round 0."""
    left = {name: list(ranking) for name, ranking in rankings.items()}
    order = {
        club: {name: at for at, name in enumerate(dict.fromkeys(listed + list(rankings)))}
        for club, (_, listed) in clubs.items()
    }
    rounds = [{club: set() for club in clubs}]
    while True:
        held = set().union(*rounds[-1].values())
        trying = [name for name in rankings if name not in held and left[name]]
        if not trying:
            return rounds
        pools = {club: set(holders) for club, holders in rounds[-1].items()}
        for name in trying:
            pools[left[name].pop(0)].add(name)
        rounds.append(
            {club: set(sorted(pools[club], key=order[club].get)[: clubs[club][0]]) for club in clubs}
        )


def keys(animation):
    times = [float(time) for time in animation.get("keyTimes").split(";")]
    values = animation.get("values").split(";")
    assert len(times) == len(values) and times == sorted(times) and times[0] == 0 and times[-1] <= 1
    return list(zip(times, values))


def benches_at(picture, time):
    """Returns the names of the figures on each club's seats."""
    seats, benches = {}, {}
    for club in picture.iterfind(f".//{SVG}g[@class='club']"):
        name = club.find(f"{SVG}text").text
        benches[name] = set()
        seats.update({f"{seat.get('x')},{seat.get('y')}": name for seat in club.iter(f"{SVG}use")})
    for mover in picture.iterfind(f".//{SVG}g[@class='figure']/.."):
        spot = [value for at, value in keys(mover[0]) if at <= time][-1]
        if spot in seats:  # Popping it leaves no seat for a second figure.
            benches[seats.pop(spot)].add(mover.find(f".//{SVG}title").text)
    return benches


def header_labels(picture):
    return picture.iterfind(f"{SVG}g/{SVG}animate/..")


def check(picture, rounds):
    """Returns the rounds that the header announces."""
    for animation in picture.iterfind(".//*[@keyTimes]"):
        keys(animation)
    shown = []
    for label in header_labels(picture):
        words = label.find(f"{SVG}text").text.split()
        if words[0] == "Round":
            shown.append(int(words[1]))
            for club, holders in benches_at(picture, keys(label[0])[-1][0]).items():
                assert holders == rounds[shown[-1]][club], (club, words)
    for club, holders in benches_at(picture, 1).items():
        assert holders == rounds[-1][club], club
    return shown


def check_narration(replay, story):
    """The replay has the printed story, and each part appears during the round that it tells of."""
    notes = replay.findall(f".//{SVG}g[@class='note']")
    assert [" ".join(note.itertext()) for note in notes] == story.splitlines()
    labels = {label[1].text.split(" of ")[0]: keys(label[0]) for label in header_labels(replay)}
    for shown in replay.iterfind(f".//{SVG}g[@display]/{SVG}g[@class='note']/.."):
        appears = keys(shown[0])[1][0]
        part = "".join(shown.itertext()).split(":")[0]
        if part.startswith("Round"):
            assert labels[part][1][0] < appears < labels[part][2][0]


def spots(*arguments):
    return subprocess.check_output([os.environ["PROGRAM"], *arguments])


def check_school(*shape):
    clubs, rankings = make_school(*shape)
    rounds = textbook_rounds(clubs, rankings)
    overview = xml.fromstring(spots("animate", "school"))
    assert check(overview, rounds) == list(range(1, len(rounds)))
    assert list(benches_at(overview, 1)) == list(clubs)
    for name in list(rankings)[:10]:
        replay = xml.fromstring(spots("replay", "school", name))
        check(replay, rounds)
        won = [at for at, club in enumerate(rankings[name]) if name in rounds[-1][club]]
        assert list(benches_at(replay, 1)) == rankings[name][: won[0] + 1 if won else None]
        check_narration(replay, spots("story", "school", name).decode())


check_school(0, 0, 0, 0, 0)
for seed in range(20):
    check_school(seed, 3 + seed, 5, 4, 5)
check_school(0, 1000, 30, 50, 8)
