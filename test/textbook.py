"""Schools for pictures.py, and what happens in them by the rules of SPEC.md and NOTES.md."""
import random
from collections import namedtuple

Club = namedtuple("Club", "seats listed")
School = namedtuple("School", "clubs rankings")

# `answer` is "held", "bumps" or "refused". `other` is whoever was bumped, or has the last seat.
Try = namedtuple("Try", "name club answer other")

# `benches` has each club's holders at the end of the round, by seat.
Round = namedtuple("Round", "tries benches")


def random_school(seed, applicant_count, club_count, most_seats, most_choices):
    draw = random.Random(seed)
    names = [f"P{number} <&'\"é>" for number in range(applicant_count)]
    clubs = {
        f"C{number}": Club(
            draw.randint(0, most_seats), draw.sample(names, draw.randint(0, len(names)))
        )
        for number in range(club_count)
    }
    rankings = {name: draw.sample(list(clubs), draw.randint(0, most_choices)) for name in names}
    return School(clubs, rankings)


def save(school, path):
    with open(path, "w", encoding="utf-8") as file:
        print("title: Spring", file=file)
        for club, (seats, listed) in school.clubs.items():
            print(f"club {club}, {seats} seats: {', '.join(listed)}", file=file)
        for name, ranking in school.rankings.items():
            print(f"applicant {name}: {', '.join(ranking)}", file=file)


def decide(school, club, holders, newcomers):
    """The club pools its holders and newcomers, and keeps the best. Returns its answers and bench."""
    seats, listed = school.clubs[club]
    order = {name: at for at, name in enumerate(dict.fromkeys(listed + list(school.rankings)))}
    pool = sorted(holders + newcomers, key=order.get)
    kept = pool[:seats]
    released = [name for name in pool[seats:] if name in holders]
    tries, bench = [], list(holders)
    for name in sorted(newcomers, key=order.get):
        if name not in kept:
            tries.append(Try(name, club, "refused", kept[-1] if kept else None))
        elif len(bench) < seats:
            tries.append(Try(name, club, "held", None))
            bench.append(name)
        else:
            bumped = released.pop()
            tries.append(Try(name, club, "bumps", bumped))
            bench[bench.index(bumped)] = name
    assert set(bench) == set(kept)
    return tries, bench


def rounds_of(school):
    """Returns every round, starting from an empty round 0."""
    left = {name: list(ranking) for name, ranking in school.rankings.items()}
    rounds = [Round([], {club: [] for club in school.clubs})]
    while True:
        held = set().union(*rounds[-1].benches.values())
        wanted = {name: left[name].pop(0) for name in left if name not in held and left[name]}
        if not wanted:
            return rounds
        tries, benches = [], {}
        for club, holders in rounds[-1].benches.items():
            newcomers = [name for name in wanted if wanted[name] == club]
            answers, benches[club] = decide(school, club, holders, newcomers)
            tries += answers
        rounds.append(Round(tries, benches))


def as_replayed(rounds, hero):
    """Keeps the clubs that the hero tried, the hero's tries, and those that win a seat there."""
    clubs = [each.club for tries, _ in rounds for each in tries if each.name == hero]
    return [
        Round(
            [
                each
                for each in tries
                if each.name == hero or (each.club in clubs and each.answer != "refused")
            ],
            {club: benches[club] for club in clubs},
        )
        for tries, benches in rounds
    ]
