"""Schools for the scripts, and what happens in them by the rules of README.md and NOTES.md."""
import hashlib
import random
from collections import namedtuple

Club = namedtuple("Club", "seats listed")

# `groups` has each group's members, and `limits` has each limited club's groups.
School = namedtuple(
    "School",
    "clubs rankings groups limits seed title has_short_names",
    defaults=({}, {}, None, "Spring", False),
)

# `answer` is "held", "bumps" or "refused". `other` is whoever was bumped, or has the last seat, and
# is None if the club is closed or has no seats.
Try = namedtuple("Try", "name club answer other")

# `benches` has each club's holders at the end of the round, by seat.
Round = namedtuple("Round", "tries benches")


def random_school(seed, applicant_count, club_count, most_seats, most_choices):
    draw = random.Random(seed)
    names = [f"P{number} <&'\"é>" for number in range(applicant_count)]
    clubs = {
        f"C{number}": Club(
            draw.randint(0, most_seats), draw.sample(names, draw.randint(0, len(names)))
        )
        for number in range(club_count)
    }
    rankings = {name: draw.sample(list(clubs), draw.randint(0, most_choices)) for name in names}
    return School(clubs, rankings)


def with_rules(seed, school, group_names=("Year 5", "Year 6", "<&'\"é>")):
    """Adds groups, which most clubs list and some are limited to, and usually a lottery."""
    draw = random.Random(seed)
    names = list(school.rankings)
    groups = {group: draw.sample(names, draw.randint(0, len(names))) for group in group_names}
    clubs, limits = {}, {}
    for club, (seats, listed) in school.clubs.items():
        entries = listed[: draw.randint(0, 2)] + draw.sample(group_names, draw.randint(0, 2))
        clubs[club] = Club(seats, draw.sample(entries, len(entries)))
        if draw.random() < 0.4:
            limits[club] = draw.sample(group_names, draw.randint(1, 3))
    lottery_seed = f"<Dice>: {seed}" if seed % 3 else None
    return school._replace(clubs=clubs, groups=groups, limits=limits, seed=lottery_seed)


def renamed(school, new_names):
    """Renames each child, club or group that has a new name, wherever it appears."""

    def new(names):
        return [new_names.get(name, name) for name in names]

    def new_lists(lists):
        return dict(zip(new(lists), map(new, lists.values())))

    clubs = [Club(seats, new(listed)) for seats, listed in school.clubs.values()]
    return school._replace(
        clubs=dict(zip(new(school.clubs), clubs)),
        rankings=new_lists(school.rankings),
        groups=new_lists(school.groups),
        limits=new_lists(school.limits),
    )


def save(school, path):
    with open(path, "w", encoding="utf-8") as file:
        print(f"title: {school.title}", file=file)
        for club, (seats, listed) in school.clubs.items():
            print(f"club {club}, {seats} seats: {', '.join(listed)}", file=file)
        for name, ranking in school.rankings.items():
            print(f"applicant {name}: {', '.join(ranking)}", file=file)
        for group, members in school.groups.items():
            print(f"group {group}: {', '.join(members)}", file=file)
        for club, groups in school.limits.items():
            print(f"limit {club}: {', '.join(groups)}", file=file)
        if school.seed:
            print(f"lottery: {school.seed}", file=file)
        if school.has_short_names:
            print("names: short", file=file)


def tie_order(school):
    """Everyone, as the lottery draws them or else as they signed up."""

    def ticket(name):
        return hashlib.sha256(f"{school.seed}:{name.lower()}".encode()).hexdigest()

    return sorted(school.rankings, key=ticket) if school.seed else list(school.rankings)


def ranks(school, club):
    """The first entry that covers each child, counted from 1, for those whom the club lists."""
    found = {}
    for rank, entry in enumerate(school.clubs[club].listed, 1):
        for name in school.groups.get(entry, [entry]):
            found.setdefault(name, rank)
    return found


def is_closed(school, club, name):
    return club in school.limits and all(name not in school.groups[g] for g in school.limits[club])


def decide(school, club, holders, newcomers):
    """The club pools its holders and newcomers, and keeps the best. Returns its answers and bench."""
    seats, listed = school.clubs[club]
    rank = ranks(school, club)
    order = {name: (rank.get(name, len(listed) + 1), at) for at, name in enumerate(tie_order(school))}
    pool = sorted(holders + newcomers, key=order.get)
    kept = [name for name in pool if not is_closed(school, club, name)][:seats]
    released = [name for name in pool if name in holders and name not in kept]
    tries, bench = [], list(holders)
    for name in sorted(newcomers, key=order.get):
        if is_closed(school, club, name):
            tries.append(Try(name, club, "refused", None))
        elif name not in kept:
            tries.append(Try(name, club, "refused", kept[-1] if kept else None))
        elif len(bench) < seats:
            tries.append(Try(name, club, "held", None))
            bench.append(name)
        else:
            bumped = released.pop()
            tries.append(Try(name, club, "bumps", bumped))
            bench[bench.index(bumped)] = name
    assert set(bench) == set(kept)
    return tries, bench


def rounds_of(school):
    """Returns every round, starting from an empty round 0."""
    left = {name: list(ranking) for name, ranking in school.rankings.items()}
    rounds = [Round([], {club: [] for club in school.clubs})]
    while True:
        held = set().union(*rounds[-1].benches.values())
        wanted = {name: left[name].pop(0) for name in left if name not in held and left[name]}
        if not wanted:
            return rounds
        tries, benches = [], {}
        for club, holders in rounds[-1].benches.items():
            newcomers = [name for name in wanted if wanted[name] == club]
            answers, benches[club] = decide(school, club, holders, newcomers)
            tries += answers
        rounds.append(Round(tries, benches))


def as_replayed(rounds, hero):
    """Keeps the clubs that the hero tried, the hero's tries, and those that win a seat there."""
    clubs = [each.club for tries, _ in rounds for each in tries if each.name == hero]
    return [
        Round(
            [
                each
                for each in tries
                if each.name == hero or (each.club in clubs and each.answer != "refused")
            ],
            {club: benches[club] for club in clubs},
        )
        for tries, benches in rounds
    ]
