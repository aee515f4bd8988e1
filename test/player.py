"""Reads one of the program's SVG files as a viewer would see it at a given time, from 0 to 1."""
import xml.etree.ElementTree as xml
from collections import namedtuple

# A paragraph in the panel. `top` and `bottom` are the baselines of its first and last lines.
Note = namedtuple("Note", "badge text top bottom")


class Film:
    def __init__(self, source):
        self.root = xml.fromstring(source)
        for element in self.root.iter():
            element.tag = element.tag.removeprefix("{http://www.w3.org/2000/svg}")
        self.keys = {each: keys(each) for each in self.root.iterfind(".//*[@keyTimes]")}
        self.panel = self.root.find("g/g/rect[@width='380']/..")
        self.panel_height = int(self.panel[0].get("height"))
        self.legend = self.root[-1]
        self.defs = {f"#{part.get('id')}": part for part in self.root.find("defs")}
        self.clubs = self.root.findall(".//g[@class='club']")
        self.figures = {
            mover.find("g/title").text: mover
            for mover in self.root.iterfind(".//g[@class='figure']/..")
        }
        assert len(self.figures) == len(self.root.findall(".//g[@class='figure']"))

    def value(self, animation, time):
        return [value for at, value in self.keys[animation] if at <= time][-1]

    def shown(self, parent, time):
        """Yields the elements below the parent that aren't hidden."""
        for child in parent:
            switch = child.find("animate[@attributeName='display']")
            display = child.get("display") if switch is None else self.value(switch, time)
            if child.tag != "defs" and display != "none":
                yield child
                yield from self.shown(child, time)

    def texts(self, parent, time):
        return [each.text for each in self.shown(parent, time) if each.tag == "text"]

    def header(self, time):
        labels = self.root.findall("text") + self.root.findall("g/animate/../text")
        return [each.text for each in self.shown(self.root, time) if each in labels]

    def parts(self, parent, time):
        """Returns the shapes that are used below the parent, and those that they use in turn."""
        used = [each.get("href") for each in self.shown(parent, time) if each.tag == "use"]
        return used + [inner for part in used for inner in self.parts(self.defs[part], time)]

    def notes(self, time):
        notes = []
        for note in self.shown(self.panel, time):
            if note.get("class") == "note":
                badge = next((use.get("href") for use in note.iter("use")), None)
                lines = note.findall("text")
                text = " ".join(line.text for line in lines)
                notes.append(Note(badge, text, int(lines[0].get("y")), int(lines[-1].get("y"))))
        return notes

    def headings(self, time):
        shown = self.shown(self.panel, time)
        return [each.text for each in shown if each.get("font-size") == "18"]

    def highlighted(self, time):
        """Returns the text of each note that has a highlight behind it."""
        marks = [each for each in self.shown(self.panel, time) if each.get("rx")]
        spans = [(int(mark.get("y")), int(mark.get("height"))) for mark in marks]
        return [
            note.text
            for note in self.notes(time)
            if any(top < note.top and note.bottom < top + height for top, height in spans)
        ]

    def round_times(self):
        """Returns when each round that the header announces starts and ends."""
        times = {}
        for label in self.root.iterfind("g/animate/.."):
            words = label.find("text").text.split()
            if words[0] == "Round":
                _, (start, _), (end, _) = self.keys[label[0]]
                assert int(words[1]) not in times
                times[int(words[1])] = (start, end)
        return times

    def benches(self, time):
        """Returns the names of the figures on each club's seats, in the order of the seats."""
        spots = {}
        for name, mover in self.figures.items():
            spots.setdefault(self.value(mover[0], time), []).append(name)
        return {
            club.find("text").text: [
                name
                for seat in club.iter("use")
                for name in spots.get(f"{seat.get('x')},{seat.get('y')}", [])
            ]
            for club in self.clubs
        }


def keys(animation):
    times = [float(time) for time in animation.get("keyTimes").split(";")]
    values = animation.get("values").split(";")
    assert len(times) == len(values) and times == sorted(times) and times[0] == 0 and times[-1] <= 1
    return list(zip(times, values))
