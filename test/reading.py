"""Reads a finished SVG as a viewer would see it, knowing nothing of how it was laid out."""
import itertools
import math
import os
import re
import subprocess
import xml.etree.ElementTree as ElementTree

# How many numbers each path command takes.
ARGUMENT_COUNTS = {"M": 2, "L": 2, "H": 1, "V": 1, "Q": 4, "T": 2, "A": 7, "Z": 0}


def run(*arguments, text=""):
    command = [os.environ["PROGRAM"], *arguments]
    return subprocess.run(command, input=text.encode(), stdout=subprocess.PIPE, check=True).stdout


def kind(element):
    return element.tag.split("}")[1]


def numbers(text):
    return [float(number) for number in re.findall(r"-?[\d.]+", text)]


def path_points(path):
    """The ends of a path's pieces, and the control points that its curves stay between."""
    points, here, start = [], (0, 0), (0, 0)
    for command, text in re.findall(r"([A-Za-z])([^A-Za-z]*)", path):
        name, values = command.upper(), numbers(text)
        assert len(values) == ARGUMENT_COUNTS[name], command + text
        x, y = here if command.islower() else (0, 0)
        if name == "Q":
            points.append((x + values[0], y + values[1]))
        if name == "T":
            points.append((2 * here[0] - points[-2][0], 2 * here[1] - points[-2][1]))
        if name == "H":
            here = (x + values[0], here[1])
        elif name == "V":
            here = (here[0], y + values[0])
        else:
            here = start if name == "Z" else (x + values[-2], y + values[-1])
        if name == "M":
            start = here
        points.append(here)
    return points


def transformed(points, transform):
    for name, text in reversed(re.findall(r"(\w+)\((.*?)\)", transform)):
        values = numbers(text)
        if name == "rotate":
            degrees, pivot_x, pivot_y = (values + [0, 0])[:3]
            cos, sin = math.cos(math.radians(degrees)), math.sin(math.radians(degrees))
            around = [(x - pivot_x, y - pivot_y) for x, y in points]
            points = [(pivot_x + x * cos - y * sin, pivot_y + x * sin + y * cos) for x, y in around]
        elif name == "scale":
            points = [(x * values[0], y * values[1]) for x, y in points]
        else:
            assert name == "translate", name
            points = [(x + values[0], y + values[1]) for x, y in points]
    return points


def outline(shape):
    """Points whose box holds the shape, apart from the width of its pen."""
    size = lambda name: float(shape.get(name))
    if kind(shape) == "path":
        return path_points(shape.get("d"))
    if kind(shape) == "rect":
        return [(size("x") + across, size("y") + down) for across in (0, size("width")) for down in (0, size("height"))]
    if kind(shape) == "text":
        return [(size("x"), size("y") - size("font-size")), (size("x") + size("textLength"), size("y") + size("font-size") / 3)]
    radii = (size("r"), size("r")) if kind(shape) == "circle" else (size("rx"), size("ry"))
    return [(size("cx") + across * radii[0], size("cy") + down * radii[1]) for across in (-1, 1) for down in (-1, 1)]


def ink(element, pen=0.0):
    """Points whose box holds all that the element draws."""
    pen = float(element.get("stroke-width", pen))
    if kind(element) == "g":
        points = [point for child in element for point in ink(child, pen)]
    else:
        points = outline(element)
        points = corners(box_around(points, pen / 2)) if points else []
    return transformed(points, element.get("transform", ""))


def box_around(points, margin=0):
    """A box is its range across, and its range down."""
    return [(min(axis) - margin, max(axis) + margin) for axis in zip(*points)]


def corners(box):
    return [(x, y) for x in box[0] for y in box[1]]


def distance_to(box, point):
    return math.hypot(*(max(low - at, 0, at - high) for at, (low, high) in zip(point, box)))


def holds(box, points):
    return all(distance_to(box, point) == 0 for point in points)


def overlap(box, other):
    return all(a[0] <= b[1] and b[0] <= a[1] for a, b in zip(box, other))


def touches(a, b, box):
    """Clips the line from a to b to the box, and says whether any is left."""
    enter, leave = 0, 1
    for start, end, (low, high) in zip(a, b, box):
        if start == end:
            if not low <= start <= high:
                return False
        else:
            near, far = sorted([(low - start) / (end - start), (high - start) / (end - start)])
            enter, leave = max(enter, near), min(leave, far)
    return enter <= leave


def center(circle):
    return (float(circle.get("cx")), float(circle.get("cy")))


def halfway(a, b):
    return ((a[0] + b[0]) / 2, (a[1] + b[1]) / 2)


def heading_to(start, end):
    """How far round the turn it is, clockwise from straight up."""
    return math.atan2(end[0] - start[0], start[1] - end[1]) / math.tau


def words_in(element):
    return [each.get("aria-label") for each in element.iter() if each.get("aria-label")]


class Slate:
    """The floor, or one of the margin's sketches, and what's drawn on it."""

    def __init__(self, page, trail):
        assert not any(each.get("transform") for each in trail.iter()), "the chalk isn't where its points say"
        strokes = [path_points(path.get("d")) for path in trail]
        assert all(a[-1] == b[0] for a, b in zip(strokes, strokes[1:])), "the chalk is broken"
        self.points = [point for point, _repeats in itertools.groupby(itertools.chain(*strokes))]
        self.chalk_width = float(trail.get("stroke-width"))

        # It's the last slab that's drawn under the trail's start, leaving aside the floor's tiles.
        slabs = [box_around(outline(each)) for each in page if kind(each) == "rect" and int(each.get("width")) > 2000]
        self.box = [slab for slab in slabs if holds(slab, self.points[:1])][-1]

        # Its cycle is named before it's drawn, and its bar and the bar's amount come after.
        before, after = page[: list(page).index(trail)], page[list(page).index(trail) :]
        self.trail, self.painted_over = trail, after[1:]
        names = [re.search(r"(?:By the|beater is a) (\w+)", word) for each in before for word in words_in(each)]
        self.cycle = [name for name in names if name][-1].group(1)
        bar = next(i for i, each in enumerate(after) if each.get("class") == "ruler")
        left, right = path_points(after[bar].get("d"))[:2]
        self.bar_length = math.dist(left, right)
        (self.bar_amount,) = numbers(after[bar + 1].get("aria-label").replace(",", ""))

        # A cross is a ring, which is drawn in two halves, and then two strokes.
        gaps = [path_points(each.get("d")) for each in after[:bar] if each.get("class") == "gaps"]
        self.crosses = [halfway(*points[i : i + 2]) for points in gaps for i in range(0, len(points), 7)]
        strokes = [halfway(*points[i : i + 2]) for first in (3, 5) for points in gaps for i in range(first, len(points), 7)]
        assert strokes == 2 * self.crosses, "a cross is off its ring"
        self.cross_radii = {math.dist(*points[i : i + 2]) / 2 for points in gaps for i in range(0, len(points), 7)}
        self.start = next(center(each) for each in after if each.get("class") == "start")

    def is_under(self, box, margin):
        """Whether the box comes within the margin of the chalk's edge."""
        grown = box_around(corners(box), self.chalk_width / 2 + margin)
        return overlap(grown, self.box) and any(touches(a, b, grown) for a, b in zip(self.points, self.points[1:]))


class Label:
    """`words` has its lines, with its flags read from left to right as one. It's tied to the trail at `anchors`."""

    def __init__(self, group, leaders):
        words = words_in(group)
        self.is_bunting = len(words[0]) == 1
        flags = sorted((each for each in group if kind(each) == "g"), key=lambda flag: min(ink(flag)))
        date = "".join(letter for flag in flags for letter in words_in(flag))
        self.words = [date, words[-1]] if self.is_bunting else words
        box = box_around(ink(group))
        self.anchors = [anchor for anchor, end in leaders if distance_to(box, end) < 100]


class Picture:
    def __init__(self, svg):
        self.page = ElementTree.fromstring(svg)
        self.slates = [Slate(self.page, trail) for trail in self.of_class("trail")]
        self.floor = self.slates[0]
        self.leaders = [path_points(each.get("d")) for each in self.page if each.get("stroke-dasharray") == "1 42"]
        self.labels = [Label(group, self.leaders) for group in self.of_class("label")]
        self.pins = [center(each) for each in self.page if kind(each) == "circle" and not each.get("class")]

    def of_class(self, name):
        return [element for element in self.page if element.get("class") == name]


def bunting(picture):
    """The date and the caption of each string of flags, which is tied to a pin of its own."""
    strings = [label for label in picture.labels if label.is_bunting]
    assert all(pin in string.anchors for pin, string in zip(picture.pins, strings, strict=True))
    return [string.words for string in strings]


def records(picture):
    """The words of each record's label, of which there's one for each burst of flour."""
    found = [label.words for label in picture.labels if label.words[0].startswith("record")]
    assert len(found) == len(picture.of_class("flour"))
    return found


def crosses(picture):
    """The dates beside the crosses, in a picture with so few that each has a label."""
    found = [label.words[1] for label in picture.labels if label.words[0] == "missing"]
    assert len(found) == len(picture.floor.crosses)
    return found


def signs_on(picture):
    """The signs on the walls. Each is a plaque, its words and an arrow."""
    return [each for each in picture.page if kind(each) == "g" and [kind(part) for part in each] == ["rect", "path", "path"]]


def signs_in(picture):
    """Each sign's words, and the heading of its arrow."""
    arrows = {
        words_in(sign)[0]: transformed(outline(sign[-1])[:2], sign.get("transform") + sign[-1].get("transform"))
        for sign in signs_on(picture)
    }
    return {name: heading_to(*arrow) for name, arrow in arrows.items()}
