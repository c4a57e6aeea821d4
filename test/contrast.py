#!/usr/bin/env python3
"""In a contrast theme, each line can be seen, and looks like its own entry in the legend or key."""
import collections
import itertools
import json
import math

from browser import ANN, Browser, Screen

TIMELINE_END = 480


def luminance(color):
    linear = [part / 3294 if part < 11 else ((part / 255 + 0.055) / 1.055) ** 2.4 for part in color]
    return 0.2126 * linear[0] + 0.7152 * linear[1] + 0.0722 * linear[2]


def contrast(one, other):
    darker, lighter = sorted([luminance(one), luminance(other)])
    return (lighter + 0.05) / (darker + 0.05)


class Picture:
    """The window's pixels, once it has been scrolled to an element."""

    def __init__(self, tab, selector):
        tab.run(f"document.querySelector({json.dumps(selector)}).scrollIntoView({{block: 'center'}})")
        self.tab, self.rows = tab, tab.pixels()

    def box(self, selector):
        found = f"document.querySelector({json.dumps(selector)})"
        return self.tab.run(f"{found}.getBoundingClientRect().toJSON()")

    def colors(self, left, right, box):
        """For each color between left and right, how many of the box's rows have it."""
        return collections.Counter(
            color
            for row in self.rows[math.ceil(box["top"]) : math.floor(box["bottom"])]
            for color in {tuple(row[4 * x : 4 * x + 3]) for x in range(int(left), math.ceil(right))}
        )

    def line(self, what, x, box):
        """The color of an upright line at x, which has to stand out for much of the box's height."""
        beside = range(int(max(box["left"], x - 30)), int(min(box["right"], x + 30)), 3)
        ground = sum((self.colors(at, at + 1, box) for at in beside), collections.Counter())
        ground = ground.most_common(1)[0][0]
        for color, count in self.colors(x - 1, x + 1, box).most_common():
            if contrast(color, ground) >= 4.5 and count >= 0.35 * box["height"]:
                return color
        raise AssertionError(f"{what} can't be seen on {ground}")

    def line_at_tick(self, selector, tick):
        box = self.box(selector)
        x = box["left"] + box["width"] * tick / TIMELINE_END
        return self.line(f"the line at tick {tick} of {selector}", x, box)

    def entry(self, selector):
        box = self.box(selector)
        return self.line(f"the sample in {selector}", box["left"] + 1.5, box)


def expect_to_match(drawn, entries):
    for (name, color), (other, entry) in itertools.product(drawn.items(), entries.items()):
        distance = math.dist(color, entry)
        is_right = distance < 10 if name == other else distance > 80
        assert is_right, f"{name} is drawn as {color}, and the entry for {other} is {entry}"


def read_key(tab):
    picture = Picture(tab, ".key")
    return {kind: picture.entry(f".key .{kind}") for kind in ("mark", "meeting", "friend")}


def read_lines(tab, selector, ticks):
    picture = Picture(tab, selector)
    return {kind: picture.line_at_tick(selector, tick) for kind, tick in ticks.items()}


for scheme in ("dark", "light"):
    with Browser() as browser:
        tab = browser.open(ANN)
        tab.set_screen(Screen(1280, 800, has_touch=False))
        tab.set_contrast_theme(scheme)
        tab.press("Start driving")
        tab.wait_for_fog()
        tab.mark(250)
        read_lines(tab, ".track", {"mark": 250})

        tab.press("Lock it in")
        tab.press("Skip the wait")
        tab.expect_text(".points", "38 points")
        tab.expect_text(".race", "Ann got 84. Ann leads by 46.")
        alder_street = {"mark": 250, "meeting": 290, "friend": 300}
        read_lines(tab, ".track", alder_street)

        for light in range(1, 7):
            tab.press("Drive on")
            tab.play_light(220)
        tab.press("Head home")
        expect_to_match(read_lines(tab, "td svg", alder_street), read_key(tab))
