#!/usr/bin/env python3
"""In a contrast theme, each line can be seen, and looks like its own entry in the legend or key."""
import collections
import itertools
import json
import math

from browser import ANN, Browser, Screen

TIMELINE_END = 480
MEETINGS = [290, 417, 453, 453, 345, 397, 431]
ANNS_MARKS = [300, 400, 400, 400, 340, 400, 400]
MARK = 250


def luminance(color):
    linear = [part / 3294 if part < 11 else ((part / 255 + 0.055) / 1.055) ** 2.4 for part in color]
    return 0.2126 * linear[0] + 0.7152 * linear[1] + 0.0722 * linear[2]


def contrast(one, other):
    darker, lighter = sorted([luminance(one), luminance(other)])
    return (lighter + 0.05) / (darker + 0.05)


class Picture:
    """The window's pixels, once it has been scrolled to an element."""

    def __init__(self, tab, selector):
        tab.run(f"document.querySelector({json.dumps(selector)}).scrollIntoView({{block: 'center'}})")
        self.tab, self.rows = tab, tab.pixels()

    def box(self, selector):
        found = f"document.querySelector({json.dumps(selector)})"
        box = self.tab.run(f"{found}.getBoundingClientRect().toJSON()")
        return {side: length * self.tab.screen.pixel_ratio for side, length in box.items()}

    def colors(self, left, right, box):
        """For each color between left and right, how many of the box's rows have it."""
        return collections.Counter(
            color
            for row in self.rows[math.ceil(box["top"]) : math.floor(box["bottom"])]
            for color in {tuple(row[4 * x : 4 * x + 3]) for x in range(int(left), math.ceil(right))}
        )

    def line(self, what, x, box):
        """The color of an upright line at x, which has to stand out for much of the box's height."""
        across = range(math.ceil(box["left"]), int(box["right"]), 13)
        colors = sum((self.colors(at, at + 1, box) for at in across), collections.Counter())
        ground = colors.most_common(1)[0][0]
        for color, count in self.colors(x - 1, x + 1, box).most_common():
            if contrast(color, ground) >= 4.5 and count >= 0.35 * box["height"]:
                return color
        raise AssertionError(f"{what} can't be seen on {ground}")

    def line_at_tick(self, selector, tick):
        box = self.box(selector)
        x = box["left"] + box["width"] * tick / TIMELINE_END
        return self.line(f"the line at tick {tick} of {selector}", x, box)

    def entry(self, selector):
        box = self.box(selector)
        return self.line(f"the sample in {selector}", box["left"] + 1.5 * self.tab.screen.pixel_ratio, box)


def expect_to_match(drawn, entries):
    for (name, color), (other, entry) in itertools.product(drawn.items(), entries.items()):
        distance = math.dist(color, entry)
        is_right = distance < 10 if name == other else distance > 80
        assert is_right, f"{name} is drawn as {color}, and the entry for {other} is {entry}"


def read_entries(tab, selector, kinds):
    picture = Picture(tab, selector)
    return {kind: picture.entry(f"{selector} .{kind}") for kind in kinds}


def read_lines(tab, selector, ticks):
    picture = Picture(tab, selector)
    return {kind: picture.line_at_tick(selector, tick) for kind, tick in ticks.items()}


def read_strikes(tab, parts):
    picture = Picture(tab, ".track")
    track = picture.box(".track")
    colors = {}
    for part in parts:
        strike = picture.box(f".strikes.{part} line:nth-of-type(2)")
        box = {**strike, "left": track["left"], "right": track["right"]}
        colors[part] = picture.line(f"a strike of the {part}", strike["left"], box)
    return colors


def lines_at(light):
    """The ticks of a light's lines, but for two that share their pixels and so have both colors."""
    meeting, anns = MEETINGS[light], ANNS_MARKS[light]
    return {"mark": MARK} | ({"meeting": meeting, "friend": anns} if abs(anns - meeting) >= 10 else {})


def play_and_read_poles(tab, light, parts):
    tab.wait_for_fog()
    tab.mark(MARK)
    read_lines(tab, ".track", {"mark": MARK})

    # Only a phone gives each rhythm a lane, where no strike is behind another.
    if tab.screen.has_touch:
        expect_to_match(read_strikes(tab, parts), read_entries(tab, ".legend", parts))

    tab.press("Lock it in")
    tab.press("Skip the wait")
    return read_lines(tab, ".track", lines_at(light))


def race_ann(tab):
    tab.press("Start driving")
    first_poles = play_and_read_poles(tab, 0, ["wipers", "signal"])
    tab.expect_text(".points", "38 points")
    tab.expect_text(".race", "Ann got 84. Ann leads by 46.")
    for _ in range(5):
        tab.press("Drive on")
        tab.play_light(MARK)
    tab.press("Drive on")
    last_poles = play_and_read_poles(tab, 6, ["wipers", "signal", "dog"])
    tab.press("Head home")

    key = read_entries(tab, ".key", ["mark", "meeting", "friend"])
    pictures = [read_lines(tab, f"[aria-rowindex='{i + 2}'] svg", lines_at(i)) for i in range(7)]
    for lines in [first_poles, last_poles, *pictures]:
        expect_to_match(lines, key)


for scheme in ("dark", "light"):
    for screen in (Screen(1000, 600, has_touch=False), Screen(390, 600, pixel_ratio=2)):
        print(f"{scheme}, {screen}", flush=True)
        with Browser() as browser:
            tab = browser.open(ANN)
            tab.set_screen(screen)
            tab.set_contrast_theme(scheme)
            race_ann(tab)
