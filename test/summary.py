#!/usr/bin/env python3
"""At every width, a race's summary shows its figures whole, beside pictures that can be read."""
from browser import ANN, Browser
from layout import LONGEST_NAME, Survey, screens

FIGURES = [
    "count('.scored, .theirs', 14)",
    "cutOff('.scored, .theirs, .street-name, .wait, .miss, th span')",
    "sidewaysScrolling()",
]
PICTURES = [
    "count('td svg', 7)",
    "all('td svg').filter(e => box(e).width < 200).map(e => `a picture is ${box(e).width} wide`)",
]


def widths(narrowest, font):
    """Steps across, and takes both sides of each width at which the layout changes."""
    narrow, rows_are_cards, smaller_pictures = 40, 48, 56
    steps = (narrow, rows_are_cards, smaller_pictures)
    changes = [rem * font + past for rem in steps for past in (-1, 0, 1)]
    return [*range(narrowest, 60 * font, font), *changes, 1280, 1920]


with Browser() as browser, Survey() as survey:
    tab = browser.open(ANN)
    tab.press("Start driving")

    # These make the widest cells, "100" and "14.60 s early".
    tab.drive_home([290, 400, 161, 480, 330, 420, 440])
    for name, link in [("Ann", ANN), ("the longest name", LONGEST_NAME)]:
        tab.visit(link)
        tab.press("See who won")
        survey.look(tab, name, screens(widths(390, 16), [600]), *FIGURES, *PICTURES)
        survey.look(tab, name, screens(range(280, 390, 8), [600]), *FIGURES)
        survey.look(tab, name, screens(widths(360, 24), [600], font=24), *FIGURES)
