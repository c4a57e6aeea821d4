#!/usr/bin/env python3
"""No screen of the game cuts off a button or its words, or scrolls sideways, however narrow."""
from browser import Browser, Screen
from layout import LONGEST_NAME, Survey, screens

WHOLE = [
    "cutOff('button, input:not(.sr-only), select, h2, p, .flag span, .legend li, .progress li')",
    "cutOff('.scored, .theirs, .key span, dialog li, kbd')",
    "all('button, .progress li').filter(e => e.scrollWidth > e.clientWidth + 1 && !e.closest('th'))"
    ".map(e => `\"${named(e)}\" spills out`)",
    "sidewaysScrolling()",
]

# The widths in rem at which the styles change. The first three are header.css's steps, and the
# others are app.css's layouts. There's least room just past a step, where it no longer makes any.
TWO_ROW_HEADER, TIGHT_HEADER, NAMELESS_HEADER = 20, 22, 44
UPRIGHT, NARROW = 32, 40

# These are in pixels. README.md promises the first with the usual font, the second with a larger
# one, and the third for a preview on a sideways screen.
NARROWEST, NARROWEST_WITH_LARGE_FONT, NARROWEST_PREVIEW = 280, 360, 540

# From here, a sideways screen has the timeline beside the picture.
BESIDE_PICTURE = 480


def edge(rem, font=16):
    """A step's edge, and the pixel past it."""
    return [rem * font, rem * font + 1]


def past(*steps, font=16):
    return [rem * font + 1 for rem in steps]


def around(rem, font=16):
    """For a step that ends below its edge, and not at it."""
    return [rem * font - 1, *edge(rem, font)]


# The bare numbers are phones' widths, or those of phones whose page is zoomed in.
USUAL_FONT = [NARROWEST, 288, 300, 340, 360, *around(TWO_ROW_HEADER)]
USUAL_FONT += [*edge(TIGHT_HEADER), *edge(UPRIGHT), *past(NARROW, NAMELESS_HEADER)]
FONT_20 = [NARROWEST_WITH_LARGE_FONT, 375, *around(TWO_ROW_HEADER, 20), *past(TIGHT_HEADER, font=20)]
FONT_24 = [NARROWEST_WITH_LARGE_FONT, 390, 430, *around(TWO_ROW_HEADER, 24)]
FONT_24 += past(TIGHT_HEADER, UPRIGHT, NARROW, NAMELESS_HEADER, font=24)
SIDEWAYS = [BESIDE_PICTURE - 1, BESIDE_PICTURE, NARROWEST_PREVIEW]

SCREENS = [
    *screens(USUAL_FONT, [640]),
    *screens(FONT_20, [640], font=20),
    *screens(FONT_24, [1100], font=24),
    *screens([NARROWEST, *SIDEWAYS, *edge(NARROW)], [256]),
    *screens([NARROWEST_WITH_LARGE_FONT, *SIDEWAYS, *past(NARROW, font=24)], [320], font=24),
]


def look(moment):
    survey.look(tab, moment, SCREENS, *WHOLE)
    tab.set_screen(Screen(360, 640))


with Browser() as browser, Survey() as survey:
    tab = browser.open(LONGEST_NAME)
    look("the title")
    tab.press("How to play")
    look("the help")
    tab.press("Got it")

    tab.press("Start driving")
    for meeting in [290, 417, 453, 453, 345, 397]:
        tab.play_light(meeting)
        tab.press("Drive on")
    tab.visit("?route=0")
    look("the offer to carry on")
    tab.press("Carry on")
    tab.press("Drive on")

    look("the preview")
    tab.wait_for_fog()
    tab.mark(431)
    look("the fog")
    tab.press("Lock it in")
    look("the wait")
    tab.press("Skip the wait")
    tab.expect_text(".total b", "700")
    look("the result")

    tab.press("Head home")
    tab.share_with_copy_refused()
    look("the summary, with a link that couldn't be copied")
    tab.visit(LONGEST_NAME)
    look("the offer to see who won")
