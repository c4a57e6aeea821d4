#!/usr/bin/env python3
"""No screen of the game cuts off a button or its words, or scrolls sideways, however narrow."""
from browser import Browser, Screen
from layout import LONGEST_NAME, Survey, screens

WHOLE = [
    "cutOff('button, input:not(.sr-only), select, h2, p, .flag span, .legend li, .progress li')",
    "cutOff('.scored, .theirs, .key span, dialog li, kbd')",
    "all('button, .progress li').filter(e => e.scrollWidth > e.clientWidth + 1 && !e.closest('th'))"
    ".map(e => `\"${named(e)}\" spills out`)",
    "sidewaysScrolling()",
]

SCREENS = [
    *screens([280, 288, 300, 319, 320, 321, 340, 352, 353, 360, 512, 513, 641, 705], [640]),
    *screens([360, 375, 399, 400, 401, 441], [640], font=20),
    *screens([360, 390, 430, 479, 480, 481, 529, 769, 961, 1057], [1100], font=24),
    *screens([280, 479, 480, 540, 640, 641], [256]),
    *screens([360, 479, 480, 540, 961], [320], font=24),
]


def look(moment):
    survey.look(tab, moment, SCREENS, *WHOLE)
    tab.set_screen(Screen(360, 640))


with Browser() as browser, Survey() as survey:
    tab = browser.open(LONGEST_NAME)
    look("the title")
    tab.press("How to play")
    look("the help")
    tab.press("Got it")

    tab.press("Start driving")
    for meeting in [290, 417, 453, 453, 345, 397]:
        tab.play_light(meeting)
        tab.press("Drive on")
    tab.visit("?route=0")
    look("the offer to carry on")
    tab.press("Carry on")
    tab.press("Drive on")

    look("the preview")
    tab.wait_for_fog()
    tab.mark(431)
    look("the fog")
    tab.press("Lock it in")
    look("the wait")
    tab.press("Skip the wait")
    tab.expect_text(".total b", "700")
    look("the result")

    tab.press("Head home")
    tab.share_with_copy_refused()
    look("the summary, with a link that couldn't be copied")
    tab.visit(LONGEST_NAME)
    look("the offer to see who won")
