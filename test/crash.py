#!/usr/bin/env python3
"""A link that's opened after Chromium was killed stays the route's challenge."""
import time

from browser import ANN, Browser

# These are `bos_link` and its 606 points, from site/src/driver.tests.
BO = "?route=7&from=Bo&beat=100-70-36-100-100-100-100&marks=d38f-9668-2cb4-3813-dd00-d817-1c75"


def expect_to_race_bo(browser):
    tab = browser.open("")
    tab.expect_text(".race", "Bo scored 606 on route 7.")
    tab.press("Carry on")
    tab.expect_text(".race", "Bo got 100. Bo leads by 16.")
    tab.expect_text(".flag.friend", "Bo 14.50 s")
    browser.open("?route=7").expect_text(".race", "Bo scored 606 on route 7.")


with Browser() as browser:
    browser.open(ANN)
    time.sleep(2)
    browser.crash()

    tab = browser.open(BO)
    tab.press("Start driving")
    tab.play_light(280)
    tab.expect_text(".race", "Bo got 100. Bo leads by 16.")
    expect_to_race_bo(browser)

    # It outlasts a second crash too.
    time.sleep(2)
    browser.crash()
    expect_to_race_bo(browser)
