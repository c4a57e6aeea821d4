#!/usr/bin/env python3
"""On a screen that's wider than it's tall, each preview begins with all that it needs in view."""
from browser import Browser, Screen
from layout import Survey, screens

# The picture crops what's in it, so its parts have to be inside both it and the window.
IN_VIEW = """[
  [".scene"], [".timeline"], [".legend li"], [".track"], [".axis"],
  [".arrow", ".scene"], [".scene .dog", ".scene"],
].flatMap(([selector, frame]) => {
  const view = new DOMRect(0, 0, rightEdge, document.documentElement.clientHeight)
  const isInside = (part, outer) => part.width > 0 && part.height > 0
    && part.left >= outer.left - 0.5 && part.right <= outer.right + 0.5
    && part.top >= outer.top - 0.5 && part.bottom <= outer.bottom + 0.5
  const frames = frame ? [view, box(all(frame)[0])] : [view]
  const parts = all(selector).map(box)
  const isSeen = parts.length > 0 && parts.every(part => frames.every(outer => isInside(part, outer)))
  return isSeen ? [] : [`${selector} is out of view`]
})"""

# These run from the least that README.md promises to a large monitor. Each pair that's a pixel apart
# is at a change of layout: 40, 50 and 56rem across, and 32rem down in each of the two fonts.
WIDTHS = [540, 568, 600, 640, 641, 700, 768, 800, 801, 896, 897, 1024, 1280, 1920, 2560]
HEIGHTS = [256, 280, 320, 360, 420, 512, 513, 539, 576, 640, 700, 768, 769, 880, 1080]


def sideways(widths, heights, font):
    return [screen for screen in screens(widths, heights, font) if screen.width > screen.height]


def begin_preview(tab, label):
    """Presses the button from the bottom of the page, where a short screen leaves a person."""
    tab.run("scrollTo(0, document.documentElement.scrollHeight)")
    tab.press(label)
    survey.look(tab, f'after "{label}"', [tab.screen], IN_VIEW)


with Browser() as browser, Survey() as survey:
    tab = browser.open("?route=7")
    tab.set_screen(Screen(540, 256, has_touch=False))
    begin_preview(tab, "Start driving")
    tab.wait_for_fog()
    begin_preview(tab, "Watch again")
    for light in range(6):
        tab.play_light(400)
        begin_preview(tab, "Drive on")

    # The last light has all three rhythms. Going back to the top stands in for the press.
    for screen in sideways(WIDTHS, HEIGHTS, 16) + sideways(WIDTHS[::2], HEIGHTS[::2], 24):
        tab.set_screen(screen)
        tab.run("scrollTo(0, 0)")
        survey.look(tab, "the last light", [screen], IN_VIEW)

    tab.set_screen(Screen(568, 320))
    tab.play_light(400)
    tab.press("Head home")
    begin_preview(tab, "Take a new route")
