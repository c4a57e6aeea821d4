"""Measures the page on many screens, and reports what a person couldn't see there."""
import json
import sys

from browser import ANN, Screen

LONGEST_NAME = ANN.replace("Ann", "W" * 20)

# Each of these returns a list of faults.
MEASURES = """
  const all = selector => [...document.querySelectorAll(selector)].filter(e => e.checkVisibility())
  const named = e => e.ariaLabel ?? (e.textContent.trim() || e.getAttribute("class"))
  const box = e => e.getBoundingClientRect()

  // A phone widens its window to fit a page that's too wide, so the edge is the screen's own.
  const rightEdge = Math.min(screenWidth, document.documentElement.clientWidth)

  function sidewaysScrolling() {
    const scrollers = all("body *").filter(e => /auto|scroll/.test(getComputedStyle(e).overflowX))
    return [document.documentElement, ...scrollers]
      .filter(e => e.scrollWidth > Math.min(e.clientWidth, rightEdge))
      .map(e => `${e.ariaLabel ?? e.tagName} scrolls sideways`)
  }

  // An element and what's in it must be between the edges of all that clips them.
  function cutOff(selector) {
    return all(selector).filter(e => {
      const contents = new Range()
      contents.selectNodeContents(e)
      if (e.firstElementChild?.matches(".sr-only")) contents.setStartAfter(e.firstElementChild)
      let [left, right] = [0, rightEdge]
      for (let outer = e; outer != document.body; outer = outer.parentElement) {
        if (getComputedStyle(outer).overflowX == "visible") continue
        left = Math.max(left, box(outer).left)
        right = Math.min(right, box(outer).right)
      }
      // A field has no contents to measure.
      const parts = [box(e), box(contents)].filter(part => part.width > 0)
      return parts.some(part => part.left < left - 0.5 || part.right > right + 0.5)
    }).map(e => `"${named(e)}" is cut off`)
  }

  const count = (selector, wanted) =>
    all(selector).length == wanted ? [] : [`${all(selector).length} of ${selector} show`]
"""


def screens(widths, heights, font=16):
    return [
        Screen(width, height, has_touch, font)
        for has_touch in (True, False) for height in heights for width in widths
    ]


class Survey:
    """Gathers faults for a `with` block, and then fails the script if there are any."""

    def __enter__(self):
        self.faults, self.looks = [], 0
        return self

    def look(self, tab, moment, screens, *measures):
        for screen in screens:
            tab.set_screen(screen)
            script = f"{{const screenWidth = {screen.width}; {MEASURES}; [{','.join(measures)}].flat()}}"
            if faults := tab.run(script):
                self.faults.append(f"{moment}, {screen}: {json.dumps(faults[:3])}")
            self.looks += 1

    def __exit__(self, error, *_):
        if self.faults and error is None:
            samples = self.faults[:: len(self.faults) // 20 + 1]
            sys.exit("\n".join([*samples, f"{len(self.faults)} of {self.looks} looks found a fault"]))
