// Nothing that's drawn, said or sounded before a mark is locked in may give the meeting away.
import test_tabs { BrowserTab, css, wait }
import ./cue { Cue }
import ./driver { attribute_of, lock_in_at, number_of, start_driving, text_of }
import ./rhythm { Rhythm }
import ./route { Light, Route, deal, last_route }
import ./samples { Silence }
import ./sound { Speaker }

with test_tabs, Speaker = Silence {}

// All the words, even those that only a screen reader gets, and all that could point to a moment.
// The strikes and the moving parts are left out, since they're what the player is meant to go by.
fn clues(tab: BrowserTab) -> List<Text> {
  var found: List<Text> = [tab.screen(), "{tab.count(css(".page *:not(.strikes line)"))} elements"]
  for selector in [".mist", ".track", ".street"] {
    for name in ["class", "style"] { found.push(tab.attribute(css(selector), name) else "") }
  }

  for i in 1..=tab.count(css(".writing path")) {
    found.push(attribute_of(tab, ".writing path:nth-child({i})", "d"))
  }

  found
}

fn strikes_in_preview(rhythm: Rhythm) -> Int { (160 - rhythm.offset) / rhythm.period + 1 }

// Plays every light with an exact mark, and returns the clues from before each was locked in.
fn clues_on(route: Route) -> List<Text> {
  tab = start_driving(link: "/?route={route}")
  tab.set_frame_rate(5)
  var found = List<Text>()
  for light in Light.all {
    round = deal(route, light)
    heard_before = Speaker.play.calls.size
    wait(6s)
    found += clues(tab)
    wait(1m)
    found += clues(tab)
    found.push(attribute_of(tab, "#mark", "aria-valuetext"))

    // Trying a mark, even the right one, mustn't tell the player how good it is.
    tab.type("Your mark", "{round.meeting}")
    tab.press("s")
    on_the_meeting = text_of(tab, "header, .panel")
    tab.type("Your mark", "320")
    expect text_of(tab, "header, .panel") == on_the_meeting
    found += clues(tab)

    heard: List<Cue> = Speaker.play.calls[heard_before..].map(call => call.args.cue)
    expect heard.filter(cue => cue is not :strike(_)) == [Cue.fog]
    for (part, rhythm) in round.rhythms.parts() {
      expect heard.count(cue => cue == :strike(part)) == strikes_in_preview(rhythm)
      expect tab.count(css(".strikes.{part.name} line")) == strikes_in_preview(rhythm)
    }

    expect number_of(tab, "#so-far rect", "width") == 160.0
    answers = [".ribbon", ".bead", ".flag.meeting", ".legend small", ".covered", ".green.lit"]
    for selector in answers { expect tab.count(css(selector)) == 0 }

    lock_in_at(tab, round.meeting)
    tab.click("Skip the wait")
    for selector in answers { expect tab.count(css(selector)) > 0 }
    expect text_of(tab, ".points") == "100 points"
    if light != :orchard { tab.click("Drive on") }
  }

  tab.close()
  found.map(clue => clue.replace("?route={route}", ""))
}

test "two routes with different meetings look alike at every light, until a mark is locked in" {
  set_time_limit(5m)
  expect Light.all.all(light => deal(1, light).meeting != deal(last_route, light).meeting)
  (first, last) = (clues_on(1), clues_on(last_route))
  expect first.size == last.size
  for i, clue in first { expect clue == last[i] }
}
