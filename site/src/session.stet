// A visit to the page: which screen is showing, and the trip that's behind it.
import ./challenge { Challenge }
import ./first_try { FirstTry }
import ./race { Race }
import ./round { HiddenTick }
import ./route { Light, Route }
import ./score { Guess }
import ./trip { Step, Trip, light_count }

pub type Screen = title | driving | home

// The page's handlers can only change a Session by the methods below, so they all keep its claims.
pub type Session {
  pub readonly screen: Screen = :title,
  pub readonly trip: Trip,
  // What the trip is racing. Other files only get the part of it that `race` gives.
  challenge: Challenge? = none,
  // Whether the summary is of a first try that was finished on an earlier visit.
  pub readonly is_looking_back: Bool = false,
  pub readonly is_help_open: Bool = false,
}
  // The summary comes only after seven scored lights, and no trip begins behind the title screen.
  claim if @screen == :home { @trip.guesses().size == 7 }
  claim if @screen == :title { @trip == Trip(@trip.route) }
  // A trip that's under way is never swapped for another, and never loses a guess or a point.
  // Once it's a replay, it stays one.
  claim every method {
    if old @screen == :driving { carries_on(old @trip, @trip) }
  }
  // A trip races the challenge that it set off with, and there's no race behind the title screen.
  claim every method {
    if old @screen == :driving { @challenge == old @challenge }
  }
  claim if @screen == :title { @challenge is none }
  claim if @is_looking_back { @screen == :home and not @trip.is_replay }

spec fn carries_on(was: Trip, now: Trip) -> Bool {
  now.route == was.route
    and now.guesses().starts_with(was.guesses())
    and now.total() >= was.total()
    and (now.is_replay or not was.is_replay)
}

pub fn Session.new(route: Route) -> Session {
  claim result.screen == :title and result.trip.route == route and not result.is_help_open

  Session { trip: Trip(route) }
}

pub fn Session.start(edit self, challenge: Challenge?) {
  claim @trip == old @trip
  claim @screen == if old @screen == :home { Screen.home } else { Screen.driving }
  claim @challenge == if old @screen == :title { challenge } else { old @challenge }

  if @screen == :title { (@screen, @challenge) = (Screen.driving, challenge) }
}

// Leaves the title screen for the result of an unfinished first try's last mark.
pub fn Session.carry_on(
  edit self,
  route: Route,
  first_try: FirstTry,
  challenge: Challenge?,
) -> Bool {
  claim result == (old @screen == :title and first_try.marks.size > 0 and not first_try.is_finished)
  claim if result {
    @screen == :driving
      and @trip == Trip.resumed(route, first_try.marks)
      and @challenge == challenge
  } else {
    self == old self
  }

  if @screen != :title or not first_try.is_under_way() { return false }
  self = Session { screen: :driving, trip: Trip.resumed(route, first_try.marks), challenge }
  true
}

// Leaves the title screen for the summary of a finished first try.
pub fn Session.look_back(
  edit self,
  route: Route,
  first_try: FirstTry,
  challenge: Challenge?,
) -> Bool {
  claim result == (old @screen == :title and first_try.is_finished)
  claim if result {
    @screen == :home
      and @is_looking_back
      and @trip == Trip.resumed(route, first_try.marks)
      and @challenge == challenge
  } else {
    self == old self
  }

  if @screen != :title or not first_try.is_finished { return false }
  trip = Trip.resumed(route, first_try.marks)
  self = Session { screen: :home, trip, challenge, is_looking_back: true }
  true
}

// A claim can't call a method that edits, so this is `apply` in a form that it can call.
fn after_step(take trip: Trip, step: Step) -> Trip {
  trip.apply(step)
  trip
}

// The trip stands still unless the player can see it.
pub fn Session.apply(edit self, step: Step) {
  claim @screen == old @screen and @is_help_open == old @is_help_open
  claim if @screen != :driving or @is_help_open {
    @trip == old @trip
  } else {
    @trip == after_step(old @trip, step)
  }

  if @screen == :driving and not @is_help_open { @trip.apply(step) }
}

pub fn Session.compare_with(edit self, first_marks: [HiddenTick]) {
  claim @screen == old @screen and @trip.marks() == old @trip.marks()
  claim @trip.guesses() == old @trip.guesses()
  claim if @screen == :driving {
    @trip.is_replay == (old @trip.is_replay or not (old @trip).has_scored(first_marks))
  }

  if @screen == :driving { @trip.compare_with(first_marks) }
}

// Goes to the summary if the last light has been scored. It returns true only once for each trip.
pub fn Session.arrive_home(edit self) -> Bool {
  claim @trip == old @trip
  claim result == (old @screen == :driving and @trip.guesses().size == 7)
  claim @screen == if result { Screen.home } else { old @screen }

  if @screen != :driving or not @trip.is_finished() { return false }
  @screen = :home
  true
}

pub fn Session.take_new_route(edit self, route: Route) {
  claim if old @screen != :driving {
    @screen == :driving and @trip == Trip(route) and @challenge is none
  } else {
    self == old self
  }

  if @screen != :driving { self = Session { screen: :driving, trip: Trip(route) } }
}

pub fn Session.race(self) -> Race? {
  claim (result is none) == (@challenge is none or @trip.is_replay)
  claim if @challenge is some(challenge) { result == Race.between(@trip, challenge) }

  Race.between(@trip, try @challenge)
}

// The friend's mark at the light that the trip is at, once that has its result.
pub fn Session.friends_mark(self) -> HiddenTick? {
  claim if @trip.stop.phase == :revealed and not @trip.is_replay and @challenge is some(challenge) {
    result == challenge.mark_at(@trip.light(), @trip.stop.round)
  } else {
    result is none
  }

  try @race()?.their_marks.get(Int(@trip.light()))
}

// What to challenge a friend with. A replay sends the first try, if that has every mark.
pub fn Session.challenge_to_send(self, typed_name: Str, first_try: FirstTry) -> Challenge? {
  claim (result is none) == (@screen != :home or (@trip.is_replay and first_try.marks.size < 7))
  claim if result is some(sent) and not @trip.is_replay {
    every i, guess in @trip.guesses() { sent.points[i] == guess.points() }
  }

  // Nothing that a replay scored gets into the link.
  claim if result is some(sent) and @trip.is_replay {
    every i, mark in first_try.marks {
      sent.points[i] == Guess { round: @trip.guesses()[i].round, mark }.points()
    }
  }

  // The marks are the first try's too.
  spec first_marks = if @trip.is_replay { first_try.marks } else { @trip.marks() }
  claim if result is some(sent) {
    sent.route == @trip.route and every i, guess in @trip.guesses() {
      sent.mark_at(Light.all[i], guess.round) == first_marks[i]
    }
  }

  if @screen != :home { return none }
  if not @trip.is_replay { return Challenge.to_beat(@trip, typed_name) }
  if first_try.marks.size < light_count { return none }
  Challenge.to_beat(Trip.resumed(@trip.route, first_try.marks), typed_name)
}

pub fn Session.show_help(edit self, is_open: Bool) {
  claim @is_help_open == is_open and @screen == old @screen and @trip == old @trip

  @is_help_open = is_open
}
