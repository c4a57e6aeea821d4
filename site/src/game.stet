// The game in play: its session, what the views may see of that, and the clock that drives it.
import ./challenge { Challenge }
import ./cue
import ./demo
import ./link
import ./logbook/best_total
import ./logbook/first_tries
import ./round { preview_end, timeline_end }
import ./route { Route, last_route }
import ./session { Session }
import ./sound
import ./title
import ./track { tracks_of }
import ./trip { Step, Total, Trip }
import ./words

// A hidden tab gets no frames, so a gap that's longer than this counts as a pause.
const longest_frame_ms = 250

var session = Session(link.route() else random_route())
var demo_stop = demo.start()

pub live screen = @session.screen
pub live is_help_open = @session.is_help_open
live trip = @session.trip
pub live route_number = @trip.route
pub live is_at_last_light = @trip.is_at_last_light()
pub live light = @trip.light()

// What the best total was before the latest trip ended.
var earlier_best: Total? = none
pub live route_and_best = words.route_and_best(@trip, @session.is_looking_back, @earlier_best)

pub live guesses = @trip.guesses()
pub live total = @trip.total()
pub live race = @session.race()
pub live friends_mark = @session.friends_mark()

// The stop that's being shown. It's private, as the trip is, so a view can only read a meeting from
// a guess that has been scored.
live stop = if @screen == :title { @demo_stop } else { @trip.stop }
pub live rhythms = @stop.round.rhythms
pub live tracks = tracks_of(@stop)
pub live mark = @stop.mark
pub live guess = @stop.guess()
pub live phase = @stop.phase
pub live is_locked = @stop.is_locked()
pub live clock_ms = @stop.clock_ms
pub live tick = @stop.tick()

// Where the keys move the mark from, which is the middle of the fog until there is one.
pub live cursor: Int = @stop.mark else (preview_end + timeline_end) / 2

fn random_route() -> Route { 1 + Random.below(last_route) }

pub fn start() { @session.start(title.challenge_for(@trip.route)) }

pub fn carry_on(route: Route) {
  claim if old @session.trip.guesses().size < 7 and @session.trip.guesses().size == 7 {
    @session.trip.is_replay or best_total.count called
  }

  was_finished = @session.trip.is_finished()

  // A tab that was frozen may have missed the news that this try is over.
  if not @session.carry_on(route, first_tries.at(route), title.challenge_for(route)) {
    title.refresh()
  }

  if @session.trip.is_finished() and not was_finished { count_trip() }
}

pub fn see_who_won(route: Route) {
  claim never uses Storage.set

  if @session.look_back(route, first_tries.at(route), title.challenge_for(route)) {
    @earlier_best = best_total.so_far()
  } else {
    title.refresh()
  }
}

// Leaves a light that has turned green, for the next one or for home.
pub fn drive_on() {
  if not @session.arrive_home() {
    act(:drive_on)
  } else if @trip.is_replay {
    @earlier_best = best_total.so_far()
  }
}

fn record_marks() {
  claim Session.compare_with called and first_tries.add_marks called

  @session.compare_with(first_tries.at(@trip.route).marks)
  first_tries.add_marks(@session.trip)
}

fn count_trip() {
  proved require @session.trip.guesses().size == 7
  claim if not @session.trip.is_replay { best_total.count called }

  // Another tab that locked in at the same moment may have saved its mark over this one's.
  record_marks()
  if not @session.trip.is_replay { @earlier_best = best_total.count(@session.trip) }
}

pub fn boast() -> Text { words.boast(@trip) }

pub fn challenge_from(typed_name: Str) -> Challenge? {
  @session.challenge_to_send(typed_name, first_tries.at(@trip.route))
}

pub fn take_new_route() {
  @session.take_new_route(random_route())
  link.forget()
}

pub fn act(step: Step) {
  // The step that scores the last light counts the trip, since the player may never head home.
  claim if old @session.trip.guesses().size < 7 and @session.trip.guesses().size == 7 {
    @session.trip.is_replay or best_total.count called
  }

  // The step that locks in a mark remembers it, before any of the wait can be seen.
  claim if not old @session.trip.stop.is_locked() and @session.trip.stop.is_locked() {
    record_marks called
  }

  (before, was_finished) = (@session.trip.stop, @session.trip.is_finished())
  @session.apply(step)
  for due in cue.between(before, @trip.stop) { sound.play(due) }
  if @session.trip.stop.is_locked() and not before.is_locked() { record_marks() }
  if @session.trip.is_finished() and not was_finished { count_trip() }
}

pub fn nudge_mark(ticks: Int) { act(:mark(@cursor + ticks)) }

pub fn show_help(is_open: Bool) { @session.show_help(is_open) }

fn pass_time(ms: u16) {
  if @screen == :driving {
    act(:pass(ms))
  } else if Window.matches_media("(prefers-reduced-motion: reduce)") {
    @demo_stop.skip_wait()
  } else {
    demo.advance(edit @demo_stop, ms)
  }
}

task keep_time {
  run while @screen != :home and @phase != :marking and not @is_help_open

  // Each frame's time is rounded, and not each gap, so that the rounding never adds up.
  var last_frame = (await Window.next_frame()).round()
  loop {
    now = (await Window.next_frame()).round()
    pass_time(u16((now - last_frame).to_int_clamped(0, longest_frame_ms)))
    last_frame = now
  }
}
