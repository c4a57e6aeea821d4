// The timeline, which shows the strikes so far and takes the player's mark.
import ./game
import ./motion
import ./ribbon { height_of }
import ./rhythm { Part, Rhythm, ms_per_tick, ticks_per_second }
import ./round { preview_end, timeline_end }
import ./words

// The drawing is stretched to fit, so that across it one unit is one tick. Its ground is at y = 0.
const sky = 100
const underground = 26
const lane_gap = 4

const label_spacing = 4 * ticks_per_second

fn percent_along(tick: F64) -> F64 { tick * 100.0 / F64(timeline_end) }

// Where the playhead is, in ticks.
live playhead = (F64(game.clock_ms) / F64(ms_per_tick)).clamp(0.0, F64(timeline_end))

pub view Timeline() {
  live fog_edge = max(@playhead, F64(preview_end))

  <section class="timeline" aria-label="Timeline">
    <Legend/>
    <div class="track" class.open={game.phase == :marking} class.traced={game.is_locked}>
      <Drawing/>
      if game.phase != :revealed {
        <div class="mist" style.left="{percent_along(@fog_edge)}%"></div>
        <div class="playhead" style.left="{percent_along(@playhead)}%"></div>
      }
      if game.screen == :driving and game.mark is some(mark) {
        <Flag kind={:mark} label="You" tick={mark}/>
      }
      if game.guess is some(guess) {
        <Flag kind={:meeting} label="Together" tick={guess.round.meeting}/>
      }
      if game.race is some(race) and game.friends_mark is some(mark) {
        <Flag kind={:friend} label={race.friend} tick={mark}/>
      }
      if game.phase == :marking { <Marker/> }
    </div>
    <Axis/>
  </section>
}

view Legend() {
  <ul class="legend">
    for track in game.tracks {
      <li class={track.part.name}>
        {track.part.label}
        if track.period is some(period) { <small>" every {words.seconds(period)}"</small> }
      </li>
    }
  </ul>
}

view Drawing() {
  <svg
    viewBox="0 {-sky} {timeline_end} {sky + underground}"
    preserveAspectRatio="none"
    aria-hidden="true"
  >
    <clipPath id="so-far"><rect y={-sky} width={@playhead} height={sky + underground}/></clipPath>
    <line class="ground" x2={timeline_end}/>
    for lane, track in game.tracks {
      <Strikes part={track.part} ticks={track.strikes} lane={lane}/>
      if track.ribbon is some(rhythm) { <Ribbon part={track.part} rhythm={rhythm}/> }
    }
  </svg>
}

// The ribbon is drawn up to the playhead, where a bead rides on its tip.
view Ribbon(part: Part, rhythm: Rhythm) {
  live outline = ribbon.outline(part, rhythm)
  live tip = -F64(height_of(part)) * motion.lift(rhythm, game.clock_ms)

  <path class="ribbon {part.name}" d={@outline} clip-path="url(#so-far)"/>
  if game.tick < timeline_end {
    <line class="bead {part.name}" x1={@playhead} x2={@playhead} y1={@tip} y2={@tip}/>
  }
}

// On a phone, the style sheet squeezes each rhythm's strikes into a lane. Lane 0 is the top one.
view Strikes(part: Part, ticks: [Int], lane: Int) {
  live lane_height = (sky - lane_gap) / game.tracks.size

  <g
    class="strikes {part.name}"
    style.--lift="{(game.tracks.size - 1 - lane) * @lane_height}px"
    style.--squeeze={F64(@lane_height - lane_gap) / F64(height_of(part))}
  >
    for tick in ticks { <line x1={tick} x2={tick} y2={-height_of(part)}/> }
  </g>
}

type FlagKind = mark | meeting | friend

view Flag(kind: FlagKind, label: Str, tick: Int) {
  live along = percent_along(F64(tick))

  <div class="flag {kind.name}" style.left="{@along}%">
    // Shifting the label by the same share of its own width keeps it on the track at either end.
    <span style.translate="{-@along}%"><bdi>{label}</bdi> " " <b>{words.seconds(tick)}</b></span>
  </div>
}

view Axis() {
  <div class="axis" aria-hidden="true">
    for tick in 0..=timeline_end by label_spacing {
      along = percent_along(F64(tick))
      is_covered = game.guess is some(guess) and (tick - guess.round.meeting).abs() < label_spacing
      <span class.covered={is_covered} style.left="{along}%">"{tick / ticks_per_second} s"</span>
    }
  </div>
}

// Gives the focus to the slider, where Enter locks the mark in.
pub fn focus_mark() {
  if game.phase == :marking { Window.focus("mark") }
}

// The pointer drags over the whole track. Keys and screen readers get a slider that isn't seen.
view Marker() {
  var dragging_pointer: Int? = none

  fn mark_at(event: PointerEvent) {
    tick = (event.x / event.width * F64(timeline_end)).round()
    game.act(:mark(tick.to_int_clamped(0, timeline_end)))
  }

  <div
    class="marker"
    role="presentation"
    on.pointerdown={
      if event.button != 0 { return }
      @dragging_pointer = event.id
      mark_at(event)
    }
    on.pointermove={if @dragging_pointer == event.id { mark_at(event) }}
    on.pointerup={if @dragging_pointer == event.id { @dragging_pointer = none }}
    on.pointercancel={if @dragging_pointer == event.id { @dragging_pointer = none }}
    on.click={focus_mark()}
  >
    if game.mark is none { <p>"Mark the moment somewhere in here"</p> }
  </div>
  <input
    id="mark"
    class="sr-only"
    type="range"
    autofocus
    aria-label="Your mark"
    aria-valuetext={if game.mark is some(mark) { words.seconds(mark) } else { "not placed" }}
    min={preview_end + 1}
    max={timeline_end}
    value={game.cursor}
    on.input={game.act(:mark(value))}
    on.keydown.enter.prevent={game.act(:lock_in)}
  />
}
