// The end of a trip, with each light's ribbons and score.
import fields
import icons { Icon }
import extra/data_table
import ./challenge { tidy_name }
import ./game
import ./logbook/settings
import ./race { Race }
import ./ribbon
import ./round { HiddenTick, preview_end, timeline_end }
import ./route { Light }
import ./score { Guess, grade }
import ./share
import ./trip { light_count, perfect_total }
import ./words

// A row of the table. The cells are drawn from the guess itself, and these are what it sorts by.
pub data Line { light: Int, street: Text, wait: Int, miss: Int, points: Int, their_points: Int? }
pub Line is fields.Fields

const own_columns: List<data_table.Column> = [
  data_table.column("street", "Light", sortable: false),
  data_table.column("ribbons", "How it played out", sortable: false, has_data: false),
  data_table.column("wait", "Wait", numeric: true),
  data_table.column("miss", "Your mark", numeric: true),
  data_table.column("points", "Points", numeric: true),
]

fn columns_for(race: Race?) -> List<data_table.Column> {
  friend = race?.friend else return own_columns
  own_columns + [data_table.column("their_points", friend, numeric: true)]
}

fn lines_of(guesses: [Guess], race: Race?) -> List<Line> {
  var lines = List<Line>()
  for light, guess in guesses {
    street = Light.all[light].street
    lines.push(Line {
      light,
      street,
      wait: guess.round.wait(),
      miss: guess.miss(),
      points: guess.points(),
      their_points: race.map(run => Int(run.their_points[light])),
    })
  }

  lines
}

pub view Summary() {
  live lines = lines_of(game.guesses, game.race)
  live columns = columns_for(game.race)
  live closing_field = if game.race is none { "points" } else { "their_points" }
  live table = data_table.table(@lines, line => "{line.light}", @columns, is_paged: false)

  <section class="summary">
    <div class="top">
      <p class="final" data-grade={grade(game.total / light_count).name}>
        <b>"{game.total}"</b> " of {perfect_total}"
      </p>
      <div class="standing">
        <h2 tabindex="-1" autofocus>"Home at last. {words.rank(game.total)}."</h2>
        if game.race is some(race) { <p class="race">{words.outcome(race)}</p> }
        <p>{game.route_and_best}</p>
      </div>
      <div class="row">
        <Sharing/>
        <button class="primary" on.click={game.take_new_route()}>"Take a new route"</button>
      </div>
    </div>
    <data_table.Table table={@table} label="Your lights">
      view header(index, column) {
        <data_table.Header
          table={@table}
          index={index}
          column={column}
          class.closing={column.field == @closing_field}
          class.friends-name={column.field == "their_points"}
        />
      }
      view cell(line, field) {
        if game.guesses.get(line.light) is some(guess) {
          <Cell line={line} guess={guess} field={field}/>
        }
      }
    </data_table.Table>
    <p class="key">
      <span class="meeting">"Together"</span>
      <span class="mark">"Your mark"</span>
      if game.race is some(race) and race.their_marks.any(mark => mark is not none) {
        <span class="friend">{race.friend}</span>
      }
    </p>
  </section>
}

// The field keeps what's typed as it is, or a space could never come between two words.
view Sharing() {
  var name = settings.name

  <label>
    "Your name"
    <input
      autocomplete="nickname"
      placeholder="Optional"
      value={edit @name}
      on.input={settings.save_name(value)}
      on.change={@name = tidy_name(@name)}
    />
  </label>
  <button on.click={share.copy_result(@name)}>
    <Icon name={icons.share_2}/>"Challenge a friend"
  </button>
}

view Cell(line: Line, guess: Guess, field: Str) {
  match field {
    "street" => <span class="street-name">{line.street}</span>
    "ribbons" => <Miniature guess={guess} friends_mark={game.race?.their_marks[line.light]}/>
    "wait" => <span class="wait">{words.seconds(guess.round.wait())}</span>
    "miss" => <span class="miss">{words.miss(guess)}</span>
    "their_points" => if line.their_points is some(points) {
      <span class="theirs">"{points}"</span>
    }
    else => <b class="scored" data-grade={grade(guess.points()).name}>"{guess.points()}"</b>
  }
}

view Miniature(guess: Guess, friends_mark: HiddenTick?) {
  live meeting = guess.round.meeting
  live friend_marked = if game.race is some(race) and friends_mark is some(mark) {
    ". {race.friend} marked {words.seconds(mark)}"
  } else {
    ""
  }

  <svg
    viewBox="0 -100 {timeline_end} 108"
    preserveAspectRatio="none"
    role="img"
    aria-label="Together at {words.seconds(@meeting)}, and marked at {words.seconds(guess.mark)}{@friend_marked}"
  >
    <rect
      class="hidden-part"
      x={preview_end}
      y="-100"
      width={timeline_end - preview_end}
      height="108"
    />
    for (part, rhythm) in guess.round.rhythms.parts() key part {
      <path class="ribbon {part.name}" d={ribbon.outline(part, rhythm)}/>
    }
    <line class="mark" x1={guess.mark} x2={guess.mark} y1="-100" y2="8"/>
    <line class="meeting" x1={@meeting} x2={@meeting} y1="-100" y2="8"/>
    if friends_mark is some(mark) {
      <line class="friend" x1={mark} x2={mark} y1="-100" y2="8"/>
    }
  </svg>
}
