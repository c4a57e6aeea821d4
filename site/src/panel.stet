// What to do now, and the buttons to do it with.
import icons { Icon }
import ./game
import ./link
import ./score { Guess, grade }
import ./title
import ./trip { light_count }
import ./words

pub view Invitation() {
  <section class="panel">
    match title.shown.offer {
      // If these had an arm each, the button would take the focus as one turned into the other.
      :start(_) | :replay(_) => {
        <Greeting>
          <Lines heading="Seven red lights between you and home">
            "Watch the rhythms drift apart. When the glass fogs over, call the moment when they'll next land together."
          </Lines>
        </Greeting>
        <div class="buttons">
          <button class="primary" autofocus on.click={game.start()}>"Start driving"</button>
        </div>
      }
      :see_who_won(route) => {
        <Greeting><h2>"You're both home"</h2></Greeting>
        <div class="buttons">
          <button on.click={game.start()}>"Start driving"</button>
          <button class="primary" autofocus on.click={game.see_who_won(route)}>
            "See who won"
          </button>
        </div>
      }
      :carry_on(route, lights_behind) => {
        <Greeting>
          <Lines heading="Route {route}, {lights_behind} of {light_count} lights behind you.">
            "Pick up at your last result, with all of your points so far."
          </Lines>
        </Greeting>
        <div class="buttons">
          <button on.click={game.take_new_route()}>"Take a new route"</button>
          <button class="primary" autofocus on.click={game.carry_on(route)}>"Carry on"</button>
        </div>
      }
    }
  </section>
}

// An offer's heading, under whatever there is to say of the link and the route.
view Greeting(children: view()) {
  <div class="message">
    <div>
      if link.is_route_damaged { <p class="notice">"That link doesn't name a route."</p> }
      if link.is_challenge_damaged { <p class="notice">"That link's challenge is damaged."</p> }
      if title.shown.dare is some(dare) { <p class="race">{dare}</p> }
      if words.replay_warning(title.shown.offer) is some(warning) {
        <p class="notice">{warning}</p>
      }
      children()
    </div>
  </div>
}

pub view Panel() {
  <section class="panel">
    <div class="message" role="status"><Message/></div>
    <div class="buttons"><Buttons/></div>
  </section>
}

view Message() {
  live who = if game.rhythms.dog is none { "the two" } else { "all three" }

  match game.phase {
    :watching => <Lines heading="Watch and listen">{game.light.hint}</Lines>
    :marking => <Lines heading="When will {@who} next strike together?">
      "Time stands still while the glass is fogged. Mark the moment on the timeline."
    </Lines>
    :playing_out => <Lines heading="Wait for it…">
      "The light turns green when {@who} strike together."
    </Lines>
    :revealed => if game.guess is some(guess) { <Result guess={guess}/> }
  }
}

view Lines(heading: Str, race_so_far: Text? = none, children: view()) {
  <div>
    <h2>{heading}</h2>
    <p>children()</p>
    if race_so_far is some(sentence) { <p class="race">{sentence}</p> }
  </div>
}

view Result(guess: Guess) {
  <p class="points" data-grade={grade(guess.points()).name}><b>"{guess.points()}"</b> " points"</p>
  <Lines
    heading={grade(guess.points()).headline}
    race_so_far={game.race.map(race => words.race_so_far(race))}
  >
    "{words.verdict(guess)} {words.lesson(guess.round)}"
  </Lines>
}

// The main button keeps its spot, and is disabled while the clock runs. So a double click, or a
// late click on Skip, can't carry the player past their result.
view Buttons() {
  match game.phase {
    :watching => <button class="primary" disabled>"Lock it in"</button>
    :marking => {
      <button class="ghost" on.click={game.act(:watch_again)}>
        <Icon name={icons.rotate_ccw}/>"Watch again"
      </button>
      <button class="icon" aria-label="A tick earlier" on.click={game.nudge_mark(-1)}>
        <Icon name={icons.chevron_left}/>
      </button>
      <button class="icon" aria-label="A tick later" on.click={game.nudge_mark(1)}>
        <Icon name={icons.chevron_right}/>
      </button>
      <button class="primary" disabled={game.mark is none} on.click={game.act(:lock_in)}>
        "Lock it in"
      </button>
    }
    :playing_out => {
      <button class="ghost" on.click={game.act(:skip_wait)}>
        <Icon name={icons.fast_forward}/>"Skip the wait"
      </button>
      <button class="primary" disabled>"Locked in"</button>
    }
    :revealed => <button class="primary" autofocus on.click={game.drive_on()}>
      if game.is_at_last_light { "Head home" } else { "Drive on" }
    </button>
  }
}
