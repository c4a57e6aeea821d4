// The bar along the top, which has the name of the game and the score so far.
import icons { Icon }
import ./game
import ./logbook/settings
import ./route { Light }
import ./score { grade }

pub view Header() {
  <header>
    <h1>
      <span class="wipers">"Wipers"</span> <i>" and "</i> <span class="signal">"Turn Signal"</span>
    </h1>
    if game.screen == :driving { <Progress/> }
    <div class="tools">
      <SoundButton/>
      <button class="ghost icon" aria-label="How to play" on.click={game.show_help(true)}>
        <Icon name={icons.circle_question_mark}/>
      </button>
    </div>
  </header>
}

view SoundButton() {
  live label = if settings.is_muted { "Turn the sound on" } else { "Turn the sound off" }

  <button class="ghost icon" aria-label={@label} on.click={settings.toggle_mute()}>
    <Icon name={if settings.is_muted { icons.volume_x } else { icons.volume_2 }}/>
  </button>
}

view Progress() {
  <div class="progress">
    <ol aria-label="Lights">
      for i, light in Light.all key light {
        points = game.guesses.get(i)?.points()
        <li
          aria-current={if light == game.light { "step" } else { "false" }}
          data-grade={points.map(scored => grade(scored).name)}
        >
          <span class="sr-only">"{light.street} "</span>
          if points is some(scored) { "{scored}" }
        </li>
      }
    </ol>
    <p class="total"><span>"Score "</span><b>"{game.total}"</b></p>
  </div>
}
