// A game in which the player predicts when the rhythms in a waiting car will next strike together.
import site
import widgets/toasts
import ./game
import ./header { Header }
import ./help { Help }
import ./keys
import ./logbook/best_total
import ./logbook/challenges
import ./logbook/first_tries
import ./logbook/settings
import ./panel { Invitation, Panel }
import ./scene/scene { Scene }
import ./session
import ./sound { Speaker, WebAudio }
import ./summary { Summary }
import ./timeline { Timeline }

// The built page works in any folder of a site.
const config = site.Config { base: "./" }

with Speaker = WebAudio {}

// These cover every handler and task. Nothing writes to the browser's storage but the remembering
// of first marks, challenges and the player's name, the counting of a trip and the sound switch.
claim never uses Storage.set except [
  first_tries.add_marks,
  challenges.save,
  challenges.restore,
  settings.save_name,
  best_total.count,
  settings.toggle_mute,
]

// No light is scored except by way of `act` or `carry_on`, which count the trip at its last light.
claim never uses session.Session.apply except [game.act]
claim never uses session.Session.carry_on except [game.carry_on]

// On a short screen, the button that began the preview may be far below the picture.
task scroll_to_preview {
  run while game.screen == :driving and game.phase == :watching

  Window.scroll("html", 0, 0)
}

view Page() {
  <div
    class="page dark"
    role="presentation"
    on.click={sound.wake()}
    on.keydown={
      sound.wake()
      keys.press(event)
    }
  >
    <Header/>
    <main class="car">
      if game.screen == :home {
        <Summary/>
      } else {
        <Scene/>
        <Timeline/>
        if game.screen == :title { <Invitation/> } else { <Panel/> }
      }
    </main>
    if game.is_help_open { <Help/> }
    // A toast may hold a long link that couldn't be copied.
    <toasts.ToastList style.overflow-wrap="anywhere"/>
  </div>
}
