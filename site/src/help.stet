// How to play. The game is paused while this is open.
import widgets/dialog
import widgets/shortcuts
import ./game
import ./keys

pub view Help() {
  <dialog.Dialog aria-label="How to play" on.close={game.show_help(false)}>
    <h2 tabindex="-1" autofocus>"How to play"</h2>
    <ol>
      <li>
        <b>"Watch for eight seconds."</b> " The " <b class="wipers">"wipers"</b>
        " strike as they land, the " <b class="signal">"signal"</b> " as it lights, and the "
        <b class="dog">"dog"</b> " as his nose meets the ball."
      </li>
      <li>
        <b>"Mark the timeline"</b>
        " where they'll next all strike together. See how much the gap between them changes each time, and carry that on into the fog."
      </li>
      <li>
        <b>"Lock it in."</b>
        " An exact mark gets 100 points. You lose 2 for each 1% of the wait that you miss by, where the wait runs from the fog to the meeting."
      </li>
    </ol>
    <shortcuts.Sheet commands={keys.commands}/>
    <footer><button class="primary" on.click={game.show_help(false)}>"Got it"</button></footer>
  </dialog.Dialog>
}
