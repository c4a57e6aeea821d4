// Sending a result to a friend, with a link that deals them the same lights.
import browser
import widgets/toasts
import ./game
import ./words

pub action copy_result() {
  skip if running

  link = "{window.location.origin}{window.location.pathname}?route={game.trip.route}"
  if await Clipboard.write("{words.boast(game.trip)}\n{link}") {
    toasts.show("Copied, with a link to the same seven lights.", kind: :success)
  } else {
    toasts.show("This browser wouldn't copy it. The link is {link}", kind: :error, duration: 0s)
  }
}
