// Sending a result to a friend, with a link that deals them the same lights.
import browser
import widgets/toasts
import ./game

pub action copy_result() {
  skip if running

  link = "{window.location.origin}{window.location.pathname}?route={game.route_number}"
  if await Clipboard.write("{game.boast()}\n{link}") {
    toasts.show("Copied, with a link to the same seven lights.", kind: :success)
  } else {
    toasts.show("This browser wouldn't copy it. The link is {link}", kind: :error, duration: 0s)
  }
}
