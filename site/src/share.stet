// Sending a result to a friend, with a link that races them over the same lights.
import browser
import widgets/toasts
import ./game

pub action copy_result(typed_name: Text) {
  skip if running

  query = game.challenge_from(typed_name)?.query() else "route={game.route_number}"
  link = "{window.location.origin}{window.location.pathname}?{query}"
  if await Clipboard.write("{game.boast()}\n{link}") {
    toasts.show("Copied, with a link to the same seven lights.", kind: :success)
  } else {
    toasts.show("This browser wouldn't copy it. The link is {link}", kind: :error, duration: 0s)
  }
}
