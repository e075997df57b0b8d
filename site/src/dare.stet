// A link to a suit, and a button that copies it, so that a friend can try the same one.
import browser
import icons { Icon }
import router
import widgets/toasts

import ./puzzle { Number }

// An address such as "?suit=5" deals that puzzle.
pub fn linked_number() -> Number? { Number.of(try (try router.query("suit")).to_int()) }

action copy_link(number: Int) {
  skip if running

  link = "{window.location.origin}/?suit={number}"
  if await Clipboard.write(link) {
    toasts.show("Copied a link to this suit.", kind: :success)
  } else {
    toasts.show("Send this link to your friend: {link}", duration: 0s)
  }
}

pub view Dare(number: Int) {
  <button on.click={copy_link(number)}><Icon name={icons.link}/>"Dare a friend"</button>
}
