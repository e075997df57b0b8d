// A button that copies a link to a suit, so that a friend can try the same one.
import browser
import icons { Icon }
import widgets/toasts

action copy_link(number: Int) {
  skip if running

  link = "{window.location.origin}/?suit={number}"
  if await Clipboard.write(link) {
    toasts.show("Copied a link to this suit.", kind: :success)
  } else {
    toasts.show("Send this link to your friend: {link}", duration: 0s)
  }
}

pub view Dare(number: Int) {
  <button on.click={copy_link(number)}><Icon name={icons.link}/>"Dare a friend"</button>
}
