// Takes a table out of the page, as a link or a picture. arrival.stet brings one in.
import browser
import widgets/toasts
import ../rules/link
import ../views/keepsake
import ./host
import ./playback

pub action copy_link() {
  skip if running

  (page, _) = window.location.href.cut('#').0.cut('?')
  if await Clipboard.write("{page}?table={link.write(host.plan)}") {
    toasts.show("A link to this table is on your clipboard.", kind: :success)
  } else {
    toasts.show("This browser wouldn't copy the link.", kind: :error)
  }
}

pub fn save_drawing() {
  Files.download(File([keepsake.svg(host.laid, playback.trail)], "pass-the-salt.svg"))
}
