// Taking a table out of the page, as a link or a picture, and opening one that a friend has sent.
import browser
import router
import widgets/toasts
import ../rules/link
import ../views/keepsake
import ./host
import ./playback

pub action copy_link() {
  skip if running

  (page, _) = window.location.href.cut('#').0.cut('?')
  if await Clipboard.write("{page}?table={link.write(host.plan)}") {
    toasts.show("A link to this table is on your clipboard.", kind: :success)
  } else {
    toasts.show("This browser wouldn't copy the link.", kind: :error)
  }
}

pub fn save_drawing() {
  Files.download(File([keepsake.svg(host.laid, playback.trail)], "pass-the-salt.svg"))
}

// This is an ordinary change, so Undo brings back the table that it replaces. The link is then
// taken out of the address, or a reload would throw away whatever has been done since.
pub fn open_link() {
  text = router.query("table") else return
  router.replace("/")
  wanted = link.read(text) else {
    toasts.show("That link is damaged, so here's your own table.", kind: :warning)
    return
  }

  own = host.plan
  host.change(wanted)
  if host.plan != own {
    toasts.show("This is the table from your link. Undo brings back your own.")
  }
}
