// Taking a table out of the page, as a link or a picture, and opening one that a friend has sent.
import browser
import router
import widgets/toasts
import ../rules/link
import ../rules/plan { Plan }
import ../views/keepsake
import ./hand
import ./host
import ./playback
import ./progress

// By this time, a save has reached the other tabs, and any that was made over it has reached this
// one.
const time_to_spread = 200ms

const longest_wait = 1m
const most_tries = 10

pub action copy_link() {
  skip if running

  (page, _) = window.location.href.cut('#').0.cut('?')
  if await Clipboard.write("{page}?table={link.write(host.plan)}") {
    toasts.show("A link to this table is on your clipboard.", kind: :success)
  } else {
    toasts.show("This browser wouldn't copy the link.", kind: :error)
  }
}

pub fn save_drawing() {
  Files.download(File([keepsake.svg(host.laid, playback.trail)], "pass-the-salt.svg"))
}

// This is an ordinary change, so Undo brings back the table that it replaces.
pub fn open_link() {
  text = router.query("table") else return
  wanted = link.read(text) else {
    router.replace("/")
    toasts.show("That link is damaged, so here's your own table.", kind: :warning)
    return
  }

  had_turn = await in_turn(() => {
    // The link leaves the address, or a reload would throw away whatever has been done since.
    router.replace("/")
    if not await lay_and_keep(wanted) { leave_for_reload(text) }
  })

  if not had_turn { leave_for_reload(text) }
}

fn leave_for_reload(text: Str) {
  router.replace("/?table={text}")
  toasts.show(
    "The table from your link couldn't be kept. Reload to open it again.",
    kind: :error,
    duration: 0s,
  )
}

// Each tab saves from its own copy of the browser's storage, so two that save at once lose a step.
// This runs `work` while no other tab is running its own, or returns false if that takes too long.
fn in_turn(work: fn()) -> Bool {
  if navigator.supports("locks") {
    patience = AbortSignal.timeout(longest_wait.ms())
    is_done = {
      _ = await navigator.locks.request(
        "open-link",
        LockOptions(signal: patience),
        _ => await work(),
      )
      true
    } catch _ {
      false
    }

    if is_done or patience.aborted { return is_done }
  }

  // A site that isn't on https has no locks, so the best that it can do is to hear the other tabs.
  await sleep(time_to_spread)
  await work()
  true
}

// Returns false if the table can be laid, but not kept.
fn lay_and_keep(wanted: Plan) -> Bool {
  for _ in 0..most_tries {
    if host.dinner is not none { hand.go_to_open_table() }
    progress.catch_up()
    own = host.kept
    hand.change_and_keep(wanted)
    if host.plan != wanted or wanted == own { return true }
    if progress.is_open_table_unsaved { return false }

    // After an Undo, a change may rightly replace this step, so the wait ends there.
    await race(
      () => await sleep(time_to_spread),
      () => await until progress.open_table_history.can_redo(),
    )
    progress.catch_up()
    if progress.open_table_history.has(wanted) {
      toasts.show("This is the table from your link. Undo brings back your own.")
      return true
    }
  }

  false
}
