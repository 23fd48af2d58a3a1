// Brings in the table from a link that a friend has sent. That's an ordinary change, so Undo brings
// back the table that it replaces.
import router
import widgets/toasts
import ../rules/link
import ../rules/plan { Plan }
import ./hand
import ./host
import ./progress
import ./turns

const most_tries = 10

type Arrival = opened | already_there | refused | damaged | not_kept

pub fn open_link() {
  text = router.query("table") else return
  wanted = link.read(text) else {
    router.replace("/")
    report(:damaged, text)
    return
  }

  had_turn = await turns.in_turn(() => {
    // The link leaves the address, or a reload would throw away whatever has been done since.
    router.replace("/")
    report(await add_to_open_table(wanted), text)
  })

  if not had_turn { report(:not_kept, text) }
}

fn report(arrival: Arrival, link_text: Str) {
  match arrival {
    :opened => toasts.show("This is the table from your link. Undo brings back your own.")
    :already_there => {}
    :refused => {}  // The announcer gives the reason, as it does for a drag.
    :damaged => toasts.show("That link is damaged, so here's your own table.", kind: :warning)
    :not_kept => {
      router.replace("/?table={link_text}")
      toasts.show(
        "The table from your link couldn't be kept. Reload to open it again.",
        kind: :error,
        duration: 0s,
      )
    }
  }
}

// Another tab may save over the step, so this looks for it afterward, and tries again if it's gone.
fn add_to_open_table(wanted: Plan) -> Arrival {
  for _ in 0..most_tries {
    if host.dinner is not none { hand.go_to_open_table() }
    progress.catch_up()
    own = host.kept

    // A plain change wouldn't be saved while a key is down, and so wouldn't be found.
    hand.change_and_keep(wanted)
    if host.plan != wanted { return :refused }
    if wanted == own { return :already_there }
    if progress.is_open_table_unsaved { return :not_kept }
    if await stays_saved(wanted) { return :opened }
  }

  :not_kept
}

fn stays_saved(plan: Plan) -> Bool {
  // After an Undo, a change may rightly replace this step, so the wait ends there.
  await race(
    () => await sleep(turns.time_to_spread),
    () => await until progress.open_table_history.can_redo(),
  )
  progress.catch_up()
  progress.open_table_history.has(plan)
}
