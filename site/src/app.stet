import widgets/toasts
import widgets/tooltips
import ./state/arrival
import ./state/commands
import ./state/hand
import ./state/host
import ./state/progress
import ./state/turns
import ./views/advice { ButlerAdvice, ButlerSwitch, CarpenterAdvice, CarpenterSwitch, StarWarning }
import ./views/announcer { Announcer }
import ./views/controls { AimButtons, MirrorSwitch }
import ./views/help { Help }
import ./views/menu { Menu }
import ./views/room { Room }
import ./views/tally { Tally }
import ./views/toolbar { Toolbar }

// Nothing else writes to the browser's storage, so a dinner is only won or starred with a Win. The
// compiler counts taking a lock as a write, though it stores nothing.
claim never uses Storage.set except [
  progress.note_fair,
  progress.note_help,
  progress.save_step,
  turns.with_lock,
]

live instructions = [
  (host.may_bend, "Pull the brass handles."),
  (host.may_move_salt, "Drag the salt."),
  (host.may_aim, "Press the cloth to aim."),
  (true, "Favor nobody."),
]
  .filter(((applies, _)) => applies)
  .map(((_, sentence)) => sentence)
  .join(" ")

task arrive { await arrival.open_link() }

view Page() {
  <div
    class="page dark"
    class.unsaved={progress.is_open_table_unsaved}
    on.keydown={commands.hear(event)}
    on.keyup={hand.release_key(event)}
    on.pointerup={hand.release(event.id)}
    on.pointercancel={hand.interrupt(event.id)}
  >
    <header>
      <h1>"Pass the Salt"</h1>
      <p>{@instructions}</p>
      <Toolbar/>
    </header>
    <main>
      <div class="stage"><Room/></div>
      <Announcer/>
    </main>
    <aside>
      <Menu/>
      <section aria-label="Your shot">
        <AimButtons/>
        <MirrorSwitch/>
        <div class="switches"><ButlerSwitch/><CarpenterSwitch/></div>
        <StarWarning/>
        <ButlerAdvice/>
        <CarpenterAdvice/>
      </section>
      <Tally/>
    </aside>
    if commands.is_help_open { <Help/> }
    <toasts.ToastList/>
    <tooltips.Tooltips/>
  </div>
}
