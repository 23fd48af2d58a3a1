import widgets/dialog
import widgets/shortcuts
import ../state/commands

pub view Help() {
  <dialog.Dialog aria-label="How to play" on.close={commands.close_help()}>
    <div class="help">
      // The dialog scrolls to whatever has the focus, and the keys scroll it from there.
      <h2 tabindex="-1" autofocus>"How to play"</h2>
      <ul>
        <li>
          <b>"Bend the table"</b>
          " by its brass handles. The large ones stretch it, and the small ones dent or bulge it. A rim that would cross itself is refused."
        </li>
        <li>
          <b>"Aim"</b>
          " by pressing or dragging on the cloth, and drag the saltcellar to start it somewhere else. It always leaves the rim at the angle it arrived."
        </li>
        <li>
          <b>"A visit"</b>
          " is counted each time the salt enters a guest's circle, however often it bounces there. Starting inside a circle counts too."
        </li>
        <li>
          <b>"Dinner is fair"</b>
          " when every guest has a visit, and the counts differ by at most one."
        </li>
        <li>
          <b>"Roll on"</b>
          " once a shot has ended, or press R, and the salt makes 12 more bounces, up to 180 in all. The whole string is judged afresh, but the table doesn't change, and extra bounces can't win one of the six dinners."
        </li>
        <li>
          <b>"Stuck?"</b>
          " Ask the butler, and he marks the fair aims in green. Mirror your pulls to stretch the round table into an ellipse."
        </li>
        <li>
          <b>"Ask the carpenter"</b>
          " wherever you can bend, and he tries every short pull of one handle. Each fair one gets a peg in its handle's color. Drag the handle onto a peg, or let him make the smallest bend."
        </li>
        <li>
          <b>"A star"</b>
          " goes to each dinner that you win without ever having asked either of them there."
        </li>
      </ul>
      <details>
        <summary>"Keyboard"</summary>
        <p class="muted">
          "The arrow keys move a handle or the saltcellar while it has the focus. Otherwise:"
        </p>
        <shortcuts.Sheet commands={commands.all}/>
      </details>
      <button class="primary" on.click={commands.close_help()}>"Back to the table"</button>
    </div>
  </dialog.Dialog>
}
