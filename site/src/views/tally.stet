// Each guest's visits, as a bar to compare with the others'.
import ../rules/guests { Guest }
import ../state/host
import ../state/playback
import ./words

pub view Tally() {
  // The scale has room for ten, so that the first few visits don't fill it.
  live full_bar = max(playback.counts.max() else 0, 10)

  <section class="tally" aria-label="Visits">
    <header>
      <h2>"Visits"</h2>
      <p class="bounces">"{playback.bounces_so_far} of {playback.bounces_in_all} bounces"</p>
    </header>
    <ul>
      for seat, count in playback.counts key seat {
        <li style.color={Guest.at(seat).color}>
          <span class="who">{Guest.at(seat).label}</span>
          <span class="track">
            <span class="bar" style.width="{100 * count / @full_bar}%"></span>
          </span>
          <span class="visits">"{count}"</span>
        </li>
      }
    </ul>
    <small>
      if playback.stage == :finished {
        {words.pattern(host.laid.twin_parts_at(playback.shown_outcome.shot))}
      } else {
        "It's fair when everyone has a visit, and the counts differ by at most one."
      }
    </small>
  </section>
}
