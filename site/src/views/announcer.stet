// The bar under the table, which says how things stand and has the main button.
import icons { Icon }
import ../state/butler
import ../state/hand
import ../state/host
import ../state/playback
import ./words

pub view Announcer() {
  <div class="announcer">
    <div class="news" role="status">
      match playback.stage {
        _ if host.refused is some(refused) => <News
          headline="The carpenter refuses"
          detail={words.reason(refused.why.fault)}
          tone={:bad}
        />
        :aiming => <Forecast/>
        :rolling => <News
          headline="There it goes…"
          detail="Each time it enters a guest's circle is one visit."
        />
        :finished => <Result/>
      }
    </div>
    // This goes by the table's own shot, since rolling on neither wins a dinner nor loses one.
    if playback.stage == :finished
        and host.own_outcome.verdict == :fair
        and host.dinner?.next() is some(next) {
      <button class="next" on.click={hand.choose_dinner(next)}>
        "Next dinner" <Icon name={icons.arrow_right}/>
      </button>
    }
    if playback.stage == :finished {
      <button disabled={not playback.can_roll_on} on.click={playback.roll_on()}>"Roll on"</button>
    }
    // This is one button throughout, so that it keeps the focus as its job changes.
    <button class="primary" on.click={playback.start_or_skip()}>
      match playback.stage {
        :aiming => { <Icon name={icons.play}/> "Pass the salt" }
        :rolling => { <Icon name={icons.skip_forward}/> "Skip to the end" }
        :finished => { <Icon name={icons.rotate_ccw}/> "Pass it again" }
      }
    </button>
  </div>
}

view Forecast() {
  <News
    headline={if host.may_aim { "Take aim" } else { "Bend the rim" }}
    detail={words.forecast(host.own_outcome.verdict, host.plan.guests, butler.is_asked)}
  />
}

view Result() {
  live is_fair = playback.shown_outcome.verdict == :fair

  <News
    headline={if @is_fair { "Dinner is fair!" } else { "Dinner isn't fair" }}
    detail={words.explain(playback.shown_outcome.verdict, playback.counts)}
    tone={if @is_fair { :good } else { :bad }}
  />
  if @is_fair and host.dinner is not none and host.own_outcome.verdict != :fair {
    <p>"But a win has to be fair at {host.plan.bounces} bounces."</p>
  }
}

type Tone = plain | good | bad

view News(headline: Str, detail: Str, tone: Tone = :plain) {
  <h2 data-tone={tone.name}>{headline}</h2>
  <p>{detail}</p>
}
