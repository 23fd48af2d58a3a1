// Each helper's switch and line in the panel, and the butler's dial round the salt.
import ../rules/angle
import ../rules/plan { Aim }
import ../state/butler
import ../state/carpenter { Answer }
import ../state/host
import ../state/progress
import ./drawing
import ./words

const dial_radius = 50.0

pub view ButlerSwitch() {
  <label>
    <input
      type="checkbox"
      role="switch"
      checked={butler.is_asked}
      on.change={butler.set_asked(checked)}
    />
    "Ask the butler"
  </label>
}

pub view StarWarning() {
  if host.dinner is some(dinner) and progress.standing_of(dinner) == :unhelped {
    <p class="forfeit">"Asking for help would forfeit this dinner's star."</p>
  }
}

pub view ButlerAdvice() {
  if butler.is_asked {
    <div class="advice">
      <p>{butler_report(butler.fair_aims)}</p>
      <button
        class="small"
        disabled={not host.may_aim or (butler.fair_aims?.is_empty() else true)}
        on.click={butler.turn_to_fair_aim()}
      >
        "Next fair aim"
      </button>
    </div>
  }
}

fn butler_report(fair_aims: List<Aim>?) -> Text {
  aims = fair_aims else return "He's trying every whole degree…"
  match aims.size {
    0 => "No whole degree is fair from here."
    1 => "1 of 360 whole degrees is fair."
    else => "{aims.size} of 360 whole degrees are fair."
  }
}

pub view CarpenterSwitch() {
  <label>
    <input
      type="checkbox"
      role="switch"
      checked={carpenter.is_asked}
      disabled={not host.may_bend}
      on.change={carpenter.set_asked(checked)}
    />
    "Ask the carpenter"
  </label>
}

pub view CarpenterAdvice() {
  if carpenter.answer is some(answer) {
    <div class="advice carpenter">
      <p aria-live="polite">{carpenter_report(answer)}</p>
      <button
        class="small"
        disabled={carpenter.pegs.is_empty()}
        on.click={carpenter.make_smallest_bend()}
      >
        "Make the smallest fair bend"
      </button>
    </div>
  }
}

fn carpenter_report(answer: Answer) -> Text {
  match answer {
    :searching => "He's trying every bend…"
    :already_fair => "This table is fair as it is."
    :pegs(pegs) => words.fair_bends(pegs.size)
  }
}

pub view Dial() {
  if butler.fair_aims is some(aims) {
    <g
      class="dial"
      class.sheer={not carpenter.pegs.is_empty()}
      transform={drawing.move_to(host.laid.salt)}
    >
      <circle r={dial_radius + 9.0}/>
      <path d={aims.map(tick).join(" ")}/>
    </g>
  }
}

fn tick(aim: Aim) -> Text {
  direction = angle.step(aim * angle.degree / 10)
  "M {drawing.pairs([direction * dial_radius, direction * (dial_radius + 18.0)])}"
}
