// The panels for choosing a shape, a party and an aim.
import icons { Icon }
import ../rules/plan { ArmLength, BounceCount, GuestCount, Plan }
import ../rules/shape { Shape }
import ../state/hand
import ../state/host
import ./drawing

pub view ShapePicker() {
  <div class="shapes" role="group" aria-label="Start from a shape">
    for choice in Shape.all {
      fresh = host.plan.reshaped(choice)
      <button
        class="plain"
        aria-pressed={fresh == host.plan}
        on.click={hand.change(host.plan.reshaped(choice))}
      >
        <Thumbnail plan={fresh}/>
        {choice.label}
      </button>
    }
  </div>
}

pub view Thumbnail(plan: Plan) {
  <svg class="thumbnail" viewBox="-460 -340 920 680" aria-hidden="true">
    <path d={drawing.closed_path(shape.curves_through(plan.knots()))}/>
  </svg>
}

pub view MirrorSwitch() {
  <label class="mirror">
    <input
      type="checkbox"
      role="switch"
      checked={hand.is_mirrored}
      disabled={not host.may_bend}
      on.change={hand.set_mirrored(checked)}
    />
    "Mirror my pulls"
  </label>
}

pub view PartySliders() {
  <Slider
    label="Guests"
    low={2}
    high={12}
    amount={host.plan.guests}
    on.slide={hand.steer(Plan { ..host.plan, guests: GuestCount.of(value) else return })}
  />
  <Slider
    label="Reach"
    low={40}
    high={140}
    amount={host.plan.reach}
    on.slide={hand.steer(Plan { ..host.plan, reach: ArmLength.of(value) else return })}
  />
  <Slider
    label="Bounces"
    low={12}
    high={96}
    amount={host.plan.bounces}
    on.slide={hand.steer(Plan { ..host.plan, bounces: BounceCount.of(value) else return })}
  />
}

view Slider(label: Str, low: Int, high: Int, amount: Int, on.slide: Int) {
  live slider = hand.slider(on.slide: on.slide(value))

  // An input that heard both presses and moves would capture the pointer from its own thumb.
  <label class="slider" on.pointermove={@slider.move(event)}>
    <span>{label}</span>
    <input
      type="range"
      aria-label={label}
      min={low}
      max={high}
      value={amount}
      on.input={@slider.ask_for(value)}
      on.pointerdown={@slider.press(event)}
      on.pointerup={@slider.lift(event.id)}
      on.pointercancel={@slider.lose_to_browser()}
      on.touchend={@slider.forget_pointer()}
      on.touchcancel={@slider.forget_pointer()}
      on.keydown={
        keep_arrow_keys(event)
        hand.hold_slider_key(event)
      }
    />
    <span class="amount" aria-hidden="true">"{amount}"</span>
  </label>
}

// The arrow keys turn the aim, unless they're pressed on a control that has its own use for them.
pub fn keep_arrow_keys(event: KeyEvent) {
  if event.key.starts_with("Arrow") { event.stop_propagation() }
}

pub view AimButtons() {
  <div class="aim" role="group" aria-label="Aim">
    <span>"Aim"</span>
    <Turn tenths={-10} label="Turn left 1°"><Icon name={icons.chevrons_left}/></Turn>
    <Turn tenths={-1} label="Turn left 0.1°"><Icon name={icons.chevron_left}/></Turn>
    <span class="bearing">"{drawing.degrees(host.plan.aim)}°"</span>
    <Turn tenths={1} label="Turn right 0.1°"><Icon name={icons.chevron_right}/></Turn>
    <Turn tenths={10} label="Turn right 1°"><Icon name={icons.chevrons_right}/></Turn>
  </div>
}

view Turn(tenths: Int, label: Str, children: view()) {
  <button
    class="icon small"
    aria-label={label}
    data-tip={label}
    disabled={not host.may_aim}
    on.click={hand.change(host.plan.turned(tenths))}
  >
    children()
  </button>
}
