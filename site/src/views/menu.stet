// The choice between the open table and the six dinners.
import icons { Icon }
import widgets/tabs
import ../rules/dinners { Dinner }
import ../state/hand
import ../state/host
import ../state/progress
import ./controls { PartySliders, ShapePicker, Thumbnail }

type Mode = open_table | six_dinners

pub view Menu() {
  live mode: Mode = if host.dinner is none { :open_table } else { :six_dinners }

  <section aria-label="The table and its party">
    <tabs.Tabs
      id="mode"
      aria-label="Mode"
      on.keydown={controls.keep_arrow_keys(event)}
      items={Mode.all}
      selected={@mode}
      on.select={if value != @mode { choose(value) }}
    >
      view label(each) {
        if each == :open_table { "Open table" } else { "Six dinners" }
      }
    </tabs.Tabs>
    <tabs.Panel id="mode" class="choices">
      if host.dinner is some(dinner) {
        <Dinners current={dinner}/>
      } else {
        <ShapePicker/>
        <PartySliders/>
      }
    </tabs.Panel>
  </section>
}

fn choose(mode: Mode) {
  match mode {
    :open_table => hand.go_to_open_table()
    :six_dinners => hand.choose_dinner(
      Dinner.all.first_where(each => not progress.fair_dinners.has(each)) else :supper
    )
  }
}

view Dinners(current: Dinner) {
  <div class="dinners" role="group" aria-label="Dinners">
    for dinner in Dinner.all {
      is_won = progress.fair_dinners.has(dinner)
      has_star = progress.standing_of(dinner) == :starred
      <button
        class="plain"
        aria-label="{dinner.title}{if is_won { ", made fair" } else { "" }}"
        aria-description={if has_star { "It has a star, for being won unaided." } else { none }}
        aria-pressed={dinner == current}
        on.click={hand.choose_dinner(dinner)}
      >
        <Thumbnail plan={dinners.opening(dinner)}/>
        <span class="mark" class.won={is_won}>
          if is_won { <Icon name={icons.check}/> } else { "{Int(dinner) + 1}" }
        </span>
        if has_star { <span class="star"><Icon name={icons.star}/></span> }
      </button>
    }
  </div>
  <div class="story">
    <h2>{current.title}</h2>
    <p>{dinners.story(current)}</p>
  </div>
  <p class="score">
    match progress.fair_dinners.size {
      6 => "All six made fair. You're a perfect host."
      else => "{progress.fair_dinners.size} of 6 made fair"
    }
  </p>
  <p class="unaided">
    "{Dinner.all.count(each => progress.standing_of(each) == :starred)} of 6 unaided"
  </p>
}
