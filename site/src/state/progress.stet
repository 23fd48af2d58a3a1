// What's remembered between visits: each table with its history, which dinners have been made fair,
// and their stars.
import storage
import ../rules/dinners { Dinner }
import ../rules/history { History, Step }
import ../rules/plan { Plan, Spot }
import ../rules/resume
import ../rules/standing { Event, Standing }
import ../rules/win { Win }
import ./host

pub const first_plan = Plan {
  shape: :ellipse,
  salt: Spot { x: -40, y: 150 },
  aim: 820,
  guests: 6,
  reach: 90,
  bounces: 48,
}

live saved_table =
  storage.slot<History?>("open-table", none, on.outside_change: host.follow_other_tab(none))

// Each dinner has its own key, so that neither damage nor a save in another tab can cost a second.
live supper =
  storage.slot<History?>("dinner-supper", none, on.outside_change: host.follow_other_tab(:supper))

live corners =
  storage.slot<History?>("dinner-corners", none, on.outside_change: host.follow_other_tab(:corners))

live long =
  storage.slot<History?>("dinner-long", none, on.outside_change: host.follow_other_tab(:long))

live egg =
  storage.slot<History?>("dinner-egg", none, on.outside_change: host.follow_other_tab(:egg))

live stadium =
  storage.slot<History?>("dinner-stadium", none, on.outside_change: host.follow_other_tab(:stadium))

live banquet =
  storage.slot<History?>("dinner-banquet", none, on.outside_change: host.follow_other_tab(:banquet))

live saved_dinners = storage.slot("fair-dinners", List<Dinner>())

live supper_star = storage.slot("star-supper", Standing.unhelped, from_text: standing.read)
live corners_star = storage.slot("star-corners", Standing.unhelped, from_text: standing.read)
live long_star = storage.slot("star-long", Standing.unhelped, from_text: standing.read)
live egg_star = storage.slot("star-egg", Standing.unhelped, from_text: standing.read)
live stadium_star = storage.slot("star-stadium", Standing.unhelped, from_text: standing.read)
live banquet_star = storage.slot("star-banquet", Standing.unhelped, from_text: standing.read)

pub live open_table_history = @saved_table.value else History(first_plan)
pub live is_open_table_unsaved = @saved_table.has_failed
pub live fair_dinners = @saved_dinners.value

// A tab in the background can be slow to hear of what another has saved.
pub fn catch_up() { @saved_table.read_again() }

pub fn history_of(dinner: Dinner) -> History {
  saved = match dinner {
    :supper => @supper.value
    :corners => @corners.value
    :long => @long.value
    :egg => @egg.value
    :stadium => @stadium.value
    :banquet => @banquet.value
  }

  resume.history_of(dinner, saved)
}

// This adds to whatever is saved by now, so it can't wipe out another tab's work. The dinner is
// none for the open table.
pub fn save_step(dinner: Dinner?, step: Step) {
  match dinner {
    none => @saved_table.change(saved => {
      var latest = saved else History(first_plan)
      latest.go(step)
      saved = latest
    })
    some(:supper) => @supper.change(it => it = resume.after_step(:supper, it, step))
    some(:corners) => @corners.change(it => it = resume.after_step(:corners, it, step))
    some(:long) => @long.change(it => it = resume.after_step(:long, it, step))
    some(:egg) => @egg.change(it => it = resume.after_step(:egg, it, step))
    some(:stadium) => @stadium.change(it => it = resume.after_step(:stadium, it, step))
    some(:banquet) => @banquet.change(it => it = resume.after_step(:banquet, it, step))
  }
}

pub fn standing_of(dinner: Dinner) -> Standing {
  match dinner {
    :supper => @supper_star.value
    :corners => @corners_star.value
    :long => @long_star.value
    :egg => @egg_star.value
    :stadium => @stadium_star.value
    :banquet => @banquet_star.value
  }
}

pub fn note_fair(win: Win) {
  @saved_dinners.change(it => win.add_to(edit it))
  settle_star(win.dinner, :won(win))
}

// The dinner is none for the open table, which has no star to lose.
pub fn note_help(dinner: Dinner?) {
  if dinner is some(helped) { settle_star(helped, :asked_for_help) }
}

// This goes by what's saved by now, so it sees another tab's help even before that's been heard of.
fn settle_star(dinner: Dinner, event: Event) {
  match dinner {
    :supper => @supper_star.change(it => it = it.after(event))
    :corners => @corners_star.change(it => it = it.after(event))
    :long => @long_star.change(it => it = it.after(event))
    :egg => @egg_star.change(it => it = it.after(event))
    :stadium => @stadium_star.change(it => it = it.after(event))
    :banquet => @banquet_star.change(it => it = it.after(event))
  }
}
