// What's remembered between visits: each table with its history, which dinners have been made fair,
// and their stars.
import storage
import ../rules/dinners { Dinner }
import ../rules/history { History, Step }
import ../rules/plan { Plan, Spot }
import ../rules/resume
import ../rules/standing { Event, Standing }
import ../rules/win { Win }
import ./host

pub const first_plan = Plan {
  shape: :ellipse,
  salt: Spot { x: -40, y: 150 },
  aim: 820,
  guests: 6,
  reach: 90,
  bounces: 48,
}

live saved_table =
  storage.slot<History?>("open-table", none, on.outside_change: host.follow_other_tab(none))

live saved_dinners = storage.slot("fair-dinners", List<Dinner>())

pub live open_table_history = @saved_table.value else History(first_plan)
pub live is_open_table_unsaved = @saved_table.has_failed
pub live fair_dinners = @saved_dinners.value

// A tab in the background can be slow to hear of what another has saved.
pub fn catch_up() { @saved_table.read_again() }

pub fn history_of(dinner: Dinner) -> History {
  read_slots(dinner, (saved, _) => resume.history_of(dinner, saved))
}

pub fn standing_of(dinner: Dinner) -> Standing { read_slots(dinner, (_, saved) => saved) }

// This adds to whatever is saved by now, so it can't wipe out another tab's work. The dinner is
// none for the open table.
pub fn save_step(dinner: Dinner?, step: Step) {
  if dinner is some(played) {
    write_slots(played, :step(step))
  } else {
    @saved_table.change(saved => {
      var latest = saved else History(first_plan)
      latest.go(step)
      saved = latest
    })
  }
}

pub fn note_fair(win: Win) {
  @saved_dinners.change(it => win.add_to(edit it))
  write_slots(win.dinner, :star(:won(win)))
}

// The dinner is none for the open table, which has no star to lose.
pub fn note_help(dinner: Dinner?) {
  if dinner is some(helped) { write_slots(helped, :star(:asked_for_help)) }
}

// Each dinner has its own keys, so that neither damage nor a save in another tab can cost a second.
// A helper could make these slots, but the compiler would then stop guarding their keys, and could
// no longer check that rolling on saves nothing.
live supper =
  storage.slot<History?>("dinner-supper", none, on.outside_change: host.follow_other_tab(:supper))

live supper_star = storage.slot("star-supper", Standing.unhelped, from_text: standing.read)

live corners =
  storage.slot<History?>("dinner-corners", none, on.outside_change: host.follow_other_tab(:corners))

live corners_star = storage.slot("star-corners", Standing.unhelped, from_text: standing.read)

live long =
  storage.slot<History?>("dinner-long", none, on.outside_change: host.follow_other_tab(:long))

live long_star = storage.slot("star-long", Standing.unhelped, from_text: standing.read)

live egg =
  storage.slot<History?>("dinner-egg", none, on.outside_change: host.follow_other_tab(:egg))

live egg_star = storage.slot("star-egg", Standing.unhelped, from_text: standing.read)

live stadium =
  storage.slot<History?>("dinner-stadium", none, on.outside_change: host.follow_other_tab(:stadium))

live stadium_star = storage.slot("star-stadium", Standing.unhelped, from_text: standing.read)

live banquet =
  storage.slot<History?>("dinner-banquet", none, on.outside_change: host.follow_other_tab(:banquet))

live banquet_star = storage.slot("star-banquet", Standing.unhelped, from_text: standing.read)

// A slot can't be put in a list, returned or given to a closure, so it takes one match to read them
// and one to write them. resuming.tests checks every arm of both against its keys.
fn read_slots<T: Owned>(dinner: Dinner, pick: fn(History?, Standing) -> T) -> T {
  match dinner {
    :supper => pick(@supper.value, @supper_star.value)
    :corners => pick(@corners.value, @corners_star.value)
    :long => pick(@long.value, @long_star.value)
    :egg => pick(@egg.value, @egg_star.value)
    :stadium => pick(@stadium.value, @stadium_star.value)
    :banquet => pick(@banquet.value, @banquet_star.value)
  }
}

fn write_slots(dinner: Dinner, entry: Entry) {
  match dinner {
    :supper => write(dinner, entry, @supper, @supper_star)
    :corners => write(dinner, entry, @corners, @corners_star)
    :long => write(dinner, entry, @long, @long_star)
    :egg => write(dinner, entry, @egg, @egg_star)
    :stadium => write(dinner, entry, @stadium, @stadium_star)
    :banquet => write(dinner, entry, @banquet, @banquet_star)
  }
}

type Entry = step(Step) | star(Event)

// This goes by what's saved by now, so it sees another tab's step or help even before that's been
// heard of.
fn write(
  dinner: Dinner,
  entry: Entry,
  history: storage.slot<History?>,
  star: storage.slot<Standing>,
) {
  match entry {
    :step(step) => history.change(it => it = resume.after_step(dinner, it, step))
    :star(event) => star.change(it => it = it.after(event))
  }
}
