// What's remembered between visits: the open table with its history, and which dinners have been
// made fair.
import storage
import ../rules/dinners { Dinner }
import ../rules/history { History, Step }
import ../rules/plan { Plan, Spot }
import ../rules/win { Win }
import ./host

pub const first_plan = Plan {
  shape: :ellipse,
  salt: Spot { x: -40, y: 150 },
  aim: 820,
  guests: 6,
  reach: 90,
  bounces: 48,
}

live saved_table =
  storage.slot<History?>("open-table", none, on.outside_change: host.follow_other_tab())

live saved_dinners = storage.slot("fair-dinners", List<Dinner>())

pub live open_table = @saved_table.value else History(first_plan)
pub live fair_dinners = @saved_dinners.value

// This adds to whatever is saved by now, so it can't wipe out another tab's work.
pub fn save_step(step: Step) {
  @saved_table.change(saved => {
    var latest = saved else History(first_plan)
    latest.go(step)
    saved = latest
  })
}

pub fn note_fair(win: Win) { @saved_dinners.change(it => win.add_to(edit it)) }
