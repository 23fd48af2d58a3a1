// What's remembered between visits: the open table, and which dinners have been made fair.
import storage
import ../rules/dinners { Dinner }
import ../rules/plan { Plan }
import ../rules/win { Win }
import ./host

live saved_table =
  storage.slot<Plan?>("open-table", none, on.outside_change: host.follow_other_tab())

live saved_dinners = storage.slot("fair-dinners", List<Dinner>())

pub live open_table = @saved_table.value
pub live fair_dinners = @saved_dinners.value

pub fn save_open_table(plan: Plan) { @saved_table.set(plan) }

pub fn note_fair(win: Win) { @saved_dinners.change(it => win.add_to(edit it)) }
