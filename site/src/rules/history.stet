// A table's plan, with the plans that Undo and Redo lead to. Unlike extra/undo's, it can be saved.
import json { Json }
import ./plan { Plan }

// A browser's storage is small, so past this many the oldest step is forgotten.
const most_steps = 1000

pub type Step = keep(Plan) | undo | redo

// Both lists are oldest first.
pub type History { earlier: List<Plan> = [], pub readonly plan: Plan, later: List<Plan> = [] }

// A browser may hold a plan that was saved by itself.
pub History is Json {
  is_saved = true
  version = 2
  fn upgrade(take old: Plan) -> History { History(old) }
}

pub fn History.new(plan: Plan) -> History { History { plan } }

pub fn History.can_undo(self) -> Bool { not @earlier.is_empty() }
pub fn History.can_redo(self) -> Bool { not @later.is_empty() }

pub spec fn History.all(self) -> List<Plan> { @earlier + [@plan] + @later }

// Whether it's the current plan, or one that Undo or Redo leads to.
pub fn History.has(self, plan: Plan) -> Bool {
  claim result == @all().has(plan)

  @earlier.has(plan) or @plan == plan or @later.has(plan)
}

pub fn History.holds_only(self, is_fit: fn(Plan) -> Bool) -> Bool {
  @earlier.all(is_fit) and is_fit(@plan) and @later.all(is_fit)
}

// Puts another plan in place of the current one, which isn't a step.
pub fn History.overwrite(edit self, plan: Plan) { @plan = plan }

pub fn History.go(edit self, step: Step) {
  // Undo and Redo lose no table, and only move one place along the row of them.
  claim if step is not :keep(_) { @all() == old @all() }
  claim if step is :undo { @earlier.size == max(old @earlier.size - 1, 0) }
  claim if step is :redo { @later.size == max(old @later.size - 1, 0) }

  // A new table goes after the one that it replaces, and the 999 before that.
  claim if step is :keep(plan) and plan != old @plan {
    @plan == plan
      and @later.is_empty()
      and @earlier == (old @earlier)[max(old @earlier.size - 999, 0)..] + [old @plan]
  }

  claim if step == :keep(old @plan) { self == old self }

  match step {
    :keep(plan) => if plan != @plan {
      @earlier.remove_range(0, max(@earlier.size + 1 - most_steps, 0))
      @earlier.push(@plan)
      @plan = plan
      @later.clear()
    }
    :undo => if @earlier.pop() is some(plan) {
      @later.insert(0, @plan)
      @plan = plan
    }
    :redo => if @can_redo() {
      @earlier.push(@plan)
      @plan = @later.remove(0)
    }
  }
}
