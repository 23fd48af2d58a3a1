// The table as the host has it now.
import ../rules/plan { Plan, Spot }
import ../rules/setting { Setting }

const first_plan = Plan {
  shape: :ellipse,
  salt: Spot { x: -40, y: 150 },
  aim: 820,
  guests: 6,
  reach: 90,
  bounces: 48,
}

pub var laid = Setting.of(first_plan) catch _ { panic("the first table is refused") }
pub live plan = @laid.plan
pub live outcome = @laid.pass_salt(@plan.aim)
