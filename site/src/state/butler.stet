// The butler tries every whole degree of aim, and notes which ones would make dinner fair.
import ../rules/plan { Aim, Plan }
import ./hand
import ./host
import ./progress

// He works a little on each frame, so that a drag stays smooth.
const degrees_a_frame = 12

data Survey { of: Plan, fair_aims: List<Aim> }

pub var is_asked = false
var survey: Survey? = none

// Turning the salt doesn't change the answer.
live question = Plan { ..host.plan, aim: 0 }

// This is none until he has an answer for the table as it's laid now.
pub live fair_aims: List<Aim>? = if @is_asked
    and @survey is some(survey)
    and survey.of == @question {
  survey.fair_aims
} else {
  none
}

pub fn set_asked(is_on: Bool) {
  if is_on { progress.note_help(host.dinner) }
  @is_asked = is_on
}

// Turns clockwise to the next fair aim, and goes round again after the last.
pub fn turn_to_fair_aim() {
  aims = @fair_aims else return
  aim = aims.first_where(each => each > host.plan.aim) else aims.first() else return
  hand.change(Plan { ..host.plan, aim })
}

task try_every_aim {
  run while @is_asked
  restart on @question

  var fair = List<Aim>()
  for degree in 0..360 {
    if degree % degrees_a_frame == 0 { _ = await Window.next_frame() }
    if host.laid.pass_salt(degree * 10).verdict == :fair { fair.push(degree * 10) }
  }

  @survey = Survey { of: @question, fair_aims: fair }
}
