// The carpenter tries every bend, and pegs the ones that would make dinner fair.
import worker
import ../rules/bends { Peg, Question }
import ../rules/plan { Plan }
import ../rules/shape { Handle, handle_count }
import ./hand
import ./host
import ./progress

// A job is small, so that little work is wasted when the table changes.
const bends_a_job = 32

pub type Answer = searching | already_fair | pegs(List<Peg>)

data Survey { of: Question, answer: Answer }

pub var is_asked = false
var survey: Survey? = none

// Until a handle is let go, he goes by the table that it was picked up from.
live question = Question {
  dinner: host.dinner,
  plan: if hand.dragged is some(:handle(_)) {
    Plan { ..host.plan, pulls: host.kept.pulls }
  } else {
    host.plan
  },
  is_mirrored: hand.is_mirrored,
}

// This is none unless he's asked, and is never about another question.
pub live answer: Answer? = if not @is_asked {
  none
} else if @survey is some(survey) and survey.of == @question {
  survey.answer
} else {
  Answer.searching
}

pub live pegs: List<Peg> = if @answer is some(:pegs(found)) { found } else { [] }

pub live shown_pegs = if hand.dragged is some(:handle(held)) {
  @pegs.filter(peg => peg.handle == held)
} else {
  @pegs
}

tested claim every peg in @pegs { peg.question == @question }

pub fn set_asked(is_on: Bool) {
  if is_on { progress.note_help(host.dinner) }
  @is_asked = is_on
}

pub fn make_smallest_bend() {
  peg = bends.smallest(@pegs) else return
  hand.change(peg.plan)
}

task take_question {
  run while @is_asked
  restart on @question

  @survey = Survey { of: @question, answer: :searching }
}

// This isn't restarted at each change, since that would end its workers, and new ones are slow.
task try_every_bend {
  run while @is_asked

  loop {
    await until @survey?.answer is some(:searching)
    asked = @survey?.of else continue
    found = await search(asked) else continue
    if @survey?.of == asked { @survey = Survey { of: asked, answer: found } }
  }
}

// This gives up, and returns none, if the question changes meanwhile.
fn search(asked: Question) -> Answer? {
  // His search neither lays a table nor saves a step.
  claim never uses Storage.set
  claim host.try_out never called

  if asked.is_fair_unbent() { return :already_fair }

  // He lets a drag come to rest first.
  await sleep(100ms)
  handles = List.filled_by(handle_count, i => Handle(i))
  var found = List<Peg>()
  for share in await all_of(handles, handle => await search_handle(asked, handle)) {
    found.extend(try share)
  }

  :pegs(found)
}

fn search_handle(asked: Question, handle: Handle) -> List<Peg>? {
  var found = List<Peg>()
  for few in bends.offsets.chunks(bends_a_job) {
    if @survey?.of != asked { return none }

    if await worker.run(() => asked.pegs_of(handle, few)) is some(fair) {
      found.extend(fair)
    } else {
      // A worker's script can't be loaded if the page has gone offline, so he works between events.
      await sleep(1ms)
      found.append(asked.pegs_of(handle, few))
    }
  }

  found
}
