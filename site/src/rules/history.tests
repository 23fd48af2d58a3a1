import ./plan { Spot }

const start = Plan { shape: :egg, salt: Spot { x: -40 }, aim: 0, guests: 6, reach: 90, bounces: 48 }

test "a plan that was saved by itself is read as a history with no steps" (plan: Plan) {
  expect json.decode_saved<History>(json.encode(plan)) == History(plan)
}

test "a history reads back as it was saved" (steps: List<Step>) {
  var history = History(start)
  for step in steps { history.go(step) }
  expect json.decode_saved<History>(json.encode(history)) == history
}

test "Undo goes back a thousand steps, and no further" {
  var history = History(start)
  for aim in 1..=1005 { history.go(:keep(Plan { ..start, aim })) }
  for _ in 0..1000 { history.go(:undo) }
  expect history.plan.aim == 5 and not history.can_undo()
}
