test "a saved dinner gives way if Undo or Redo would lead outside its rules" {
  dinner = each(Dinner.all)
  start = dinners.opening(dinner)
  var saved = History(start)
  saved.go(:keep(Plan { ..start, guests: 2 }))
  saved.go(each(:undo, :keep(start)))
  expect history_of(dinner, saved) == History(start)
}

test "a dinner keeps its last thousand steps" {
  start = dinners.opening(:supper)
  var saved = History(start)
  for aim in 101..=1100 { saved.go(:keep(Plan { ..start, aim })) }
  saved = after_step(:supper, saved, :keep(start))
  for _ in 0..1000 { saved.go(:undo) }
  expect saved.plan.aim == 101 and not saved.can_undo()
}
