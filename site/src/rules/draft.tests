import ./helpers { edition }
import ./offices { outlook_for }

test "blanks are left out unless they're marked unchanged" {
  var draft = Draft()
  draft.enter([(2, "55")], 20)
  draft.enter([(1, " ")], 20)
  expect draft.figures() == edition(3, [(2, 55)]).figures
  draft.mark_rest_unchanged(outlook_for([100, 100, 100]))
  expect draft.figures() == edition(3, [(0, 96), (1, 80), (2, 55)]).figures
  draft.enter([(0, "9o")], 20)
  expect draft.figures() is none
}

test "a paste that replaces every figure keeps the first day, and one that erases them doesn't" {
  var draft = Draft()
  draft.enter([(9, "5")], 10)
  draft.paste("\n7", [9, 8], 11)
  expect draft.held_since(11) == 10
  draft.paste("1970-01-09\t\n1970-01-08\t", [9, 8], 11)
  draft.enter([(9, "5")], 11)
  expect draft.held_since(11) is none and draft.held_since(12) == 11
}

test "a likely slip is pointed out" {
  newest = outlook_for(List.filled(20, 100)).readings[19]
  expect surprise(newest, 39) == "Lower than before"
  expect surprise(newest, each(40, 160)) is none
  expect surprise(newest, 800) == "Far above what was expected"
}
