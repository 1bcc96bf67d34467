import ../testing/days { march }
import ../testing/samples { advised_case, neem_on }

test "the callback is timed from the day the farmer acted, and not from either call" {
  var case = advised_case()
  case.record(:acted(march(3)), march(5))
  expect case.due_on == march(10)

  // Ringing early and getting no answer doesn't bring it forward.
  case.record(:no_answer, march(6))
  expect case.due_on == march(10)
  case.record(:no_answer, march(10))
  expect case.due_on == march(11) and case.missed_calls == 2

  // The wait is over, but the farmer can't tell yet.
  case.record(:acted(march(3)), march(11))
  expect case.due_on == march(14) and case.missed_calls == 0
}

test "a result is refused until the last waiting day has passed" {
  var case = advised_case()
  outcome = each(Outcome.helped(march(3)), Outcome.failed(march(3)))
  expect case.record(:ended(outcome), march(9)) fails Refusal.too_early(day) and day == march(10)
  expect case == advised_case()
  case.record(:ended(outcome), march(10))
  expect (case.closure == :solved) == (outcome is :helped(_))
}

test "a farmer can't have acted before the case was opened, or after today" {
  var case = advised_case()
  expect case.record(:ended(:failed(march(0))), march(9)) fails Refusal.acted_too_soon(_)
  future = each(march(10), Date { year: 9999, month: 12, day: 31 })
  expect case.record(:acted(future), march(9)) fails Refusal.acted_in_future
}

test "a callback is set from a day to a year ahead" {
  var case = advised_case()
  expect case.record(:not_yet(march(each(3, 4, 370))), march(4)) fails Refusal.day_out_of_range(
    :adviser
  )
  case.record(:not_yet(march(369)), march(4))
  expect case.due_on == march(369)
}

test "untried advice can be given again, but failed advice can't" {
  var case = advised_case()
  case.record(:ended(:not_tried(:cost)), march(2))
  case.advise(neem_on(2), march(5))
  case.record(:ended(:failed(march(2))), march(9))
  expect case.advise(neem_on(9), march(12)) fails Refusal.failed_before
}

test "advice can be taken back only until it's been tried" {
  var case = advised_case()
  case.record(:acted(march(2)), march(2))
  expect case.withdraw(march(2)) fails Refusal.already_tried
  case.record(:not_yet(march(5)), march(2))
  expect case.withdraw(march(2)) == neem_on(1)
  expect case.stage is :needs_advice and case.attempts.is_empty()
}
