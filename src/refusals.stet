// What an adviser is told when a case refuses something.
import calls { CallError }
import time { Date }
import ./model/casework { Refusal }

pub fn explain(refusal: Refusal) -> CallError {
  message: Text = match refusal {
    :already_advised => "The farmer already has advice. Record what came of that first."
    :failed_before => "That advice has already failed in this case, so it can't be given again."
    :no_advice => "This case isn't following any advice yet."
    :already_tried => "The farmer has tried this advice, so it can't be taken back."
    :day_out_of_range(:adviser) => "Choose a day to call back, from tomorrow to a year ahead."
    :day_out_of_range(:farmer) => "Choose a day to ring, from tomorrow to 365 days ahead."
    :asked_too_soon(day) =>
      "The result can't show until {spelled(day)}. Choose that day or a later one."
    :acted_too_soon(day) => "The earliest day that they can have acted is {spelled(day)}."
    :acted_in_future => "That day hasn't come. If they only plan to act, choose “Not yet”."
    :too_early(day) => "It's too early for a result. The waiting days end on {spelled(day)}."
  }

  calls.invalid(message)
}

fn spelled(day: Date) -> Text { "{time.month_names[day.month - 1]} {day.day}" }
