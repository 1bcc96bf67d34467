// One piece of advice to one farmer, and what came of it.
import time { Date, days_between }
import ../../share/barriers { Barrier }
import ../../share/calendar
import ../../share/names
import ./advice_book { Guidance }

// This has its own copy of the guidance, so editing the book can't change what a farmer was told.
pub data Advice { recommendation_id: Text, guidance: Guidance, given_on: Date }

// A result can't be written without the day that the farmer acted, so untried advice can't have
// one.
pub type Outcome = helped(acted_on: Date) | failed(acted_on: Date) | not_tried(Barrier)

pub data Attempt { advice: Advice, outcome: Outcome, recorded_on: Date }
  where is_timely(advice, outcome, recorded_on)

pub fn is_timely(advice: Advice, outcome: Outcome, recorded_on: Date) -> Bool {
  match outcome {
    :helped(acted_on) | :failed(acted_on) =>
      days_between(acted_on, recorded_on) >= advice.guidance.wait_days
    :not_tried(_) => true
  }
}

// The first day on which a result can be recorded.
pub fn Advice.result_day(self, acted_on: Date) -> Date {
  calendar.result_day(acted_on, @guidance.wait_days)
    else panic("a day acted is far from the calendar's end")
}

// A senior can retitle an entry and give its title to another. Both are then this advice.
pub fn Advice.is_same_as(self, recommendation_id: Str, title: Str) -> Bool {
  @recommendation_id == recommendation_id or names.key(@guidance.title) == names.key(title)
}

pub fn has_failed(attempts: [Attempt], recommendation_id: Str, title: Str) -> Bool {
  claim result == any attempt in attempts {
    attempt.advice.is_same_as(recommendation_id, title) and attempt.outcome is :failed(_)
  }

  attempts.any(it => it.outcome is :failed(_) and it.advice.is_same_as(recommendation_id, title))
}
