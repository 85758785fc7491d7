// How good the village's plan is.
import ./lanes { Lanes }
import ./survey { Survey }

pub type Trend = raised | lowered | unchanged

pub type Score { pub readonly now: Survey = Survey {}, before_edit: Survey = Survey {} }

pub fn Score.new() -> Score { Score {} }

// Surveys the lanes after an edit. If that `goes_on` from the last one, the two count as one.
pub fn Score.keep_up_with(edit self, lanes: Lanes, goes_on: Bool = false) {
  if not goes_on { @before_edit = @now }
  @now = survey.of(lanes)
}

// What the latest edit did to the exact average, if there was one both before and after it.
pub fn Score.trend(self) -> Trend? {
  if @now.houses == 0 or @before_edit.houses == 0 { return none }
  rise = @now.steps * @before_edit.houses - @before_edit.steps * @now.houses
  if rise > 0 { :raised } else if rise < 0 { :lowered } else { :unchanged }
}
