// How good the village's plan is, and the best that it has ever been.
import ./lanes { Lanes }
import ./survey { Survey }

pub type Trend = raised | lowered | unchanged

pub const most_stars = 3
const average_for_two_stars = 35
const average_for_three_stars = 27

// A plan only counts, and earns stars, if every house is on a lane.
fn stars_for(plan: Survey) -> Int {
  if plan.left_out > 0 { return 0 }
  if plan.steps <= average_for_three_stars * plan.houses { return 3 }
  if plan.steps <= average_for_two_stars * plan.houses { 2 } else { 1 }
}

pub table next_star_needs(stars: Int) -> Text {
  0    => "Next star: every house on a lane."
  1    => "Next star: every house, at {average_for_two_stars} or less."
  2    => "Next star: every house, at {average_for_three_stars} or less."
  else => "That's all three stars!"
}

pub data Best { lanes: Lanes, survey: Survey }

pub type Score {
  pub readonly now: Survey = Survey {},
  before_edit: Survey = Survey {},
  pub readonly best: Best? = none,
}

pub fn Score.new() -> Score { Score {} }

// Surveys the lanes after an edit. If that `goes_on` from the last one, the two count as one.
pub fn Score.keep_up_with(edit self, lanes: Lanes, goes_on: Bool = false) {
  if not goes_on { @before_edit = @now }
  @now = survey.of(lanes)
  @consider(lanes, copy @now)
}

// Hears of a plan that the village had before a reload, or in another tab.
pub fn Score.remember(edit self, lanes: Lanes) { @consider(lanes, survey.of(lanes)) }

// Every plan that counts has the same houses, so the lower sum is the lower average.
fn Score.consider(edit self, lanes: Lanes, found: Survey) {
  if stars_for(found) == 0 { return }
  if @best is some(best) and best.survey.steps <= found.steps { return }
  @best = Best { lanes, survey: found }
}

// The stars are those of the best plan, so they need no record of their own.
pub fn Score.stars(self) -> Int { stars_for(@best?.survey else return 0) }

// What the latest edit did to the exact average, if there was one both before and after it.
pub fn Score.trend(self) -> Trend? {
  if @now.houses == 0 or @before_edit.houses == 0 { return none }
  rise = @now.steps * @before_edit.houses - @before_edit.steps * @now.houses
  if rise > 0 { :raised } else if rise < 0 { :lowered } else { :unchanged }
}
