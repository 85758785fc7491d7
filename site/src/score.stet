// How good the village's plan is, and the best that it has ever been.
import ./lanes { Lanes }
import ./survey { Survey, has_lower_average, is_survey_of }

pub type Trend = raised | lowered | unchanged

pub const most_stars = 3
const average_for_two_stars = 35
const average_for_three_stars = 27

// A plan only counts, and earns stars, if every house is on a lane.
pub fn counts(plan: Survey) -> Bool { plan.left_out == 0 and plan.houses > 0 }

fn stars_for(plan: Survey) -> Int {
  // These are README.md's numbers, written out so that the limits don't come from the code.
  claim 0 <= result <= 3 and (result >= 1) == counts(plan)
  claim (result >= 2) == (counts(plan) and plan.steps <= 35 * plan.houses)
  claim (result == 3) == (counts(plan) and plan.steps <= 27 * plan.houses)

  if not counts(plan) { return 0 }
  if plan.steps <= average_for_three_stars * plan.houses { return 3 }
  if plan.steps <= average_for_two_stars * plan.houses { 2 } else { 1 }
}

pub table next_star_needs(stars: Int) -> Text {
  0    => "Next star: every house on a lane."
  1    => "Next star: every house, at {average_for_two_stars} or less."
  2    => "Next star: every house, at {average_for_three_stars} or less."
  else => "That's all three stars!"
}

pub data Best { lanes: Lanes, survey: Survey }

pub type Score {
  pub readonly now: Survey = Survey {},
  before_edit: Survey = Survey {},
  pub readonly best: Best? = none,
}
  claim if @best is some(best) {
    is_survey_of(best.survey, best.lanes) and counts(best.survey)
  }
  claim every method { is_no_worse(self, old self) }

// No star has been lost, and the best plan has only made way for one with a lower average.
pub spec fn is_no_worse(after: Score, before: Score) -> Bool {
  after.stars() >= before.stars()
    and if before.best is some(was) {
      after.best is some(now) and (identical(now, was) or has_lower_average(now.survey, was.survey))
    }
}

// These lanes have been surveyed, and if they count, the best is at least as good.
pub spec fn Score.is_up_to_date(self, lanes: Lanes) -> Bool {
  is_survey_of(@now, lanes)
    and if counts(@now) {
      @best is some(best) and not has_lower_average(@now, best.survey)
    }
}

pub fn Score.new() -> Score { Score {} }

// Surveys the lanes after an edit. If that `goes_on` from the last one, the two count as one.
pub fn Score.keep_up_with(edit self, lanes: Lanes, goes_on: Bool = false) {
  claim @is_up_to_date(lanes)
  claim identical(@best, old @best) or (@best is some(best) and identical(best.lanes, lanes))

  if not goes_on { @before_edit = @now }
  @now = survey.of(lanes)
  @consider(lanes, copy @now)
}

// Hears of a plan that the village had before a reload, or in another tab.
pub fn Score.remember(edit self, lanes: Lanes) { @consider(lanes, survey.of(lanes)) }

fn Score.consider(edit self, lanes: Lanes, found: Survey) {
  proved require is_survey_of(found, lanes)

  if not counts(found) { return }
  if @best is some(best) and not found.is_lower_than(best.survey) { return }
  @best = Best { lanes, survey: found }
}

// The stars are those of the best plan, so they need no record of their own.
pub fn Score.stars(self) -> Int { stars_for(@best?.survey else return 0) }

// What the latest edit did to the exact average, if there was one both before and after it.
pub fn Score.trend(self) -> Trend? {
  if @now.houses == 0 or @before_edit.houses == 0 { return none }
  if @now.is_lower_than(@before_edit) { return :lowered }
  if @before_edit.is_lower_than(@now) { :raised } else { :unchanged }
}
