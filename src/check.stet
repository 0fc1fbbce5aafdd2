// Tries today's pillows on past visits, each with weights that were fitted without its winter.
import time
import ./estimate { Estimate, estimate }
import ./fitter { Fit, Visit, Winter }
import ./readings { Day, Swe }
import ./rounding { Step }
import ./weights { are_valid }

pub table Reason | text: Str {
  no_course      | "no course reading"
  lacks_pillow   | "lacks a pillow used today"
  no_estimate    | "no estimate from other winters"
}

pub data Checked { date: time.Date, course: Swe, found: Estimate }
pub data NotChecked { date: time.Date, reason: Reason }
pub type Outcome = checked(Checked) | not_checked(NotChecked)

// The estimate less the course's reading, in hundredths.
pub fn Checked.error(self) -> Int { @found.swe.units - @course.units }

// A visit's readings, as a day on which only the pillows that are good today reported.
fn replayed(then: Map<Text, Swe>, today: Day) -> Day {
  claim every pillow: Text {
    if today.get(pillow) is some(:good(_)) and then.get(pillow) is some(swe) {
      result.get(pillow) is some(:good(reading)) and reading == swe
    } else {
      not result.has(pillow)
    }
  }

  var day: Day = Map()
  for pillow, swe in then {
    if today.get(pillow) is some(:good(_)) { day[pillow] = :good(swe) }
  }

  day
}

fn outcome_of(
  visit: Visit,
  fit_of_others: Fit?,
  today: Day,
  used_today: [Text],
  step: Step,
) -> Outcome {
  proved require if fit_of_others is some(fit) { are_valid(fit.weights) }

  spec has_todays_pillows = used_today.all(pillow => visit.readings.has(pillow))
  spec can_estimate = fit_of_others is some(fit)
    and fit.weights.any(
      weight => weight.parts > 0
        and visit.readings.has(weight.pillow)
        and today.get(weight.pillow) is some(:good(_))
    )

  // A visit is checked unless a reason applies, and then the first is given.
  claim (result is :checked(_))
    == (visit.course is not none and has_todays_pillows and can_estimate)
  claim if result is :not_checked(skipped) {
    skipped.date == visit.date and match skipped.reason {
      :no_course => visit.course is none
      :lacks_pillow => visit.course is not none and not has_todays_pillows
      :no_estimate => visit.course is not none and has_todays_pillows
    }
  }

  // Its estimate is the usual one, from the other winters' weights and its own pillow readings,
  // and is rounded as today's is.
  claim if result is :checked(checked) {
    checked.date == visit.date
      and visit.course == checked.course
      and fit_of_others is some(fit)
      and estimate(fit.weights, replayed(visit.readings, today)) is some(found)
      and checked.found == rounding.to_step(found, step)
  }

  // A check never gains from a pillow that today's estimate couldn't have used.
  claim if result is :checked(checked) {
    every share in checked.found.shares {
      today.get(share.pillow) is some(:good(_))
        and visit.readings.get(share.pillow) == share.reading
    }
  }

  // Whatever the step, its estimate lies between the readings that it used.
  claim if result is :checked(checked) {
    rounding.is_between_readings(checked.found.swe.units, checked.found.shares)
  }

  date = visit.date
  course = visit.course else return :not_checked(NotChecked { date, reason: :no_course })
  if used_today.any(pillow => not visit.readings.has(pillow)) {
    return :not_checked(NotChecked { date, reason: :lacks_pillow })
  }

  if fit_of_others is some(fit)
      and estimate(fit.weights, replayed(visit.readings, today)) is some(found) {
    return :checked(Checked { date, course, found: rounding.to_step(found, step) })
  }

  :not_checked(NotChecked { date, reason: :no_estimate })
}

// Returns an outcome for each visit, in the same order. `used_today` names the pillows that have a
// share in today's estimate.
pub fn try_visits(winters: [Winter], today: Day, used_today: [Text], step: Step) -> List<Outcome> {
  proved require fitter.have_valid_weights(winters)

  // Each visit is tried, with the fit that came with its own winter.
  claim result.size == winters.sum(winter => winter.visits.size)
  claim every winter in winters {
    every visit in winter.visits {
      result.any(
        outcome => identical(
          outcome,
          outcome_of(visit, winter.fit_of_others, today, used_today, step),
        )
      )
    }
  }

  winters.flat_map(
    winter => winter.visits.map(
      visit => outcome_of(visit, winter.fit_of_others, today, used_today, step)
    )
  )
}
