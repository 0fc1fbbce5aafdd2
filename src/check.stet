// Tries today's pillows on past visits, each with weights that were fitted without its winter.
import time
import ./estimate { Estimate, estimate }
import ./fitter { Fit, Visit, Winter }
import ./readings { Day, Swe }
import ./weights { are_valid }

pub table Reason | text: Str {
  no_course      | "no course reading"
  lacks_pillow   | "lacks a pillow used today"
  no_estimate    | "no estimate from other winters"
}

pub data Checked { date: time.Date, course: Swe, found: Estimate }
pub data NotChecked { date: time.Date, reason: Reason }
pub type Outcome = checked(Checked) | not_checked(NotChecked)

// The estimate less the course's reading, in hundredths.
pub fn Checked.error(self) -> Int { @found.swe.units - @course.units }

// The visit's readings, as a day on which only the pillows that are good today reported.
fn replayed(visit: Visit, today: Day) -> Day {
  claim every pillow: Text {
    if today.get(pillow) is some(:good(_)) and visit.readings.get(pillow) is some(swe) {
      result.get(pillow) is some(:good(reading)) and reading == swe
    } else {
      not result.has(pillow)
    }
  }

  var day: Day = Map()
  for pillow, swe in visit.readings {
    if today.get(pillow) is some(:good(_)) { day[pillow] = :good(swe) }
  }

  day
}

fn outcome_of(visit: Visit, fit_of_others: Fit?, today: Day, found_today: Estimate) -> Outcome {
  proved require if fit_of_others is some(fit) { are_valid(fit.weights) }

  date = visit.date
  course = visit.course else return :not_checked(NotChecked { date, reason: :no_course })
  if found_today.shares.any(share => not visit.readings.has(share.pillow)) {
    return :not_checked(NotChecked { date, reason: :lacks_pillow })
  }

  if fit_of_others is some(fit) and estimate(fit.weights, replayed(visit, today)) is some(found) {
    return :checked(Checked { date, course, found })
  }

  :not_checked(NotChecked { date, reason: :no_estimate })
}

// Returns an outcome for each visit, in the same order.
pub fn try_visits(winters: [Winter], today: Day, found_today: Estimate) -> List<Outcome> {
  proved require every winter in winters {
    if winter.fit_of_others is some(fit) { are_valid(fit.weights) }
  }

  winters.flat_map(
    winter => winter.visits.map(
      visit => outcome_of(visit, winter.fit_of_others, today, found_today)
    )
  )
}
