// Gets the weights from the Python module. fitter.py answers the port.
import grants
import tasks
import time
import ./readings { Swe }
import ./weights { Weight, are_valid }

// Of the archive's `visits`, the weights were fitted on `visits_used`.
pub data Fit { weights: List<Weight>, visits: Size, visits_used: Size }

// A visit has only its good readings, and none of a pillow that's excluded.
pub data Visit { date: time.Date, course: Swe?, readings: Map<Text, Swe> }

// One winter's visits, in order of date, and the fit on all the other winters, if they give one.
pub data Winter { visits: List<Visit>, fit_of_others: Fit? }

// The archive can't be read, or has too little in it.
pub data BadArchive { message: Text }

// The module's answer was refused, or it gave none, as when it crashes.
pub data NoValidWeights {}

fn is_acceptable(answer: Fit, excluded: [Text]) -> Bool {
  are_valid(answer.weights)
    and 1 <= answer.visits_used <= answer.visits
    and answer.weights.all(weight => weight.is_excluded == excluded.has(weight.pillow))
    and excluded.all(pillow => answer.weights.any(weight => weight.pillow == pillow))
}

fn are_acceptable(winters: [Winter], excluded: [Text]) -> Bool {
  all_visits = winters.sum(winter => winter.visits.size)
  winters.all(winter => {
    answer = winter.fit_of_others else return true
    is_acceptable(answer, excluded) and answer.visits == all_visits - winter.visits.size
  })
}

pub spec fn have_valid_weights(winters: [Winter]) -> Bool {
  opaque
  every winter in winters {
    if winter.fit_of_others is some(answer) { are_valid(answer.weights) }
  }
}

pub port Fitter {
  fit(archive: grants.Readable, excluded: [Text]) readonly within forever
    -> ok(Fit) | failed(BadArchive)
    guarded claim if result is :ok(answer) { is_acceptable(answer, excluded) }

  fit_winters(archive: grants.Readable, excluded: [Text]) readonly within forever
    -> ok(List<Winter>) | failed(BadArchive)
    guarded claim if result is :ok(winters) { are_acceptable(winters, excluded) }
}

// Makes one call of the port. Each operation's reply has a type of its own, so `call` has to take
// the answer out of it, or return none if it has none.
fn ask<T: Copy + Owned>(call: concurrent fn() -> T? fails BadArchive) -> T {
  // An answer that breaks the guarded claim is a panic, and so is a crash in Python.
  answer = tasks.isolated(call) catch tasks.StopReport(_) { none }
  answer else fail NoValidWeights {}
}

pub fn fit(archive: grants.Readable, excluded: [Text]) -> Fit {
  // Whatever the module does, no other weights get past this function.
  claim if succeeds {
    result.weights.all(weight => weight.parts >= 0)
      and result.weights.sum(weight => weight.parts) == 10_000
      and result.weights.all(weight => not weight.is_set_aside or weight.parts == 0)
      and result.weights.all_distinct(weight => weight.pillow)
      and 1 <= result.visits_used <= result.visits
  }

  // The pillows that are excluded are just those that were named, and they have no weight.
  claim if succeeds {
    result.weights.all(weight => weight.is_excluded == excluded.has(weight.pillow))
      and excluded.all(
        pillow => result.weights.any(weight => weight.pillow == pillow and weight.parts == 0)
      )
  }

  // The fit is the module's own answer, unchanged.
  claim if succeeds {
    any Fitter.fit(_, _) returned :ok(answer) { result == answer }
  }

  ask(() => match Fitter.fit(archive, excluded) {
    :ok(answer) => some(answer)
    :failed(problem) => fail problem
    else => none
  })
}

// Returns all of the archive's winters, earliest first.
pub fn fit_winters(archive: grants.Readable, excluded: [Text]) -> List<Winter> {
  // Each winter's fit has passed the same test as today's.
  claim if succeeds {
    every winter in result {
      if winter.fit_of_others is some(answer) { is_acceptable(answer, excluded) }
    }
  }

  claim if succeeds { have_valid_weights(result) }

  claim if succeeds {
    any Fitter.fit_winters(_, _) returned :ok(winters) { identical(result, winters) }
  }

  ask(() => match Fitter.fit_winters(archive, excluded) {
    :ok(winters) => some(winters)
    :failed(problem) => fail problem
    else => none
  })
}
