// The terms that the claims on `make` use. They're written apart from the code that plans, so that
// one slip can't change both.
part of plan

// `kinds` has a kind of damper or none for each cable.
pub spec fn could_be_fitted(kinds: [Size?], job: Job, advice: [Advice]) -> Bool {
  kinds.size == job.cables.size
    and advice.size == job.cables.size
    and (every index, given in kinds {
      if given is some(kind) {
        has_passing(job, job.cables[index], advice[index].trials, kind)
      }
    })
    and (every kind, damper in job.dampers { kinds.count(given => given == kind) <= damper.stock })
}

pub spec fn has_passing(job: Job, cable: Cable, trials: [Trial], kind: Size) -> Bool {
  any trial in trials {
    trial.placement.damper == kind and trial.meets_limits(job, cable)
  }
}

pub spec fn was_entered(job: Job, cable: Cable, trial: Trial) -> Bool {
  cable.fitted is some(fitted)
    and job.dampers.get(trial.placement.damper)?.name == fitted.damper
    and trial.placement.position_m == fitted.clamp_position_m
    and (trial.placement.support?.name else "rigid") == (fitted.support else "rigid")
}

// If what's fitted passes, and the cable gets that kind of damper, then it's kept.
pub spec fn stays_put(job: Job, cable: Cable, advice: Advice) -> Bool {
  advice.is_kept or not any trial in advice.trials {
    was_entered(job, cable, trial)
      and trial.meets_limits(job, cable)
      and advice.recommended?.placement.damper == trial.placement.damper
  }
}

// An outcome has the kind of damper that's on each cable after the work, or none if it's bare. That
// damper passes, or else it's the cable's own, left up. Either way it's one of the stock.
pub spec fn is_possible(outcome: [Size?], job: Job, advice: [Advice]) -> Bool {
  outcome.size == job.cables.size
    and advice.size == job.cables.size
    and (every index, cable in job.cables {
      could_be_on(job, cable, advice[index].trials, outcome[index])
    })
    and every kind, damper in job.dampers { outcome.count(given => given == kind) <= damper.stock }
}

spec fn could_be_on(job: Job, cable: Cable, trials: [Trial], given: Size?) -> Bool {
  kind = given else return true
  kind < job.dampers.size
    and (has_passing(job, cable, trials, kind) or cable.fitted?.damper == job.dampers[kind].name)
}

// The dampers that pass in this outcome are the ones that are recommended.
pub spec fn follows(outcome: [Size?], job: Job, advice: [Advice]) -> Bool {
  outcome.size == job.cables.size
    and advice.size == job.cables.size
    and every index, cable in job.cables {
      is_served =
        outcome[index] is some(kind) and has_passing(job, cable, advice[index].trials, kind)
      advice[index].recommended?.placement.damper == if is_served { outcome[index] } else { none }
    }
}

pub spec fn is_best(outcome: [Size?], job: Job, advice: [Advice]) -> Bool {
  is_possible(outcome, job, advice) and every other: List<Size?> {
    if is_possible(other, job, advice) {
      drawbacks(outcome, job, advice, outcome.size) <= drawbacks(other, job, advice, other.size)
    }
  }
}

// Of the first `cables` cables, counts those that are left out, those that are served without
// keeping their damper, and those that are stripped.
spec fn drawbacks(outcome: [Size?], job: Job, advice: [Advice], cables: Int) -> Counts {
  last = cables - 1
  if not 0 <= last < min(job.cables.size, min(outcome.size, advice.size)) { return Counts {} }
  before = drawbacks(outcome, job, advice, last)
  own = drawbacks_on(job, job.cables[last], advice[last].trials, outcome[last])
  Counts {
    left_out: before.left_out + own.left_out,
    trips: before.trips + own.trips,
    stripped: before.stripped + own.stripped,
  }
}

spec fn drawbacks_on(job: Job, cable: Cable, trials: [Trial], given: Size?) -> Counts {
  kind = given else return Counts { left_out: 1, stripped: Int(cable.fitted is not none) }
  if not has_passing(job, cable, trials, kind) { return Counts { left_out: 1 } }
  Counts { trips: Int(not can_keep(job, cable, trials, kind)) }
}

spec fn can_keep(job: Job, cable: Cable, trials: [Trial], kind: Size) -> Bool {
  any trial in trials {
    trial.placement.damper == kind
      and was_entered(job, cable, trial)
      and trial.meets_limits(job, cable)
  }
}
