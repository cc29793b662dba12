// Decides which damper goes where.
part plan_spec, plan_proof

import big
import ./cost as costs { Cost, Counts }
import ./job { Cable, Job }
import ./stock { Offers }
import ./trial { Trial, run_all, simulate_mode, try_everything }

// All that was tried on one cable, and what to fit, if anything will do and is in stock. It's kept
// if it's what the cable has already.
pub data Advice { trials: List<Trial>, recommended: Trial?, is_kept: Bool }

// Returns the advice for each of the job's cables.
pub fn make(job: Job) -> List<Advice> {
  claim result.size == job.cables.size

  // A recommended damper gives the required decay, within its stroke, in every mode at every stage.
  claim every index, cable in job.cables {
    if result[index].recommended is some(chosen) {
      every tension in cable.tensions_kn {
        every mode in 1..=job.modes {
          reading = simulate_mode(job, cable, chosen.placement, tension, mode)
          reading.damping_percent >= cable.required_damping_percent
            and reading.stroke_mm <= job.dampers[chosen.placement.damper].stroke_mm
        }
      }
    }
  }

  // It never puts more force on itself or its support than either is rated for.
  claim every index, cable in job.cables {
    if result[index].recommended is some(chosen) {
      every tension in cable.tensions_kn {
        every mode in 1..=job.modes {
          force_kn = simulate_mode(job, cable, chosen.placement, tension, mode).force_kn
          (if job.dampers[chosen.placement.damper].max_force_kn is some(rating) {
            force_kn <= rating
          }) and (if chosen.placement.support?.max_force_kn is some(rating) { force_kn <= rating })
        }
      }
    }
  }

  // Its position and support are a pair that's listed, and the readings that come with it are its
  // own.
  claim every index, cable in job.cables {
    if result[index].recommended is some(chosen) {
      chosen.placement.is_listed(job, cable) and chosen.is_complete(job, cable)
    }
  }

  // A damper is kept only if it's the one that was entered, at that position and on that support.
  // And that one is never recommended as if it were new.
  claim every index, cable in job.cables {
    result[index].is_kept
      == (result[index].recommended is some(chosen) and was_entered(job, cable, chosen))
  }

  // A fitted damper that passes is never moved along its cable, or to another support there.
  claim every index, cable in job.cables { stays_put(job, cable, result[index]) }

  // No more dampers are assigned than are in stock.
  claim every kind, damper in job.dampers {
    result.count(advice => advice.recommended?.placement.damper == kind) <= damper.stock
  }

  // Every damper is tried at every pair of position and support.
  claim every index, cable in job.cables {
    try_everything(result[index].trials, job, cable)
      and every trial in result[index].trials { trial.is_complete(job, cable) }
  }

  // No other choice of the dampers that pass, within the stock, serves more cables.
  claim every kinds: List<Size?> {
    if could_be_fitted(kinds, job, result) {
      kinds.count(given => given is not none)
        <= result.count(advice => advice.recommended is not none)
    }
  }

  // An outcome is what's on each cable after the work. The plan can be carried out, with some
  // failing dampers left up, so that no other outcome serves more cables, or as many and keeps more
  // dampers, or as many of both and strips fewer cables.
  claim any outcome: List<Size?> {
    follows(outcome, job, result) and is_best(outcome, job, result)
  }

  trials = job.cables.map(cable => run_all(job, cable))
  in_stock = job.dampers.map(damper => damper.stock)
  offers =
    List.filled_by(job.cables.size, index => offers_for(job, job.cables[index], trials[index]))
  shares = stock.share_out(offers, in_stock)
  plan = List.filled_by(
    job.cables.size,
    index => advise(job, job.cables[index], trials[index], shares[index]),
  )

  prove follows(shares, job, plan)
  proof is_best_outcome(shares, offers, in_stock, job, plan)
  prove every kinds: List<Size?> {
    if could_be_fitted(kinds, job, plan) {
      kinds.count(given => given is not none)
        <= plan.count(advice => advice.recommended is not none)
    }
  } by {
    serves_most(kinds, shares, job, plan)
  }

  plan
}

// Turns what the sharing gave a cable into advice. It's recommended nothing if it goes without, or
// if all that it was given is its own failing damper, to leave up.
fn advise(job: Job, cable: Cable, trials: [Trial], given: Size?) -> Advice {
  claim identical(result.trials, trials)
  claim result.recommended?.placement.damper
    == if given is some(kind) and has_passing(job, cable, trials, kind) { given } else { none }
  claim if result.recommended is some(chosen) {
    chosen.meets_limits(job, cable) and any trial in trials { identical(trial, chosen) }
  }

  if given is some(kind) and choose(job, cable, trials, kind) is some(chosen) {
    Advice { trials, recommended: chosen, is_kept: chosen.placement.is_fitted(job, cable) }
  } else {
    Advice { trials, recommended: none, is_kept: false }
  }
}

// Returns where this kind of damper would go: where it's fitted, if it passes there, or else where
// it does best.
fn choose(job: Job, cable: Cable, trials: [Trial], kind: Size) -> Trial? {
  claim (result is not none) == has_passing(job, cable, trials, kind)

  in_place = trials.first_where(trial => {
    trial.placement.damper == kind
      and trial.placement.is_fitted(job, cable)
      and trial.passes(job, cable)
  })

  in_place else best_passing(job, cable, trials, kind)
}

// Of the trials that this kind of damper passes, returns the one whose slowest decay is fastest, or
// the first of them in a tie.
pub fn best_passing(job: Job, cable: Cable, trials: [Trial], kind: Size) -> Trial? {
  claim (result is not none) == has_passing(job, cable, trials, kind)

  trials
    .filter(trial => trial.placement.damper == kind and trial.passes(job, cable))
    .max_by(trial => trial.least_damping_percent())
}

fn offers_for(job: Job, cable: Cable, trials: [Trial]) -> Offers {
  claim are_true_offers(result, job, cable, trials)

  Offers {
    by_kind: List.filled_by(job.dampers.size, kind => offer_for(job, cable, trials, kind)),
    going_without: Cost { left_out: 1, stripped: Int(cable.fitted is not none) },
  }
}

// A damper that passes costs a trip, unless it's kept, and the share of its damping that the cable
// needs. One that doesn't can only be left up where it's fitted. That takes it from the stock
// without serving the cable, but saves stripping it.
fn offer_for(job: Job, cable: Cable, trials: [Trial], kind: Size) -> Cost? {
  chosen = choose(job, cable, trials, kind) else {
    return if cable.fitted?.damper == job.dampers[kind].name { Cost { left_out: 1 } } else { none }
  }

  Cost {
    trips: Int(not chosen.placement.is_fitted(job, cable)),
    needed_share: in_whole_units(cable.required_damping_percent / chosen.least_damping_percent()),
  }
}

// Returns a share in units of 2^-96, so that totals are exact. Nothing is rounded off, since the
// least share is 1e-9% of 100%, and a float that large is a multiple of 2^-89.
fn in_whole_units(share: F64) -> i128 {
  big.Integer.from_float(share.ldexp(96))?.to_i128() else panic("a share is at most 1")
}
