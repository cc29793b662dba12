// Decides which damper goes where.
import ./job { Cable, Job }
import ./stock
import ./trial { Trial, run_all, simulate_mode }

// All that was tried on one cable, and what to fit, if anything will do and is in stock.
pub data Advice { trials: List<Trial>, recommended: Trial? }

// Returns the advice for each of the job's cables.
pub fn make(job: Job) -> List<Advice> {
  claim result.size == job.cables.size

  // A recommended damper gives the required decay, within its stroke, in every mode at every stage.
  claim every index, cable in job.cables {
    if result[index].recommended is some(chosen) {
      every tension in cable.tensions_kn {
        every mode in 1..=job.modes {
          reading = simulate_mode(job, cable, chosen.placement, tension, mode)
          reading.damping_percent >= cable.required_damping_percent
            and reading.stroke_mm <= job.dampers[chosen.placement.damper].stroke_mm
        }
      }
    }
  }

  // Its clamp can be reached, and the readings that come with it are its own.
  claim every index, cable in job.cables {
    if result[index].recommended is some(chosen) {
      cable.clamp_positions_m.has(chosen.placement.position_m) and chosen.is_complete(job, cable)
    }
  }

  // No more dampers are assigned than are in stock.
  claim every kind, damper in job.dampers {
    result.count(advice => advice.recommended?.placement.damper == kind) <= damper.stock
  }

  trials = job.cables.map(cable => run_all(job, cable))
  offers =
    List.filled_by(job.cables.size, index => offers_for(job, job.cables[index], trials[index]))
  shares = stock.share_out(offers, job.dampers.map(damper => damper.stock))
  List.filled_by(
    job.cables.size,
    index => advise(job, job.cables[index], trials[index], shares[index]),
  )
}

fn advise(job: Job, cable: Cable, trials: [Trial], share: Size?) -> Advice {
  kind = share else return Advice { trials, recommended: none }
  chosen = best_passing(job, cable, trials, kind) else panic("only a kind that passes is offered")
  Advice { trials, recommended: chosen }
}

// Of the positions where this kind of damper passes, returns the one whose slowest decay is
// fastest.
pub fn best_passing(job: Job, cable: Cable, trials: [Trial], kind: Size) -> Trial? {
  trials
    .filter(trial => trial.placement.damper == kind and trial.passes(job, cable))
    .max_by(trial => trial.least_damping_percent())
}

// An offer's cost is the share of its damping that the cable needs, in millionths. So the cheapest
// plan is the one with the most to spare.
fn offers_for(job: Job, cable: Cable, trials: [Trial]) -> stock.Offers {
  List.filled_by(job.dampers.size, kind => {
    best = try best_passing(job, cable, trials, kind)
    needed_share = cable.required_damping_percent / best.least_damping_percent()
    u32((1e6 * needed_share).round().to_int(0, 1_000_000) else panic("the trial passed"))
  })
}
