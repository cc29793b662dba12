// Why the cheapest sharing is the best plan. Each outcome is a sharing, whose cost counts the same
// drawbacks.
part of plan

// The offers are the cable's possible outcomes, each at the cost of its drawbacks.
spec fn are_true_offers(offers: Offers, job: Job, cable: Cable, trials: [Trial]) -> Bool {
  offers.by_kind.size == job.dampers.size and every given: Size? {
    offers.has(given) == could_be_on(job, cable, trials, given)
      and if offers.has(given) {
        offers.counts(given) == drawbacks_on(job, cable, trials, given)
      }
  }
}

spec fn is_true_problem(offers: [Offers], in_stock: [Size], job: Job, advice: [Advice]) -> Bool {
  offers.size == job.cables.size
    and advice.size == job.cables.size
    and in_stock.size == job.dampers.size
    and (every kind, damper in job.dampers { in_stock[kind] == damper.stock })
    and every index, cable in job.cables {
      are_true_offers(offers[index], job, cable, advice[index].trials)
    }
}

proof fn is_a_sharing(
  outcome: [Size?],
  offers: [Offers],
  in_stock: [Size],
  job: Job,
  advice: [Advice],
) {
  require is_true_problem(offers, in_stock, job, advice)

  claim stock.is_allowed(outcome, offers, in_stock) == is_possible(outcome, job, advice)
  claim if is_possible(outcome, job, advice) {
    stock.total(outcome, offers, offers.size) == drawbacks(outcome, job, advice, outcome.size)
  }

  if is_possible(outcome, job, advice) { adds_up(outcome, offers, job, advice, offers.size) }
}

proof fn adds_up(outcome: [Size?], offers: [Offers], job: Job, advice: [Advice], cables: Int) {
  require 0 <= cables <= job.cables.size, outcome.size == job.cables.size
  require offers.size == outcome.size, advice.size == outcome.size
  require every index, cable in job.cables {
    offers[index].counts(outcome[index])
      == drawbacks_on(job, cable, advice[index].trials, outcome[index])
  }

  claim stock.total(outcome, offers, cables) == drawbacks(outcome, job, advice, cables)

  if cables > 0 { adds_up(outcome, offers, job, advice, cables - 1) }
}

proof fn is_best_outcome(
  outcome: List<Size?>,
  offers: [Offers],
  in_stock: [Size],
  job: Job,
  advice: [Advice],
) {
  require is_true_problem(offers, in_stock, job, advice)
  require stock.is_cheapest(outcome, offers, in_stock)

  claim is_best(outcome, job, advice)

  is_a_sharing(outcome, offers, in_stock, job, advice)
  prove every other: List<Size?> {
    if is_possible(other, job, advice) {
      drawbacks(outcome, job, advice, outcome.size) <= drawbacks(other, job, advice, other.size)
    }
  } by {
    is_a_sharing(other, offers, in_stock, job, advice)
  }
}

proof fn serves_most(kinds: List<Size?>, outcome: [Size?], job: Job, advice: [Advice]) {
  require is_best(outcome, job, advice), follows(outcome, job, advice)
  require could_be_fitted(kinds, job, advice)

  claim kinds.count(given => given is not none)
    <= advice.count(each => each.recommended is not none)

  counts_left_out(kinds, outcome, job, advice, kinds.size)
}

proof fn counts_left_out(
  kinds: [Size?],
  outcome: [Size?],
  job: Job,
  advice: [Advice],
  cables: Int,
) {
  require could_be_fitted(kinds, job, advice), follows(outcome, job, advice)
  require 0 <= cables <= kinds.size

  claim drawbacks(kinds, job, advice, cables).left_out
    == cables - kinds[..cables].count(given => given is not none)
  claim drawbacks(outcome, job, advice, cables).left_out
    == cables - advice[..cables].count(each => each.recommended is not none)

  if cables > 0 { counts_left_out(kinds, outcome, job, advice, cables - 1) }
}
