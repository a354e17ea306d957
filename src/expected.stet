// How many callbacks a crew would have had, if it did as well as the whole company on each cause.
import ./tally { Counts }
import ./work { Cause }

pub type Callbacks = Decimal(4)
pub type Weight = Decimal(2)
pub type Ratio = Decimal(2)

// One crew's visits for a cause, beside the company's, which include them.
pub data Caseload { cause: Cause, own: Counts, company: Counts }
  where own.lasted <= company.lasted and own.called_back <= company.called_back

// It's rounded up, so that rounding never counts against a crew.
pub fn Caseload.expected(self) -> Callbacks {
  claim is_expected(result, @own, @company)

  if @company.rated() == 0 { return 0 }
  Callbacks.units(
    (@own.rated() * 10_000).mul_div(@company.called_back, @company.rated(), :ceiling)
      else panic("a share of a number is no larger than the number")
  )
}

// The share of the cause's rated visits that other crews made, since for the rest the crew is only
// being compared with itself. It's rounded up, so that a cause that's shared at all still counts.
pub fn Caseload.weight(self) -> Weight {
  claim is_weight(result, @own, @company)

  if @company.rated() == 0 { return 0 }
  Weight.from_ratio(@company.rated() - @own.rated(), @company.rated(), :ceiling)
    else panic("a share is between 0 and 1")
}

pub type Hundredths = Decimal(2)
pub type Millionths = Decimal(6)

// Callbacks over all of a crew's causes, each times its weight. Nothing is rounded.
pub data Weighted { actual: Hundredths, expected: Millionths, has_weight: Bool }
  where actual >= 0 and expected >= 0

pub data Standing { actual: Size, expected: Callbacks, weighted: Weighted } where expected >= 0

pub fn standing(caseloads: [Caseload]) -> Standing {
  claim result.actual == caseloads.sum(load => load.own.called_back)
  claim result.expected.units == caseloads.sum(load => load.expected().units)
  claim result.weighted.actual.units
    == caseloads.sum(load => load.weight().units * load.own.called_back)
  claim result.weighted.expected.units
    == caseloads.sum(load => load.weight().units * load.expected().units)
  claim result.weighted.has_weight == caseloads.any(load => load.weight() > 0)
  claim result.weighted.has_weight or result.weighted.expected == 0

  // However hard its causes were, a crew that did no worse than the company on any of them isn't
  // shown as having more callbacks than expected.
  claim if caseloads.all(load => is_no_worse(load)) {
    result.actual * 10_000 <= result.expected.units
      and result.weighted.actual.units * 10_000 <= result.weighted.expected.units
  }

  // A crew with a callback always has some expected. If another crew faced that cause too, the
  // ratio's divisor isn't 0. So that crew's ratio is really worked out, and isn't the 1.00 for when
  // nothing came back, which `shared_work_always_has_a_ratio` alone would allow.
  claim if result.actual > 0 { result.expected > 0 }
  claim if caseloads.any(
    load => load.own.called_back > 0 and rated(load.own) < rated(load.company)
  ) {
    result.weighted.expected > 0
  }

  // The ratio fits in its type.
  claim if result.actual <= trillion {
    result.weighted.actual.units <= trillion * result.weighted.expected.units
  }

  nothing = Weighted { actual: 0, expected: 0, has_weight: false }
  var total = Standing { actual: 0, expected: 0, weighted: nothing }
  for load in caseloads {
    (weight, expected) = (load.weight(), load.expected())
    total.actual += load.own.called_back
    total.expected += expected
    total.weighted.actual += Hundredths.units(weight.units * load.own.called_back)
    total.weighted.expected += Millionths.units(weight.units * expected.units)
    if weight > 0 { total.weighted.has_weight = true }
  }

  total
}

// Under 1 is better than the company. It's none if the crew shared no cause with another.
pub fn Standing.ratio(self) -> Ratio? {
  spec actual = @weighted.actual.units
  spec expected = @weighted.expected.units
  claim is_ratio(result, actual, expected, @weighted.has_weight)

  // Rounding never puts a crew on the wrong side of 1.
  claim if result is some(ratio) and actual * 10_000 <= expected { 0 <= ratio <= 1 }
  claim if result is some(ratio) and expected <= actual * 10_000 { ratio >= 1 }

  // If none of its shared causes came back for anyone, it did as well as the company.
  if @weighted.expected == 0 and @weighted.has_weight { return 1.00 }
  Ratio.from_ratio(@weighted.actual.units * 10_000, @weighted.expected.units, :half_even)
}

// ## A crew isn't marked down for being sent to harder blockages

// However a crew's fixes turned out on a cause that it alone faced, its ratio is what it would be
// without that cause.
pub proof fn unshared_work_has_no_effect(caseloads: [Caseload], at: Size) {
  require at < caseloads.size and rated(caseloads[at].own) == rated(caseloads[at].company)
  claim if standing(caseloads) returns whole and standing(caseloads.without(at)) returns rest {
    identical(whole.weighted, rest.weighted) and whole.ratio() == rest.ratio()
  } by {
    prove caseloads[at].weight() == 0

    // So it adds nothing to either sum.
    sum_without(caseloads, at, load => load.weight().units * load.own.called_back)
    sum_without(caseloads, at, load => load.weight().units * load.expected().units)
  }
}

pub proof fn no_worse_is_never_over_one(caseloads: [Caseload]) {
  require caseloads.all(load => is_no_worse(load))
  claim if standing(caseloads).ratio() is some(ratio) { ratio <= 1 }
}

// A crew with no ratio is listed last. That only happens if it has nobody to be compared with.
pub proof fn shared_work_always_has_a_ratio(caseloads: [Caseload]) {
  claim if standing(caseloads) returns whole
      and whole.actual <= trillion
      and whole.ratio() returns ratio {
    (ratio is not none) == caseloads.any(load => rated(load.own) < rated(load.company))
  }
}

// ## The rules in README.md's words

// In units of 0.0001, it's the crew's rated visits times the company's callback rate.
pub spec fn is_expected(callbacks: Callbacks, own: Counts, company: Counts) -> Bool {
  if rated(company) == 0 { return callbacks == 0 }
  exact = rated(own) * 10_000 * company.called_back
  (callbacks.units - 1) * rated(company) < exact <= callbacks.units * rated(company)
}

// In units of 0.01, it's the share of the company's rated visits that weren't the crew's own.
pub spec fn is_weight(weight: Weight, own: Counts, company: Counts) -> Bool {
  if rated(company) == 0 { return weight == 0 }
  exact = (rated(company) - rated(own)) * 100
  (weight.units - 1) * rated(company) < exact <= weight.units * rated(company)
}

const trillion = 1_000_000_000_000

// It's `actual` hundredths over `expected` millionths, to the nearest 0.01. That might not fit in
// its type, but `standing` shows that it would take over a trillion callbacks.
pub spec fn is_ratio(ratio: Ratio?, actual: Int, expected: Int, has_weight: Bool) -> Bool {
  if expected == 0 {
    return if has_weight { ratio == 1.00 } else { ratio is none }
  }

  shown = ratio else return actual > trillion * expected
  expected > 0 and -expected <= 2 * (shown.units * expected - actual * 1_000_000) <= expected
}

pub spec fn rated(counts: Counts) -> Int { counts.lasted + counts.called_back }

spec fn is_no_worse(load: Caseload) -> Bool {
  load.own.called_back * rated(load.company) <= load.company.called_back * rated(load.own)
}
