// How many callbacks a crew would have had, if it did as well as the whole company on each cause.
import ./tally { Counts }
import ./work { Cause }

pub type Callbacks = Decimal(4)
pub type Ratio = Decimal(2)

// One crew's visits for a cause, beside the company's, which include them.
pub data Caseload { cause: Cause, own: Counts, company: Counts }
  where own.lasted <= company.lasted and own.called_back <= company.called_back

// It's rounded up, so that rounding never counts against a crew.
pub fn Caseload.expected(self) -> Callbacks {
  claim is_expected(result, @own, @company)

  if @company.rated() == 0 { return 0 }
  Callbacks.units(
    (@own.rated() * 10_000).mul_div(@company.called_back, @company.rated(), :ceiling)
      else panic("a share of a number is no larger than the number")
  )
}

pub data Standing { actual: Size, expected: Callbacks } where expected >= 0

pub fn standing(caseloads: [Caseload]) -> Standing {
  claim result.actual == caseloads.sum(load => load.own.called_back)
  claim result.expected.units == caseloads.sum(load => load.expected().units)

  // However hard its causes were, a crew that did no worse than the company on any of them isn't
  // shown as having more callbacks than expected.
  claim if caseloads.all(load => is_no_worse(load)) {
    result.actual * 10_000 <= result.expected.units
  }

  // A crew with a callback always has some expected, so it can't escape having a ratio.
  claim if result.actual > 0 { result.expected > 0 }

  var total = Standing { actual: 0, expected: 0 }
  for load in caseloads {
    total.actual += load.own.called_back
    total.expected += load.expected()
  }

  total
}

// Under 1 is better than the company. It's none if no callbacks were expected.
pub fn Standing.ratio(self) -> Ratio? {
  claim is_ratio(result, @actual, @expected)

  // Rounding never puts a crew on the wrong side of 1.
  claim if result is some(ratio) and @actual * 10_000 <= @expected.units { 0 <= ratio <= 1 }
  claim if result is some(ratio) and @expected.units <= @actual * 10_000 { ratio >= 1 }

  Ratio.from_ratio(@actual * 10_000, @expected.units, :half_even)
}

// ## A crew isn't marked down for being sent to harder blockages

// However a crew's fixes turned out on a cause that it alone faced, its ratio is what it would be
// without that cause.
pub proof fn unshared_work_has_no_effect(caseloads: [Caseload], at: Size) {
  require at < caseloads.size and rated(caseloads[at].own) == rated(caseloads[at].company)
  claim standing(caseloads).ratio() == standing(caseloads.without(at)).ratio()
}

pub proof fn no_worse_is_never_over_one(caseloads: [Caseload]) {
  require caseloads.all(load => is_no_worse(load))
  claim if standing(caseloads).ratio() is some(ratio) { ratio <= 1 }
}

// ## The rules in README.md's words

// In units of 0.0001, it's the crew's rated visits times the company's callback rate.
pub spec fn is_expected(callbacks: Callbacks, own: Counts, company: Counts) -> Bool {
  if rated(company) == 0 { return callbacks == 0 }
  exact = rated(own) * 10_000 * company.called_back
  (callbacks.units - 1) * rated(company) < exact <= callbacks.units * rated(company)
}

// It's actual over expected callbacks, to the nearest 0.01. Far past a trillion callbacks, that
// might not fit in its type.
pub spec fn is_ratio(ratio: Ratio?, actual: Int, expected: Callbacks) -> Bool {
  shown = ratio else return expected == 0 or actual > 1_000_000_000_000
  expected > 0
    and -expected.units <= 2 * (shown.units * expected.units - actual * 1_000_000) <= expected.units
}

pub spec fn rated(counts: Counts) -> Int { counts.lasted + counts.called_back }

spec fn is_no_worse(load: Caseload) -> Bool {
  load.own.called_back * rated(load.company) <= load.company.called_back * rated(load.own)
}
