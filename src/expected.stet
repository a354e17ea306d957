// How many callbacks a crew would have had, if it did as well as the whole company on each cause.
import ./tally { Counts }
import ./work { Cause }

pub type Callbacks = Decimal(4)
pub type Ratio = Decimal(2)

// One crew's visits for a cause, beside the company's, which include them.
pub data Caseload { cause: Cause, own: Counts, company: Counts }
  where own.lasted <= company.lasted and own.called_back <= company.called_back

// It's rounded up, so that rounding never counts against a crew.
pub fn Caseload.expected(self) -> Callbacks {
  // In units of 0.0001, it's the crew's rated visits times the company's callback rate.
  spec exact = rated(@own) * 10_000 * @company.called_back
  claim if rated(@company) == 0 {
    result == 0
  } else {
    (result.units - 1) * rated(@company) < exact <= result.units * rated(@company)
  }

  if @company.rated() == 0 { return 0 }
  Callbacks.units(
    (@own.rated() * 10_000).mul_div(@company.called_back, @company.rated(), :ceiling)
      else panic("a share of a number is no larger than the number")
  )
}

pub data Standing { actual: Size, expected: Callbacks } where expected >= 0

pub fn standing(caseloads: [Caseload]) -> Standing {
  claim result.actual == caseloads.sum(load => load.own.called_back)
  claim result.expected.units == caseloads.sum(load => load.expected().units)

  // However hard its causes were, a crew that did no worse than the company on any of them isn't
  // shown as having more callbacks than expected.
  claim if caseloads.all(load => is_no_worse(load)) {
    result.actual * 10_000 <= result.expected.units
  }

  // A crew with a callback always has some expected, so it can't escape having a ratio.
  claim if result.actual > 0 { result.expected > 0 }

  var total = Standing { actual: 0, expected: 0 }
  for load in caseloads {
    total.actual += load.own.called_back
    total.expected += load.expected()
  }

  total
}

// Under 1 is better than the company. It's none if no callbacks were expected.
pub fn Standing.ratio(self) -> Ratio? {
  spec actual = @actual * 10_000
  spec expected = @expected.units

  // Far past a trillion callbacks, a ratio might not fit in its type.
  claim if @actual <= 1_000_000_000_000 { (result is none) == (expected == 0) }

  // It's actual over expected callbacks, to the nearest 0.01.
  claim if result is some(ratio) {
    -expected <= 2 * (ratio.units * expected - actual * 100) <= expected
  }

  // Rounding never puts a crew on the wrong side of 1.
  claim if result is some(ratio) and actual <= expected { 0 <= ratio <= 1 }
  claim if result is some(ratio) and expected <= actual { ratio >= 1 }

  Ratio.from_ratio(@actual * 10_000, @expected.units, :half_even)
}

spec fn rated(counts: Counts) -> Int { counts.lasted + counts.called_back }

spec fn is_no_worse(load: Caseload) -> Bool {
  load.own.called_back * rated(load.company) <= load.company.called_back * rated(load.own)
}
