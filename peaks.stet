// Looks for a bonus at a peak in pay, which striding can pass over. Looking is slow, so each
// paycheck gets only the search that it needs.

import ./bonus { Promise }
import ./money { Cents, whole_rate }
import ./paycheck { Paycheck }
import ./run { Run }
import ./search/bends { close_at_bend }
import ./search/gaps { closes_below, walk_back }
import ./search/walks { close_on_stretch }
import ./stretch
import ./tax { Base }

// Where a paycheck can peak as its bonus grows.
type Peaks =
  // The rates can't take over 100%, so more pay only leaves less by rounding.
  | nowhere
  // High rates can, and then it peaks where the tax on the next cent changes.
  | at_tax_bends
  // The same, but the wages can also leave a bracket and come back to it, which hides its bends.
  | at_hidden_bends
  // A limit can make it peak whatever the rates are, as it does where pay passes a floor.
  | anywhere

fn peaks_of(pay: Paycheck, promise: Promise) -> Peaks {
  if limits_matter(pay, promise) { return :anywhere }
  if not can_peak(pay) { return :nowhere }

  // Near 100%, a second look is very slow, and README.md warns that a bonus can be missed anyway.
  if can_turn_wages(pay) and not saves_nearly_all(pay) { :at_hidden_bends } else { :at_tax_bends }
}

// Looks below `end` for a bonus that meets the target on the way up to a peak.
pub fn find_below(run: Run, end: Cents) -> Cents? {
  require end <= run.most_steps()
  claim never panics
  claim run.is_met_below(result, end)

  match peaks_of(run.pay, run.promise) {
    :nowhere => none
    :at_tax_bends => at_tax_bend(run, end)
    :at_hidden_bends => {
      found = at_tax_bend(run, end)
      at_hidden_bend(run, found else end) else found
    }
    :anywhere => on_any_stretch(run, end)
  }
}

// Tries only where the tax on the next cent changes.
fn at_tax_bend(run: Run, end: Cents) -> Cents? {
  require end <= run.most_steps()
  claim never panics
  claim run.is_met_below(result, end)

  // Pay can peak where a tax changes its rate.
  found = close_at_bend(
    end,
    steps => stretch.of_tables(run.pay, run.paycheck(steps).settle().taxable_wages),
    steps => run.gap(steps),
    run.is_coarse(),
  )

  // It can also peak where a pre-tax deduction moves on from regular pay to the bonus.
  close_at_bend(
    found else end,
    steps => stretch.of_bonus_parts(run.pay, run.paycheck(steps).settle().deductions),
    steps => run.gap(steps),
    run.is_coarse(),
  ) else found
}

// Looks in the brackets that the wages leave and come back to, for a bonus that beats the promise
// by more than rounding (NOTES.md). It's only a second look, since a walk in place of `at_tax_bend`
// would change answers.
fn at_hidden_bend(run: Run, end: Cents) -> Cents? {
  require end <= run.most_steps()
  claim never panics
  claim run.is_met_below(result, end)

  rounding = run.pay.taxes.size + run.pay.deductions.size
  ample = try on_any_stretch(run, end, margin: rounding)
  walk_back(-1, ample, steps => run.gap(steps))
}

// Tries every kind of bend, for a bonus that beats the target by `margin`.
fn on_any_stretch(run: Run, end: Cents, margin: Int = 0) -> Cents? {
  require end <= run.most_steps() and 0 <= margin <= 1 << 57
  claim never panics
  claim closes_below(result, end, steps => run.gap(steps) + margin)

  close_on_stretch(
    end,
    steps => stretch.of_paycheck(run.paycheck(steps)),
    steps => run.gap(steps) + margin,
    run.is_coarse(),
  )
}

// Whether a limit can change what a bonus does toward this promise.
fn limits_matter(pay: Paycheck, promise: Promise) -> Bool {
  has_pre_tax = pay.deductions.any(deduction => not deduction.before_taxes.is_empty())
  pay.deductions.any(deduction => deduction.held_by is not none)
    and (promise is :take_home or has_pre_tax)
}

// Whether the rates can add up to over 100%, so that more pay could leave less.
fn can_peak(pay: Paycheck) -> Bool {
  pay.taxes.sum(tax => i128(tax.highest_rate()))
      + pay.deductions.sum(deduction => i128(deduction.highest_rate()))
    > whole_rate
}

// Whether, with no limits, a bonus can take the regular wages down and then up again. They go down
// as a pre-tax deduction grows with the bonus, and only come back if it shrinks.
fn can_turn_wages(pay: Paycheck) -> Bool {
  for i, deduction in pay.deductions {
    lowers_regular = deduction.before_taxes.any(at => pay.taxes.get(at)?.base == Base.regular_pay)
    if lowers_regular and can_squeeze(pay, i) { return true }
  }

  false
}

// Whether the taxes, the protected pay and the deductions that don't give way to this one can take
// more than the whole of a bonus.
fn can_squeeze(pay: Paycheck, i: Size) -> Bool {
  require i < pay.deductions.size

  after_tax = whole_rate - pay.highest_tax_on(:bonus_pay)
  if after_tax < 0 { return true }

  var left: Int = whole_rate - pay.protection.of_disposable, of_gross = 0
  for k, other in pay.deductions {
    invariant 0 <= left <= whole_rate and 0 <= of_gross <= whole_rate

    if k == i or other.priority > pay.deductions[i].priority { continue }
    left = max(left - other.rate_of_disposable(), 0)
    of_gross += other.rate_of_gross()
    if i128(of_gross) * whole_rate > after_tax * left { return true }
  }

  false
}

// What README.md calls near 100%, where a search is slow and may miss a bonus.
const near_whole_rate = 950_000

// Whether a pre-tax deduction lowers taxes whose top rates add up to near 100% or more.
fn saves_nearly_all(pay: Paycheck) -> Bool {
  pay.deductions.any(deduction => {
    var saved: i128 = 0
    for at, tax in pay.taxes {
      if deduction.before_taxes.has(at) { saved += tax.highest_rate() }
    }

    saved >= near_whole_rate
  })
}
