import random
import ./generators { random_limited, random_paycheck }
import ./least_tax { taxes_with }
import ./money { whole_rate }

test "each share stays within its bounds, while the money and what's due stay within theirs" (
  seed: u32,
) {
  var rng = random.new(seed)
  for _ in 0..200 {
    demands =
      List<(Priority, Size)>.filled_by(rng.below(6), _ => (u32(rng.below(2)), rng.below(20)))
    available = rng.below(60)
    widened = demands.map(((priority, due)) => {
      Bounds { priority, least: max(due - rng.below(3), 0), most: due + rng.below(3) }
    })

    bounds = share_between(max(available - rng.below(3), 0), available + rng.below(3), widened)
    lines = share_out(available, demands.map(((priority, due)) => Demand.of(priority, due)))
    for i, line in lines { expect bounds[i].least <= line.withheld <= bounds[i].most }
  }
}

test "what's due stays within its bounds, at each disposable pay in their range" (seed: u32) {
  var rng = random.new(seed)
  for _ in 0..20 {
    pay = random_limited(edit rng, [10, 400][rng.below(2)])
    low = rng.below(pay.gross() + 1)
    high = min(low + rng.below(30), pay.gross())
    bounds = due_between(pay.limits, pay.deductions, pay.gross(), low, high)
    for disposable in low..=high {
      for i, due in limit.cut(pay.limits, pay.deductions, pay.gross(), disposable).due {
        expect bounds[i].least <= due <= bounds[i].most
      }
    }
  }
}

// If this failed, the search for the least tax could skip a sum that covers the taxes.
test "the taxes never come to less than their bound, whichever sum in its range is set aside" (
  seed: u32,
) {
  var rng = random.new(seed)
  for scale in [10, 400, 400_000] {
    for _ in 0..10 {
      for pay in [
        random_paycheck(edit rng, scale, whole_rate),
        random_limited(edit rng, scale, whole_rate),
      ] {
        low = rng.below(pay.gross() + 1)
        high = min(low + rng.below([1, 10, scale][rng.below(3)]), pay.gross())
        least = least_taxes(pay, low, high)
        for set_aside in low..=min(low + 20, high) { expect taxes_with(pay, set_aside) >= least }
        for _ in 0..20 {
          expect taxes_with(pay, high - rng.below(high - low + 1)) >= least
        }
      }
    }
  }
}
