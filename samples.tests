// Taxes and deductions that several modules' tests use. Amounts are written as dollars_cents.

import ./deduction { Deduction }
import ./money { Cents, Rate }
import ./priority { Line, Priority }
import ./tax { Base, Bracket, Tax }

pub fn flat_tax(rate: Rate, base: Base = :all_pay) -> Tax {
  Tax { base, method: :cumulative, brackets: [Bracket { over: 0, rate }] }
}

pub fn fixed(priority: Priority, cents: Cents) -> Deduction {
  Deduction { priority, amount: :fixed(cents) }
}

pub fn withheld(lines: [Line]) -> List<Int> { lines.map(line => Int(line.withheld)) }

pub fn shortfalls(lines: [Line]) -> List<Int> { lines.map(line => Int(line.shortfall)) }
