// Lemmas about the search for a bonus.

part of bonus

proof fn a_kept_promise_leaves_no_gap(
  pay: Paycheck,
  promise: Promise,
  promised: Cents,
  target: Size,
  modest: Cents,
) {
  require rules.stays_kept(pay, promise, promised, modest)
  require target
    == promised + if promise is :more_after_tax { rules.after_tax(pay.settle()) } else { 0 }

  spec last = rules.reach(pay, promised, modest)
  claim modest <= last <= max_cents - pay.gross()
  claim every n in modest..=last { gap(pay, promise, target, n) <= 0 }
  claim every n in 0..modest { gap(pay, promise, target, n) <= pay.gross() + promised }
}
