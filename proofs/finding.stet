// Lemmas about the search for a bonus.

part of bonus

proof fn a_kept_promise_leaves_no_gap(run: Run, promised: Cents, modest: Cents) {
  require run.first == 0 and run.step == 1
  require rules.stays_kept(run.pay, run.promise, promised, modest)
  require run.target == rules.target(run.promise, run.pay.settle(), promised)

  spec last = rules.reach(run.pay, promised, modest)
  claim modest <= last <= run.most_steps()
  claim every n in modest..=last { run.gap_in_steps(n) <= 0 }
  claim every n in 0..modest { run.gap_in_steps(n) <= run.pay.gross() + promised }
}
