// Lemmas about the search for a bonus.

part of bonus

proof fn a_kept_promise_leaves_no_gap(run: Run, promised: Cents, modest: Cents) {
  require run.first == 0 and run.step == 1
  require rules.stays_kept(run.pay, run.promise, promised, modest)
  require run.target == rules.target(run.promise, run.pay.settle(), promised)

  spec last = rules.reach(run.pay, promised, modest)
  claim modest <= last <= run.most_steps()
  claim every n in modest..=last { run.gap_in_steps(n) <= 0 }
  claim every n in 0..modest { run.gap_in_steps(n) <= run.pay.gross() + promised }
}

proof fn a_round_run_ends_at_the_largest_round_sum(run: Run) {
  require run.first % run.step == 0

  spec most = max_cents - run.pay.gross()
  claim run.amount(run.most_steps()) == most - most % run.step
}

proof fn a_gap_is_a_broken_promise(run: Run, promised: Cents, steps: Cents) {
  require steps <= run.most_steps()
  require run.target == rules.target(run.promise, run.pay.settle(), promised)
  claim (run.gap(steps) > 0)
    == rules.falls_short(run.pay, run.promise, promised, run.first + steps * run.step)
}
