// Counts the steps that a machine's scripts take, and says when a check-in is due.

internal type Interval = Int where it >= 1

// Only proofs keep the whole count, so it can't overflow.
spec data Total { steps: Int }

internal type StepCounter {
  internal readonly interval: Interval,
  since_check_in: Int = 0,
  total: ProofOnly<Total> = proof_only(Total { steps: 0 }),
}
  claim @steps() >= 0 and @since_check_in == @steps() % @interval

internal fn StepCounter.new(interval: Interval) -> StepCounter { StepCounter { interval } }

// Counts a step that's about to be taken, and returns whether a check-in has to come first.
internal inline fn StepCounter.count(edit self) -> Bool {
  claim @steps() == (old self).steps() + 1
  claim result == (@steps() % @interval == 0)

  @total = proof_only(Total { steps: @total.steps + 1 })
  @since_check_in += 1
  if @since_check_in < @interval { return false }
  @since_check_in = 0
  true
}

internal spec fn StepCounter.steps(self) -> Int { @total.steps }

// The next of steps N, 2N, 3N and so on.
spec fn StepCounter.next_due(self) -> Int { @steps() - @steps() % @interval + @interval }

// Whether the count has run on from an earlier one, but not as far as a step that needs a check-in.
internal spec fn is_short_of_due(now: StepCounter?, earlier: StepCounter?) -> Bool {
  start = earlier else return now is none
  now is some(end)
    and end.interval == start.interval
    and start.steps() <= end.steps() < start.next_due()
    and end.next_due() == start.next_due()
}

// Whether it has run on to just the next step that needs one.
internal spec fn has_come_due(now: StepCounter?, earlier: StepCounter?) -> Bool {
  (earlier, now) is (some(start), some(end))
    and end.interval == start.interval
    and end.steps() == start.next_due()
}

// Whether the count is where it was, and the very next step needs a check-in.
internal spec fn is_due_at_once(now: StepCounter?, earlier: StepCounter?) -> Bool {
  (earlier, now) is (some(start), some(end))
    and end.interval == start.interval
    and end.steps() == start.steps()
    and end.next_due() == end.steps() + 1
}
