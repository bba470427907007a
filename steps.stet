// Counts the steps that a machine's scripts take, and says when a check-in is due.

internal type Interval = Int where it >= 1

// Only proofs keep the whole count, so it can't overflow.
spec data Total { steps: Int }

internal type StepCounter {
  internal readonly interval: Interval,
  internal readonly check_in_signature: u32,
  since_multiple: Int = 0,

  // The next step needs a check-in, whatever its number.
  follows_rejection: Bool = false,
  total: ProofOnly<Total> = proof_only(Total { steps: 0 }),
}
  claim @steps() >= 0 and @since_multiple == @steps() % @interval

internal fn StepCounter.new(interval: Interval, check_in_signature: u32) -> StepCounter {
  StepCounter { interval, check_in_signature }
}

// Counts a step that's about to be taken, and returns whether a check-in has to come first.
internal inline fn StepCounter.count(edit self) -> Bool {
  claim @steps() == (old self).steps() + 1
  claim result == (@steps() % @interval == 0 or old @follows_rejection)

  @total = proof_only(Total { steps: @total.steps + 1 })
  @since_multiple += 1
  if @since_multiple == @interval { @since_multiple = 0 }
  replace(edit @follows_rejection, false) or @since_multiple == 0
}

// If the rejected request was a check-in, the next step needs another.
internal fn StepCounter.note_rejection(edit self, signature: u32) {
  if signature == @check_in_signature { @follows_rejection = true }
}

internal spec fn StepCounter.steps(self) -> Int { @total.steps }

spec fn StepCounter.has_settings_of(self, other: StepCounter) -> Bool {
  @interval == other.interval and @check_in_signature == other.check_in_signature
}

// The step after a rejected check-in, or else the next of steps N, 2N, 3N and so on.
spec fn StepCounter.next_due(self) -> Int {
  if @follows_rejection { @steps() + 1 } else { @steps() - @steps() % @interval + @interval }
}

// Whether check-ins are set up as they were, and the count has run on by an interval at most.
internal spec fn is_within_an_interval(now: StepCounter?, earlier: StepCounter?) -> Bool {
  start = earlier else return now is none
  now is some(end) and end.has_settings_of(start) and end.steps() - start.steps() <= start.interval
}

// Whether the count has run on from an earlier one, but not as far as a step that needs a check-in.
internal spec fn is_short_of_due(now: StepCounter?, earlier: StepCounter?) -> Bool {
  start = earlier else return now is none
  now is some(end)
    and end.has_settings_of(start)
    and start.steps() <= end.steps() < start.next_due()
    and end.next_due() == start.next_due()
}

// Whether it has run on to just the next step that needs one, which makes up for any rejection.
internal spec fn has_come_due(now: StepCounter?, earlier: StepCounter?) -> Bool {
  (earlier, now) is (some(start), some(end))
    and end.has_settings_of(start)
    and end.steps() == start.next_due()
    and not end.follows_rejection
}

// Whether the count is where it was, and the very next step needs a check-in.
internal spec fn is_due_at_once(now: StepCounter?, earlier: StepCounter?) -> Bool {
  (earlier, now) is (some(start), some(end))
    and end.has_settings_of(start)
    and end.steps() == start.steps()
    and end.next_due() == end.steps() + 1
}
