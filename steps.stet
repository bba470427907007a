// Counts the steps that a machine's scripts take, and says when a check-in is due.

internal type Interval = Int where it >= 1

internal type StepCounter { interval: Interval, since_check_in: Int = 0 }

internal fn StepCounter.new(interval: Interval) -> StepCounter { StepCounter { interval } }

// Counts a step that's about to be taken, and returns whether a check-in has to come first.
internal inline fn StepCounter.count(edit self) -> Bool {
  @since_check_in += 1
  if @since_check_in < @interval { return false }
  @since_check_in = 0
  true
}
