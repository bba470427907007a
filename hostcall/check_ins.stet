// Check-ins, as requests to the host. steps.stet says when one is due.
part of hostcall

// Declares the check-ins' signature, and returns the counter that turns them on. A machine has
// check-ins just if its thread has that.
fn set_up_check_ins<Tag: Plain>(edit declared: Host<Tag>, check_ins: CheckIns<Tag>?) -> StepCounter?
    fails BuildError {
  wanted = try check_ins
  interval = Interval.of(wanted.interval)
    else fail BuildError { mistake: :below_one, name: "interval", within: "the check-ins" }
  StepCounter(interval, declared.declare_check_in(wanted.tag))
}

fn Machine.open_check_in(edit self, signature: u32, caller: Frame) -> Request<Tag> {
  proved require @waiting.size < @max_host_depth

  scope = @boundary.handles.open()
  args = @boundary.handles.add_cells(0)
  @waiting.push(Waiting { scope, signature, args, caller })
  Request { tag: @tags[signature], scope, args }
}
