// Check-ins, as requests to the host. steps.stet says when one is due.
part of hostcall

fn Machine.open_check_in(edit self, caller: Frame) -> Request<Tag> {
  proved require @waiting.size < @max_host_depth

  signature = @check_in_signature else panic("only a machine with check-ins counts steps")
  scope = @boundary.handles.open()
  args = @boundary.handles.add_cells(0)
  @waiting.push(Waiting { scope, signature, args, caller })
  Request { tag: @tags[signature], scope, args }
}
