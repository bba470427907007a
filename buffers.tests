test "a short text doesn't keep the bytes of a long one, and can be added to again" {
  var buffers = Buffers()
  short = buffers.add("short")
  _ = buffers.append(short, " and then some")
  _ = buffers.add("dropped")
  expect not buffers.can_append(short)

  buffers.mark(short)
  expect buffers.trim() == 5 and buffers.all.map(buffer => buffer.text) == ["short", ""]
  expect buffers.can_append(short) and buffers.in_use.count == 1
}
