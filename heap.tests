// This is here because no script is known to leave a stale word where the collector looks.
test "a stale word keeps its node for one collection, and leaves no mark on it" {
  var heap = Heap(Shapes())
  stale = heap.new_list([])
  heap.collect([], [], Handles(0))
  heap.collect([stale], [], Handles(0))
  expect heap.node_count() == 1 and heap.nodes.all(node => not node.is_marked)
  heap.collect([], [], Handles(0))
  expect heap.node_count() == 0
}
