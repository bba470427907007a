// The terms of the collector's claims.
part of heap

spec fn is_marked(nodes: [Node], word: Word) -> Bool {
  if word is :text(place) | :list(place) | :record(place) | :object(place) {
    place < nodes.size and nodes[place].is_marked
  } else {
    true
  }
}

spec fn adds_only_marks(nodes: [Node], earlier: [Node]) -> Bool {
  nodes.size == earlier.size and every place, node in nodes {
    identical(node, earlier[place]) or identical(node, Node { ..earlier[place], is_marked: true })
  }
}

// Whether only marks were added, and each newly marked node is waiting to be scanned.
spec fn queues_new_marks(
  nodes: [Node],
  queue: [u32],
  earlier: [Node],
  earlier_queue: [u32],
) -> Bool {
  adds_only_marks(nodes, earlier) and every place: u32 {
    if earlier_queue.has(place)
        or (place < nodes.size and nodes[place].is_marked and not earlier[place].is_marked) {
      queue.has(place)
    }
  }
}

// Whether all that a marked node refers to is marked, unless the node is waiting to be scanned.
spec fn are_scanned_except(nodes: [Node], queue: [u32]) -> Bool {
  every place: u32 {
    if place < nodes.size and nodes[place].is_marked and not queue.has(place) {
      every word in nodes[place].words { is_marked(nodes, word) }
    }
  }
}

// Whether each marked node is in use, unless it's waiting to be scanned.
spec fn are_in_use_except(nodes: [Node], in_use: Places, queue: [u32]) -> Bool {
  in_use.size() == nodes.size and every place: u32 {
    if place < nodes.size and nodes[place].is_marked { in_use.has(place) or queue.has(place) }
  }
}

// Whether each marked node's prefix is marked too, unless the node is waiting to be scanned.
spec fn are_prefixes_marked_except(nodes: [Node], buffers: Buffers, queue: [u32]) -> Bool {
  every place: u32 {
    if place < nodes.size and nodes[place].is_marked and nodes[place].text is :shared(prefix) {
      buffers.is_marked(prefix) or queue.has(place)
    }
  }
}

// Whether the nodes whose ranks are below `kept` have lost only their marks, the others below
// `done` had none, and the rest are as they were.
spec fn is_swept(nodes: [Node], in_use: Places, earlier: [Node], kept: Int, done: Int) -> Bool {
  nodes.size == earlier.size and in_use.size() == nodes.size and every place: u32 {
    if place < nodes.size {
      if in_use.rank_of(place) < kept {
        earlier[place].is_marked
          and identical(nodes[place], Node { ..earlier[place], is_marked: false })
      } else if in_use.rank_of(place) < done {
        not earlier[place].is_marked and not nodes[place].is_marked
      } else {
        identical(nodes[place], earlier[place])
      }
    }
  }
}
