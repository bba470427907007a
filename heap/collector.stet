// The heap's mark-and-sweep collector.
//
// A freed node keeps its place, and is left empty. So a stale word in a dead register is safe to
// mark: at worst it keeps some garbage until the next collection.
part of heap

// However little is live, this much may be allocated between collections.
const least_budget = 1 << 15

// A freed node keeps its memory for the next one, unless it held more words than this.
const largest_reused = 16

internal fn Heap.needs_collecting(self) -> Bool { @budget <= 0 or @is_stressed }

// Frees every node that can't be reached from a register, a constant or a handle.
internal fn Heap.collect(edit self, registers: [Word], constants: [Word], handles: Handles) {
  claim every word in registers { @preserves_node(old self, word) }
  claim every word in constants { @preserves_node(old self, word) }
  claim every handle: Handle {
    if handles.get(handle) is some(word) { @preserves_node(old self, word) }
  }

  // What survives has all that it refers to, so the same goes for whatever can be reached from
  // those.
  claim every place: u32 {
    if @is_in_use(place) {
      every word in (old self).items(place) { @preserves_node(old self, word) }
    }
  }

  claim @registry.owes_same(old @registry, except: none)

  mark_all(edit @nodes, edit @unscanned, registers)
  mark_all(edit @nodes, edit @unscanned, constants)
  mark_held(edit @nodes, edit @unscanned, handles)
  live_cost = mark_reachable(edit @nodes, edit @unscanned, edit @in_use, edit @buffers)

  free_unmarked_objects(edit @registry, @nodes)
  sweep(edit @nodes, edit @in_use)
  shared_bytes = @buffers.trim()

  // The budget is as large as the work that was just done on what's live, so collecting takes a
  // constant time for each word that's allocated.
  root_count = registers.size + constants.size + handles.live_count()
  @budget = max(least_budget, root_count + live_cost + shared_bytes / word_bytes)
}

fn mark_all(edit nodes: [Node], edit unscanned: List<u32>, words: [Word]) {
  claim queues_new_marks(nodes, unscanned, old nodes, old unscanned)
  claim every word in words { is_marked(nodes, word) }

  for word in words { mark(edit nodes, edit unscanned, word) }
}

fn mark_held(edit nodes: [Node], edit unscanned: List<u32>, handles: Handles) {
  claim queues_new_marks(nodes, unscanned, old nodes, old unscanned)
  claim every handle: Handle {
    if handles.get(handle) is some(word) { is_marked(nodes, word) }
  }

  for rank in 0..handles.live_count() {
    invariant every handle: Handle {
      if handles.get(handle) is some(word) and handles.rank_of(handle) < rank {
        is_marked(nodes, word)
      }
    }

    mark(edit nodes, edit unscanned, handles.live_word(rank))
  }
}

// Scans each marked node once, and marks the nodes and the prefix that it refers to. Returns the
// cost of all that it scanned.
fn mark_reachable(
  edit nodes: [Node],
  edit unscanned: List<u32>,
  edit in_use: Places,
  edit buffers: Buffers,
) -> Int {
  proved require are_scanned_except(nodes, unscanned)
  proved require are_in_use_except(nodes, in_use, unscanned)
  proved require are_prefixes_marked_except(nodes, buffers, unscanned)

  claim adds_only_marks(nodes, old nodes) and buffers.preserves_all_prefixes(old buffers)
  claim unscanned.is_empty() and are_scanned_except(nodes, [])
  claim are_in_use_except(nodes, in_use, [])
  claim are_prefixes_marked_except(nodes, buffers, [])

  var cost = 0
  loop {
    invariant adds_only_marks(nodes, old nodes) and are_scanned_except(nodes, unscanned)
    invariant are_in_use_except(nodes, in_use, unscanned)
    invariant are_prefixes_marked_except(nodes, buffers, unscanned)

    place = unscanned.pop() else break

    // A stale word puts a freed node back in use, or the sweep would miss its mark.
    if not in_use.has(place) { in_use.add(place) }
    cost += node_cost + nodes[place].size_in_words()
    if nodes[place].text is :shared(prefix) { buffers.mark(prefix) }
    spec (nodes_before, unscanned_before) = (nodes, unscanned)
    for at in 0..nodes[place].words.size {
      invariant queues_new_marks(nodes, unscanned, nodes_before, unscanned_before)
      invariant every word in nodes_before[place].words[..at] { is_marked(nodes, word) }

      mark(edit nodes, edit unscanned, nodes[place].words[at])
    }
  }

  cost
}

inline fn mark(edit nodes: [Node], edit unscanned: List<u32>, word: Word) {
  claim queues_new_marks(nodes, unscanned, old nodes, old unscanned) and is_marked(nodes, word)

  place = word.place() else return
  if nodes[place].is_marked { return }
  nodes[place].is_marked = true
  unscanned.push(place)
}

fn free_unmarked_objects(edit registry: Registry, nodes: [Node]) {
  claim registry.owes_same(old registry, except: none)
  claim every place: u32 {
    registry.get(place)
      == if is_marked(nodes, :object(place)) { (old registry).get(place) } else { none }
  }

  places = registry.all_places()
  for done, place in places {
    invariant every each: u32 {
      is_freed = places[..done].has(each) and not is_marked(nodes, :object(each))
      registry.get(each) == if is_freed { none } else { (old registry).get(each) }
    }

    if not nodes[place].is_marked { registry.free(place) }
  }
}

// Frees the nodes that have no mark, and takes the marks off the rest.
fn sweep(edit nodes: [Node], edit in_use: Places) {
  proved require are_in_use_except(nodes, in_use, [])

  claim is_swept(nodes, in_use, old nodes, kept: in_use.count, done: nodes.size)

  var kept = 0
  for rank in 0..in_use.count {
    invariant is_swept(nodes, in_use, old nodes, kept, done: rank)
    invariant are_in_use_except(old nodes, in_use, [])

    place = in_use.at(rank)
    edit node = nodes[place]
    if node.is_marked {
      node.is_marked = false
      in_use.move(place, kept)
      kept += 1
    } else {
      if node.size_in_words() > largest_reused { node = Node {} }
      node.words.clear()
      node.text.clear()
    }
  }

  in_use.truncate(kept)
}

inline fn Node.size_in_words(self) -> Int { @words.size + @text.own_size() / word_bytes }
