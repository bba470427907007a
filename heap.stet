// The heap, and its mark-and-sweep collector. Each text, list, record and object is a node, and a
// word refers to one by its place.
//
// A freed node keeps its place, and is left empty. So a stale word in a dead register is safe to
// mark: at worst it keeps some garbage until the next collection.
part proofs/heap

import ./buffers { Buffers, Prefix }
import ./handles { Handle, Handles }
import ./places { Places }
import ./registry { Identity, Registry }
import ./shapes { Placement, Shape, Shapes }
import ./value { Word }

// Costs are counted in words, of about 8 bytes each.
const word_bytes = 8
const node_cost = 8
const least_budget = 1 << 15

// A freed node keeps its memory for the next one, unless it held more words than this.
const largest_reused = 16

// Copying a text of up to this many bytes is cheaper than sharing a buffer.
const longest_copied = 256

type Content = own(Text) | shared(Prefix)

// The word that refers to a node says which of these fields it uses. An object's node uses none.
type Node {
  words: List<Word> = [],
  shape: Shape = 0,
  text: Content = :own(""),
  is_marked: Bool = false,
}

internal type Heap {
  internal shapes: Shapes,
  internal readonly registry: Registry = Registry(),
  nodes: List<Node> = [],
  in_use: Places = Places(),
  buffers: Buffers = Buffers(),

  // The marked nodes whose words haven't been looked at yet.
  unscanned: List<u32> = [],

  // How much may be allocated before the next collection.
  budget: Int = least_budget,

  // Tests set this, to collect before every allocation.
  internal is_stressed: Bool = false,
}
  // Marks only exist during a collection. One that was left would hide its node's words.
  claim @unscanned.is_empty() and every node in @nodes { not node.is_marked }

  claim @in_use.size() == @nodes.size

  // Nothing that takes a freed node's place gets its class or id.
  claim every place: u32 { @registry.get(place) is none or @in_use.has(place) }

internal fn Heap.new(take shapes: Shapes) -> Heap { Heap { shapes } }

internal fn Heap.new_text(edit self, text: Str) -> Word {
  claim @is_new(old self, result) and @preserves_all_nodes(old self)
  claim result is :text(place) and @bytes(place) == text.bytes

  place = @new_node(text.size / word_bytes)
  @nodes[place].text.emptied().add(text)
  :text(place)
}

// Copies `first` unless it's at the end of a buffer, as the latest version of a growing text is.
internal fn Heap.join(edit self, first: u32, second: u32) -> Word {
  claim @is_new(old self, result) and @preserves_all_nodes(old self)
  claim if (old self).is_in_use(first) and (old self).is_in_use(second) {
    (old self).bytes(first) is some(start)
      and (old self).bytes(second) is some(end)
      and result is :text(place)
      and @bytes(place) == start + end
  }

  if @nodes[first].text is :shared(start) and @buffers.can_append(start) {
    // This is a copy because it may be in the same buffer.
    end = Text(@text(second))
    place = @new_node(end.size / word_bytes)
    @nodes[place].text = :shared(@buffers.append(start, end))
    return :text(place)
  }

  size = @text(first).size + @text(second).size
  place = @new_node(size / word_bytes)
  var joined = replace(edit @nodes[place].text.emptied(), "")
  joined.reserve(size)
  joined.add(@text(first))
  joined.add(@text(second))
  @nodes[place].text = if size <= longest_copied {
    :own(joined)
  } else {
    :shared(@buffers.add(joined))
  }

  :text(place)
}

// Makes it an empty text of its own, which keeps any memory that it had.
inline fn Content.emptied(edit self) -> edit Text {
  if self is :shared(_) { self = :own("") }
  :own(text) = edit self else panic("it has just been made so")
  text.clear()
  text
}

internal fn Heap.new_list(edit self, items: [Word]) -> Word {
  claim @is_new(old self, result) and @preserves_all_nodes(old self)
  claim result is :list(place) and identical(@items(place), items)

  place = @new_node(items.size)
  @nodes[place].words.extend(items)
  :list(place)
}

internal fn Heap.new_record(edit self, placement: Placement, fields: [Word]) -> Word {
  claim @is_new(old self, result) and @preserves_all_nodes(old self)
  claim result is :record(place)
    and @shape_of(place) == placement.shape
    and if placement.is_distinct() {
      every i, field in fields {
        placement.positions.get(i) is some(at) and identical(@items(place).get(at), some(field))
      }
    }

  place = @new_node(fields.size)
  edit record = @nodes[place]
  record.shape = placement.shape
  record.words.grow_to(fields.size, :nil)
  for i, field in fields { record.words[placement.positions[i]] = field }
  :record(place)
}

internal fn Heap.new_object(edit self, identity: Identity) -> Word {
  proved require @registry.place_of(identity) is none

  claim @is_new(old self, result) and @preserves_all_nodes(old self)

  place = @new_node(0)
  @registry.add(place, identity)
  :object(place)
}

fn Heap.new_node(edit self, cost: Size) -> u32 {
  @budget -= node_cost + cost
  place = @in_use.add_any()
  if place == @nodes.size { @nodes.push(Node {}) }
  if not @nodes[place].words.is_empty() { panic("nothing writes to a freed node") }
  place
}

internal fn Heap.push(edit self, list: u32, item: Word) {
  @budget -= 1
  @nodes[list].words.push(item)
}

internal fn Heap.revoke(edit self, identity: Identity) { @registry.revoke(identity) }

internal fn Heap.take_dropped(edit self) -> Identity? { @registry.take_dropped() }

internal fn Heap.text(self, place: u32) -> Str {
  claim @bytes(place) == result.bytes

  match @nodes[place].text {
    :own(text) => text
    :shared(prefix) => @buffers.read(prefix)
  }
}

// A list's items, or a record's fields in the order of its shape.
internal fn Heap.words(self, place: u32) -> edit [Word] { @nodes[place].words[..] }

internal fn Heap.shape(self, record: u32) -> Shape { @nodes[record].shape }

internal fn Heap.node_count(self) -> Int { @in_use.count }

internal fn Heap.needs_collecting(self) -> Bool { @budget <= 0 or @is_stressed }

// Frees every node that can't be reached from a register, a constant or a handle.
internal fn Heap.collect(edit self, registers: [Word], constants: [Word], handles: Handles) {
  claim every word in registers { @preserves_node(old self, word) }
  claim every word in constants { @preserves_node(old self, word) }
  claim every handle: Handle {
    if handles.get(handle) is some(word) { @preserves_node(old self, word) }
  }

  // What survives has all that it refers to, so the same goes for whatever can be reached from
  // those.
  claim every place: u32 {
    if @is_in_use(place) {
      every word in (old self).items(place) { @preserves_node(old self, word) }
    }
  }

  claim @registry.owes_same(old @registry, except: none)

  mark_all(edit @nodes, edit @unscanned, registers)
  mark_all(edit @nodes, edit @unscanned, constants)
  mark_held(edit @nodes, edit @unscanned, handles)
  mark_reachable(edit @nodes, edit @unscanned, edit @in_use)
  free_unmarked(edit @registry, @nodes)

  // The budget is as large as the work that was just done on what's live, so collecting takes a
  // constant time for each word that's allocated.
  live = sweep(edit @nodes, edit @in_use, edit @buffers) + @buffers.trim() / word_bytes
  @budget = max(least_budget, registers.size + constants.size + handles.live_count() + live)
}

fn mark_all(edit nodes: [Node], edit unscanned: List<u32>, words: [Word]) {
  claim queues_new_marks(nodes, unscanned, old nodes, old unscanned)
  claim every word in words { is_marked(nodes, word) }

  for word in words { mark(edit nodes, edit unscanned, word) }
}

fn mark_held(edit nodes: [Node], edit unscanned: List<u32>, handles: Handles) {
  claim queues_new_marks(nodes, unscanned, old nodes, old unscanned)
  claim every handle: Handle {
    if handles.get(handle) is some(word) { is_marked(nodes, word) }
  }

  for rank in 0..handles.live_count() {
    invariant every handle: Handle {
      if handles.get(handle) is some(word) and handles.rank_of(handle) < rank {
        is_marked(nodes, word)
      }
    }

    mark(edit nodes, edit unscanned, handles.live_word(rank))
  }
}

fn mark_reachable(edit nodes: [Node], edit unscanned: List<u32>, edit in_use: Places) {
  proved require are_scanned_except(nodes, unscanned)
  proved require are_in_use_except(nodes, in_use, unscanned)

  claim adds_only_marks(nodes, old nodes)
  claim unscanned.is_empty() and are_scanned_except(nodes, [])
  claim are_in_use_except(nodes, in_use, [])

  loop {
    invariant adds_only_marks(nodes, old nodes) and are_scanned_except(nodes, unscanned)
    invariant are_in_use_except(nodes, in_use, unscanned)

    place = unscanned.pop() else break

    // A stale word puts a freed node back in use, or the sweep would miss its mark.
    if not in_use.has(place) { in_use.add(place) }
    spec (nodes_before, unscanned_before) = (nodes, unscanned)
    for at in 0..nodes[place].words.size {
      invariant queues_new_marks(nodes, unscanned, nodes_before, unscanned_before)
      invariant every word in nodes_before[place].words[..at] { is_marked(nodes, word) }

      mark(edit nodes, edit unscanned, nodes[place].words[at])
    }
  }
}

inline fn mark(edit nodes: [Node], edit unscanned: List<u32>, word: Word) {
  claim queues_new_marks(nodes, unscanned, old nodes, old unscanned) and is_marked(nodes, word)

  place = word.place() else return
  if nodes[place].is_marked { return }
  nodes[place].is_marked = true
  unscanned.push(place)
}

fn free_unmarked(edit registry: Registry, nodes: [Node]) {
  claim registry.owes_same(old registry, except: none)
  claim every place: u32 {
    registry.get(place)
      == if is_marked(nodes, :object(place)) { (old registry).get(place) } else { none }
  }

  places = registry.all_places()
  for done, place in places {
    invariant every each: u32 {
      is_freed = places[..done].has(each) and not is_marked(nodes, :object(each))
      registry.get(each) == if is_freed { none } else { (old registry).get(each) }
    }

    if not nodes[place].is_marked { registry.free(place) }
  }
}

// Marks the prefixes that live texts have. Returns the cost of what's live, apart from those.
fn sweep(edit nodes: [Node], edit in_use: Places, edit buffers: Buffers) -> Int {
  proved require are_in_use_except(nodes, in_use, [])

  claim is_swept(nodes, in_use, old nodes, kept: in_use.count, done: nodes.size)
  claim buffers.preserves_all_prefixes(old buffers)
    and marks_prefixes(nodes, in_use, buffers, in_use.count)

  var live = 0, kept = 0
  for rank in 0..in_use.count {
    invariant in_use.count == old in_use.count and 0 <= kept <= rank
    invariant is_swept(nodes, in_use, old nodes, kept, done: rank)
    invariant are_in_use_except(old nodes, in_use, [])

    place = in_use.at(rank)
    edit node = nodes[place]
    cost = node.words.size + if node.text is :own(text) { text.size / word_bytes } else { 0 }
    if node.is_marked {
      node.is_marked = false
      if node.text is :shared(prefix) { buffers.mark(prefix) }
      live += node_cost + cost
      in_use.move(place, kept)
      kept += 1
    } else {
      if cost > largest_reused { node = Node {} }
      node.words.clear()
      _ = node.text.emptied()
    }
  }

  in_use.truncate(kept)
  live
}

// These are `text`, `words` and `shape` for claims, which need an answer for every place.
internal spec fn Heap.bytes(self, place: u32) -> [u8]? {
  match (try @nodes.get(place)).text {
    :own(text) => text.bytes
    :shared(prefix) => @buffers.bytes(prefix)
  }
}

internal spec fn Heap.items(self, place: u32) -> [Word] {
  if place < @nodes.size { @nodes[place].words } else { [] }
}

internal spec fn Heap.shape_of(self, place: u32) -> Shape? {
  if place < @nodes.size { @nodes[place].shape } else { none }
}

internal spec fn Heap.is_in_use(self, place: u32) -> Bool { @in_use.has(place) }

// Whether the node that a word refers to, if any, is in use and has what it had.
internal spec fn Heap.preserves_node(self, earlier: Heap, word: Word) -> Bool {
  if word is :text(place) | :list(place) | :record(place) | :object(place) {
    @is_in_use(place)
      and place < earlier.nodes.size
      and identical(@nodes[place], earlier.nodes[place])
      and @registry.get(place) == earlier.registry.get(place)
      and if @nodes[place].text is :shared(prefix) {
        @buffers.preserves_prefix(earlier.buffers, prefix)
      }
  } else {
    true
  }
}

// Whether each node that was in use still is, and has what it had.
internal spec fn Heap.preserves_all_nodes(self, earlier: Heap) -> Bool {
  @buffers.preserves_all_prefixes(earlier.buffers) and every place: u32 {
    if earlier.is_in_use(place) {
      @is_in_use(place)
        and identical(@nodes[place], earlier.nodes[place])
        and @registry.get(place) == earlier.registry.get(place)
    }
  }
}

internal spec fn Heap.is_new(self, earlier: Heap, word: Word) -> Bool {
  word is :text(place) | :list(place) | :record(place) | :object(place)
    and @is_in_use(place)
    and not earlier.is_in_use(place)
}

// Whether a text that was in use still is, and reads as it did, however it's now stored.
internal spec fn Heap.preserves_text(self, earlier: Heap, place: u32) -> Bool {
  if earlier.is_in_use(place) and earlier.bytes(place) is not none {
    @is_in_use(place) and @bytes(place) == earlier.bytes(place)
  }
}

// Whether each text that has a handle reads as it did.
internal spec fn Heap.preserves_held_texts(self, earlier: Heap, handles: Handles) -> Bool {
  every handle: Handle {
    if handles.get(handle) is some(:text(place)) { @preserves_text(earlier, place) }
  }
}
