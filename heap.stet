// Stores a script's values. Each text, list, record and object is a node, and a word refers to one
// by its place.
part heap/collector, heap/texts, proofs/collector

import ./buffers { Buffers, Prefix }
import ./handles { Handle, Handles }
import ./places { Places }
import ./registry { Identity, Registry }
import ./shapes { Placement, Shape, Shapes }
import ./value { Word }

// Costs are counted in words, of about 8 bytes each.
const word_bytes = 8
const node_cost = 8

// The word that refers to a node says which of these fields it uses. An object's node uses none.
type Node {
  words: List<Word> = [],
  shape: Shape = 0,
  text: StoredText = :own(""),
  is_marked: Bool = false,
}

internal type Heap {
  internal shapes: Shapes,
  internal readonly registry: Registry = Registry(),
  nodes: List<Node> = [],
  in_use: Places = Places(),
  buffers: Buffers = Buffers(),

  // The marked nodes whose words haven't been looked at yet.
  unscanned: List<u32> = [],

  // How much may be allocated before the next collection.
  budget: Int = least_budget,

  // Tests set this, to collect before every allocation.
  internal is_stressed: Bool = false,
}
  // Marks only exist during a collection. One that was left would hide its node's words.
  claim @unscanned.is_empty() and every node in @nodes { not node.is_marked }

  claim @in_use.size() == @nodes.size

  // Nothing that takes a freed node's place gets its class or id.
  claim every place: u32 { @registry.get(place) is none or @in_use.has(place) }

internal fn Heap.new(take shapes: Shapes) -> Heap { Heap { shapes } }

internal fn Heap.new_list(edit self, items: [Word]) -> Word {
  claim @is_new(old self, result) and @preserves_all_nodes(old self)
  claim result is :list(place) and identical(@items(place), items)

  place = @new_node(items.size)
  @nodes[place].words.extend(items)
  :list(place)
}

internal fn Heap.new_record(edit self, placement: Placement, fields: [Word]) -> Word {
  claim @is_new(old self, result) and @preserves_all_nodes(old self)
  claim result is :record(place)
    and @shape_of(place) == placement.shape
    and if placement.is_distinct() {
      every i, field in fields {
        placement.positions.get(i) is some(at) and identical(@items(place).get(at), some(field))
      }
    }

  place = @new_node(fields.size)
  edit record = @nodes[place]
  record.shape = placement.shape
  record.words.grow_to(fields.size, :nil)
  for i, field in fields { record.words[placement.positions[i]] = field }
  :record(place)
}

internal fn Heap.new_object(edit self, identity: Identity) -> Word {
  proved require @registry.place_of(identity) is none

  claim @is_new(old self, result) and @preserves_all_nodes(old self)

  place = @new_node(0)
  @registry.add(place, identity)
  :object(place)
}

fn Heap.new_node(edit self, cost: Size) -> u32 {
  @budget -= node_cost + cost
  place = @in_use.add_any()
  if place == @nodes.size { @nodes.push(Node {}) }
  if not @nodes[place].words.is_empty() { panic("nothing writes to a freed node") }
  place
}

internal fn Heap.push(edit self, list: u32, item: Word) {
  @budget -= 1
  @nodes[list].words.push(item)
}

internal fn Heap.revoke(edit self, identity: Identity) { @registry.revoke(identity) }

internal fn Heap.take_dropped(edit self) -> Identity? { @registry.take_dropped() }

// A list's items, or a record's fields in the order of its shape.
internal fn Heap.words(self, place: u32) -> edit [Word] { @nodes[place].words[..] }

// Returns one of a record's fields, by its index among the names that a placement was made from.
internal inline fn Heap.field(self, record: u32, placement: Placement, index: Size) -> Word {
  @words(record)[placement.positions[index]]
}

internal fn Heap.shape(self, record: u32) -> Shape { @nodes[record].shape }

internal fn Heap.node_count(self) -> Int { @in_use.count }

// These are `words` and `shape` for claims, which need an answer for every place.
internal spec fn Heap.items(self, place: u32) -> [Word] {
  if place < @nodes.size { @nodes[place].words } else { [] }
}

internal spec fn Heap.shape_of(self, place: u32) -> Shape? {
  if place < @nodes.size { @nodes[place].shape } else { none }
}

internal spec fn Heap.is_in_use(self, place: u32) -> Bool { @in_use.has(place) }

// Whether the node that a word refers to, if any, is in use and has what it had.
internal spec fn Heap.preserves_node(self, earlier: Heap, word: Word) -> Bool {
  if word is :text(place) | :list(place) | :record(place) | :object(place) {
    @is_in_use(place)
      and place < earlier.nodes.size
      and identical(@nodes[place], earlier.nodes[place])
      and @registry.get(place) == earlier.registry.get(place)
      and if @nodes[place].text is :shared(prefix) {
        @buffers.preserves_prefix(earlier.buffers, prefix)
      }
  } else {
    true
  }
}

// Whether each node that was in use still is, and has what it had.
internal spec fn Heap.preserves_all_nodes(self, earlier: Heap) -> Bool {
  @buffers.preserves_all_prefixes(earlier.buffers) and every place: u32 {
    if earlier.is_in_use(place) {
      @is_in_use(place)
        and identical(@nodes[place], earlier.nodes[place])
        and @registry.get(place) == earlier.registry.get(place)
    }
  }
}

internal spec fn Heap.is_new(self, earlier: Heap, word: Word) -> Bool {
  word is :text(place) | :list(place) | :record(place) | :object(place)
    and @is_in_use(place)
    and not earlier.is_in_use(place)
}
