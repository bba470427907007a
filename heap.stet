// The objects that scripts' words refer to, and their mark-and-sweep collector.
//
// A freed object keeps its place, and is left empty. So a stale word in a dead register is safe to
// mark: at worst it keeps some garbage until the next collection.
part proofs/heap

import ./buffers { Buffers, Prefix }
import ./handles { Handle, Handles }
import ./places { Places }
import ./registry { Identity, Registry }
import ./shapes { Placement, Shape, Shapes }
import ./value { Word }

// Costs are counted in words, of about 8 bytes each.
const word_bytes = 8
const object_cost = 8
const least_budget = 1 << 15

// A freed object keeps its memory for the next one, unless it held more words than this.
const largest_reused = 16

// Copying a text of up to this many bytes is cheaper than sharing a buffer.
const longest_copied = 256

type Content = own(Text) | shared(Prefix)

// The word that refers to an object says which of these fields it uses. A host's uses none.
type Object {
  words: List<Word> = [],
  shape: Shape = 0,
  text: Content = :own(""),
  is_marked: Bool = false,
}

internal type Heap {
  internal shapes: Shapes,
  internal readonly registry: Registry = Registry(),
  objects: List<Object> = [],
  in_use: Places = Places(),
  buffers: Buffers = Buffers(),

  // The marked objects whose words haven't been looked at yet.
  unscanned: List<u32> = [],

  // How much may be allocated before the next collection.
  budget: Int = least_budget,

  // Tests set this, to collect before every allocation.
  internal is_stressed: Bool = false,
}
  // Marks only exist during a collection. One that was left would hide its object's words.
  claim @unscanned.is_empty() and every object in @objects { not object.is_marked }

  claim @in_use.size() == @objects.size

  // Nothing that takes a freed object's place gets its class or id.
  claim every place: u32 { @registry.get(place) is none or @in_use.has(place) }

internal fn Heap.new(take shapes: Shapes) -> Heap { Heap { shapes } }

internal fn Heap.new_text(edit self, text: Str) -> Word {
  claim @is_new(old self, result) and @spares_all(old self)
  claim result is :text(id) and @bytes(id) == text.bytes

  id = @new_object(text.size / word_bytes)
  @objects[id].text.emptied().add(text)
  :text(id)
}

// Copies `first` unless it's at the end of a buffer, as the latest version of a growing text is.
internal fn Heap.join(edit self, first: u32, second: u32) -> Word {
  claim @is_new(old self, result) and @spares_all(old self)
  claim if (old self).is_in_use(first) and (old self).is_in_use(second) {
    (old self).bytes(first) is some(start)
      and (old self).bytes(second) is some(end)
      and result is :text(id)
      and @bytes(id) == start + end
  }

  if @objects[first].text is :shared(start) and @buffers.can_append(start) {
    // This is a copy because it may be in the same buffer.
    end = Text(@text(second))
    id = @new_object(end.size / word_bytes)
    @objects[id].text = :shared(@buffers.append(start, end))
    return :text(id)
  }

  size = @text(first).size + @text(second).size
  id = @new_object(size / word_bytes)
  var joined = replace(edit @objects[id].text.emptied(), "")
  joined.reserve(size)
  joined.add(@text(first))
  joined.add(@text(second))
  @objects[id].text = if size <= longest_copied {
    :own(joined)
  } else {
    :shared(@buffers.add(joined))
  }

  :text(id)
}

// Makes it an empty text of its own, which keeps any memory that it had.
inline fn Content.emptied(edit self) -> edit Text {
  if self is :shared(_) { self = :own("") }
  :own(text) = edit self else panic("it has just been made so")
  text.clear()
  text
}

internal fn Heap.new_list(edit self, items: [Word]) -> Word {
  claim @is_new(old self, result) and @spares_all(old self)
  claim result is :list(id) and identical(@items(id), items)

  id = @new_object(items.size)
  @objects[id].words.extend(items)
  :list(id)
}

internal fn Heap.new_record(edit self, placement: Placement, fields: [Word]) -> Word {
  claim @is_new(old self, result) and @spares_all(old self)
  claim result is :record(id)
    and @shape_of(id) == placement.shape
    and if placement.is_distinct() {
      every i, field in fields {
        placement.positions.get(i) is some(at) and identical(@items(id).get(at), some(field))
      }
    }

  id = @new_object(fields.size)
  edit record = @objects[id]
  record.shape = placement.shape
  record.words.grow_to(fields.size, :nil)
  for i, field in fields { record.words[placement.positions[i]] = field }
  :record(id)
}

internal fn Heap.new_host_object(edit self, identity: Identity) -> Word {
  proved require @registry.place_of(identity) is none

  claim @is_new(old self, result) and @spares_all(old self)

  place = @new_object(0)
  @registry.add(place, identity)
  :object(place)
}

fn Heap.new_object(edit self, cost: Size) -> u32 {
  @budget -= object_cost + cost
  id = @in_use.add_any()
  if id == @objects.size { @objects.push(Object {}) }
  if not @objects[id].words.is_empty() { panic("nothing writes to a freed object") }
  id
}

internal fn Heap.push(edit self, list: u32, item: Word) {
  @budget -= 1
  @objects[list].words.push(item)
}

internal fn Heap.revoke(edit self, identity: Identity) { @registry.revoke(identity) }

internal fn Heap.take_dropped(edit self) -> Identity? { @registry.take_dropped() }

internal fn Heap.text(self, id: u32) -> Str {
  claim @bytes(id) == result.bytes

  match @objects[id].text {
    :own(text) => text
    :shared(prefix) => @buffers.read(prefix)
  }
}

// A list's items, or a record's fields in the order of its shape.
internal fn Heap.words(self, id: u32) -> edit [Word] { @objects[id].words[..] }

internal fn Heap.shape(self, record: u32) -> Shape { @objects[record].shape }

internal fn Heap.object_count(self) -> Int { @in_use.count }

internal fn Heap.needs_collecting(self) -> Bool { @budget <= 0 or @is_stressed }

// Frees every object that can't be reached from a register, a constant or a handle.
internal fn Heap.collect(edit self, registers: [Word], constants: [Word], handles: Handles) {
  claim every word in registers { @spares(old self, word) }
  claim every word in constants { @spares(old self, word) }
  claim every handle: Handle {
    if handles.get(handle) is some(word) { @spares(old self, word) }
  }

  // What survives has all that it refers to, so the same goes for whatever can be reached from
  // those.
  claim every id: u32 {
    if @is_in_use(id) {
      every word in (old self).items(id) { @spares(old self, word) }
    }
  }

  claim @registry.owes_same(old @registry, except: none)

  mark_all(edit @objects, edit @unscanned, registers)
  mark_all(edit @objects, edit @unscanned, constants)
  mark_held(edit @objects, edit @unscanned, handles)
  mark_reachable(edit @objects, edit @unscanned, edit @in_use)
  free_unmarked(edit @registry, @objects)

  // The budget is as large as the work that was just done on what's live, so collecting takes a
  // constant time for each word that's allocated.
  live = sweep(edit @objects, edit @in_use, edit @buffers) + @buffers.trim() / word_bytes
  @budget = max(least_budget, registers.size + constants.size + handles.live_count() + live)
}

fn mark_all(edit objects: [Object], edit unscanned: List<u32>, words: [Word]) {
  claim queues_new_marks(objects, unscanned, old objects, old unscanned)
  claim every word in words { is_marked(objects, word) }

  for word in words { mark(edit objects, edit unscanned, word) }
}

fn mark_held(edit objects: [Object], edit unscanned: List<u32>, handles: Handles) {
  claim queues_new_marks(objects, unscanned, old objects, old unscanned)
  claim every handle: Handle {
    if handles.get(handle) is some(word) { is_marked(objects, word) }
  }

  for rank in 0..handles.live_count() {
    invariant every handle: Handle {
      if handles.get(handle) is some(word) and handles.rank_of(handle) < rank {
        is_marked(objects, word)
      }
    }

    mark(edit objects, edit unscanned, handles.live_word(rank))
  }
}

fn mark_reachable(edit objects: [Object], edit unscanned: List<u32>, edit in_use: Places) {
  proved require are_scanned_except(objects, unscanned)
  proved require are_in_use_except(objects, in_use, unscanned)

  claim adds_only_marks(objects, old objects)
  claim unscanned.is_empty() and are_scanned_except(objects, [])
  claim are_in_use_except(objects, in_use, [])

  loop {
    invariant adds_only_marks(objects, old objects) and are_scanned_except(objects, unscanned)
    invariant are_in_use_except(objects, in_use, unscanned)

    id = unscanned.pop() else break

    // A stale word puts a freed object back in use, or the sweep would miss its mark.
    if not in_use.has(id) { in_use.add(id) }
    spec (objects_before, unscanned_before) = (objects, unscanned)
    for at in 0..objects[id].words.size {
      invariant queues_new_marks(objects, unscanned, objects_before, unscanned_before)
      invariant every word in objects_before[id].words[..at] { is_marked(objects, word) }

      mark(edit objects, edit unscanned, objects[id].words[at])
    }
  }
}

inline fn mark(edit objects: [Object], edit unscanned: List<u32>, word: Word) {
  claim queues_new_marks(objects, unscanned, old objects, old unscanned)
    and is_marked(objects, word)

  id = word.place() else return
  if objects[id].is_marked { return }
  objects[id].is_marked = true
  unscanned.push(id)
}

fn free_unmarked(edit registry: Registry, objects: [Object]) {
  claim registry.owes_same(old registry, except: none)
  claim every place: u32 {
    registry.get(place)
      == if is_marked(objects, :object(place)) { (old registry).get(place) } else { none }
  }

  places = registry.all_places()
  for done, place in places {
    invariant every each: u32 {
      is_freed = places[..done].has(each) and not is_marked(objects, :object(each))
      registry.get(each) == if is_freed { none } else { (old registry).get(each) }
    }

    if not objects[place].is_marked { registry.free(place) }
  }
}

// Marks the prefixes that live texts have. Returns the cost of what's live, apart from those.
fn sweep(edit objects: [Object], edit in_use: Places, edit buffers: Buffers) -> Int {
  proved require are_in_use_except(objects, in_use, [])

  claim is_swept(objects, in_use, old objects, kept: in_use.count, done: objects.size)
  claim buffers.extends(old buffers) and marks_prefixes(objects, in_use, buffers, in_use.count)

  var live = 0, kept = 0
  for rank in 0..in_use.count {
    invariant in_use.count == old in_use.count and 0 <= kept <= rank
    invariant is_swept(objects, in_use, old objects, kept, done: rank)
    invariant are_in_use_except(old objects, in_use, [])

    id = in_use.at(rank)
    edit object = objects[id]
    cost = object.words.size + if object.text is :own(text) { text.size / word_bytes } else { 0 }
    if object.is_marked {
      object.is_marked = false
      if object.text is :shared(prefix) { buffers.mark(prefix) }
      live += object_cost + cost
      in_use.move(id, kept)
      kept += 1
    } else {
      if cost > largest_reused { object = Object {} }
      object.words.clear()
      _ = object.text.emptied()
    }
  }

  in_use.truncate(kept)
  live
}

// These are `text`, `words` and `shape` for claims, which need an answer for every id.
internal spec fn Heap.bytes(self, id: u32) -> [u8]? {
  match (try @objects.get(id)).text {
    :own(text) => text.bytes
    :shared(prefix) => @buffers.bytes(prefix)
  }
}

internal spec fn Heap.items(self, id: u32) -> [Word] {
  if id < @objects.size { @objects[id].words } else { [] }
}

internal spec fn Heap.shape_of(self, id: u32) -> Shape? {
  if id < @objects.size { @objects[id].shape } else { none }
}

internal spec fn Heap.is_in_use(self, id: u32) -> Bool { @in_use.has(id) }

// Whether the object that a word refers to, if any, is in use and has what it had.
internal spec fn Heap.spares(self, earlier: Heap, word: Word) -> Bool {
  if word is :text(id) | :list(id) | :record(id) | :object(id) {
    @is_in_use(id)
      and id < earlier.objects.size
      and identical(@objects[id], earlier.objects[id])
      and @registry.get(id) == earlier.registry.get(id)
      and if @objects[id].text is :shared(prefix) { @buffers.keeps(earlier.buffers, prefix) }
  } else {
    true
  }
}

// Whether each object that was in use still is, and has what it had.
internal spec fn Heap.spares_all(self, earlier: Heap) -> Bool {
  @buffers.extends(earlier.buffers) and every id: u32 {
    if earlier.is_in_use(id) {
      @is_in_use(id)
        and identical(@objects[id], earlier.objects[id])
        and @registry.get(id) == earlier.registry.get(id)
    }
  }
}

// Whether each text that has a handle reads as it did.
internal spec fn Heap.keeps_texts(self, earlier: Heap, handles: Handles) -> Bool {
  every handle: Handle {
    if handles.get(handle) is some(:text(id)) { @keeps_text(earlier, id) }
  }
}

internal spec fn Heap.keeps_text(self, earlier: Heap, id: u32) -> Bool {
  if earlier.is_in_use(id) and earlier.bytes(id) is not none {
    @is_in_use(id) and @bytes(id) == earlier.bytes(id)
  }
}

internal spec fn Heap.is_new(self, earlier: Heap, word: Word) -> Bool {
  word is :text(id) | :list(id) | :record(id) | :object(id)
    and @is_in_use(id)
    and not earlier.is_in_use(id)
}
