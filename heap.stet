// The objects that scripts' words refer to, and their mark-and-sweep collector.
//
// A freed object keeps its place, and is left empty. So a stale word in a dead register is safe to
// mark: at worst it keeps some garbage until the next collection.
import ./handles { Handles }
import ./shapes { Placement, Shape, Shapes }
import ./value { Word }

// Costs are counted in words, of about 8 bytes each.
const word_bytes = 8
const object_cost = 8
const least_budget = 1 << 15

// A freed object keeps its buffers for the next one, unless they hold more words than this.
const largest_reused = 16

// The word that refers to an object says which of these fields it uses.
type Object { words: List<Word> = [], shape: Shape = 0, text: Text = "", is_marked: Bool = false }

internal type Heap {
  internal shapes: Shapes,
  objects: List<Object> = [],
  vacant: List<u32> = [],

  // The marked objects whose words haven't been looked at yet.
  unscanned: List<u32> = [],

  // How much may be allocated before the next collection.
  budget: Int = least_budget,

  // Tests set this, to collect before every allocation.
  internal is_stressed: Bool = false,
}

internal fn Heap.new(take shapes: Shapes) -> Heap { Heap { shapes } }

internal fn Heap.new_text(edit self, text: Str) -> Word {
  id = @new_object(text.size / word_bytes)
  @objects[id].text.add(text)
  :text(id)
}

internal fn Heap.new_list(edit self, items: [Word]) -> Word {
  id = @new_object(items.size)
  @objects[id].words.extend(items)
  :list(id)
}

internal fn Heap.new_record(edit self, placement: Placement, fields: [Word]) -> Word {
  id = @new_object(fields.size)
  edit record = @objects[id]
  record.shape = placement.shape
  record.words.grow_to(fields.size, :nil)
  for i, field in fields { record.words[placement.positions[i]] = field }
  :record(id)
}

fn Heap.new_object(edit self, cost: Size) -> u32 {
  @budget -= object_cost + cost
  if @vacant.pop() is some(id) { return id }
  @objects.push(Object {})
  u32(@objects.size - 1)
}

internal fn Heap.push(edit self, list: u32, item: Word) {
  @budget -= 1
  @objects[list].words.push(item)
}

internal fn Heap.text(self, id: u32) -> Str { @objects[id].text }

// A list's items, or a record's fields in the order of its shape.
internal fn Heap.words(self, id: u32) -> edit [Word] { @objects[id].words[..] }

internal fn Heap.shape(self, record: u32) -> Shape { @objects[record].shape }

internal fn Heap.object_count(self) -> Int { @objects.size - @vacant.size }

internal fn Heap.needs_collecting(self) -> Bool { @budget <= 0 or @is_stressed }

// Frees every object that can't be reached from a register, a constant or a handle.
internal fn Heap.collect(edit self, registers: [Word], constants: [Word], handles: Handles) {
  for word in registers { @mark(word) }
  for word in constants { @mark(word) }
  handles.each_word(word => @mark(word))
  while @unscanned.pop() is some(id) {
    for at in 0..@objects[id].words.size { @mark(@objects[id].words[at]) }
  }

  // The budget is as large as the work that was just done, so collecting takes a constant time for
  // each word that's allocated.
  work = registers.size + constants.size + handles.slot_count() + @sweep()
  @budget = max(least_budget, work)
}

inline fn Heap.mark(edit self, word: Word) {
  id = word.object() else return
  if @objects[id].is_marked { return }
  @objects[id].is_marked = true
  @unscanned.push(id)
}

// Returns the cost of what's live, plus 1 for each vacant place.
fn Heap.sweep(edit self) -> Int {
  var live = 0
  @vacant.clear()
  for id in reverse 0..@objects.size {
    edit object = @objects[id]
    cost = object.words.size + object.text.size / word_bytes
    if object.is_marked {
      object.is_marked = false
      live += object_cost + cost
    } else {
      if cost > largest_reused { object = Object {} }
      object.words.clear()
      object.text.clear()
      @vacant.push(u32(id))
    }
  }

  live + @vacant.size
}

// These are `words` and `shape` for claims, which need an answer for every id.
internal spec fn Heap.items(self, id: u32) -> [Word] {
  if id < @objects.size { @objects[id].words } else { [] }
}

internal spec fn Heap.shape_of(self, id: u32) -> Shape? {
  if id < @objects.size { @objects[id].shape } else { none }
}
