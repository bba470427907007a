// The objects that scripts' words refer to.
import ./shapes { Placement, Shape, Shapes }
import ./value { Word }

// The word that refers to an object says which of these fields it uses.
type Object { words: List<Word> = [], shape: Shape = 0, text: Text = "" }

internal type Heap { internal shapes: Shapes, objects: List<Object> = [] }

internal fn Heap.new(take shapes: Shapes) -> Heap { Heap { shapes } }

internal fn Heap.new_text(edit self, text: Str) -> Word {
  id = @new_object()
  @objects[id].text.add(text)
  :text(id)
}

internal fn Heap.new_list(edit self, items: [Word]) -> Word {
  id = @new_object()
  @objects[id].words.extend(items)
  :list(id)
}

internal fn Heap.new_record(edit self, placement: Placement, fields: [Word]) -> Word {
  id = @new_object()
  edit record = @objects[id]
  record.shape = placement.shape
  record.words.grow_to(fields.size, :nil)
  for i, field in fields { record.words[placement.positions[i]] = field }
  :record(id)
}

fn Heap.new_object(edit self) -> u32 {
  @objects.push(Object {})
  u32(@objects.size - 1)
}

internal fn Heap.push(edit self, list: u32, item: Word) { @objects[list].words.push(item) }

internal fn Heap.text(self, id: u32) -> Str { @objects[id].text }

// A list's items, or a record's fields in the order of its shape.
internal fn Heap.words(self, id: u32) -> edit [Word] { @objects[id].words[..] }

internal fn Heap.shape(self, record: u32) -> Shape { @objects[record].shape }
