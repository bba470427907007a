// The objects that scripts' words refer to.
import ./value { Word }

type Object { text: Text = "" }

internal type Heap { objects: List<Object> = [] }

internal fn Heap.new() -> Heap { Heap {} }

internal fn Heap.new_text(edit self, text: Str) -> Word {
  @objects.push(Object { text })
  :text(u32(@objects.size - 1))
}

internal fn Heap.text(self, id: u32) -> Str { @objects[id].text }
