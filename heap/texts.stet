// How the heap stores and joins texts.
part of heap

// Copying a text of up to this many bytes is cheaper than sharing a buffer.
const longest_copied = 256

// A long text that a join has made is a prefix of a shared buffer. Any other has its own bytes.
type StoredText = own(Text) | shared(Prefix)

internal fn Heap.new_text(edit self, text: Str) -> Word {
  claim @is_new(old self, result) and @preserves_all_nodes(old self)
  claim result is :text(place) and @bytes(place) == text.bytes

  place = @new_node(text.size / word_bytes)
  @nodes[place].text.set(text)
  :text(place)
}

// Copies `first` unless it's at the end of a buffer, as the latest version of a growing text is.
internal fn Heap.join(edit self, first: u32, second: u32) -> Word {
  claim @is_new(old self, result) and @preserves_all_nodes(old self)
  claim if (old self).is_in_use(first) and (old self).is_in_use(second) {
    (old self).bytes(first) is some(start)
      and (old self).bytes(second) is some(end)
      and result is :text(place)
      and @bytes(place) == start + end
  }

  if @nodes[first].text is :shared(start) and @buffers.can_append(start) {
    // This is a copy because it may be in the same buffer.
    end = Text(@text(second))
    place = @new_node(end.size / word_bytes)
    @nodes[place].text = :shared(@buffers.append(start, end))
    return :text(place)
  }

  size = @text(first).size + @text(second).size
  place = @new_node(size / word_bytes)

  // The text is built outside its node, since the heap can't be read while a node is being edited.
  // It still uses the memory that the node kept when it was last freed.
  var joined = @nodes[place].text.take_memory()
  joined.reserve(size)
  joined.add(@text(first))
  joined.add(@text(second))
  @nodes[place].text = if size <= longest_copied {
    :own(joined)
  } else {
    :shared(@buffers.add(joined))
  }

  :text(place)
}

internal fn Heap.text(self, place: u32) -> Str {
  claim @bytes(place) == result.bytes

  match @nodes[place].text {
    :own(text) => text
    :shared(prefix) => @buffers.read(prefix)
  }
}

// Overwrites it with a text of its own, in any memory that it has.
inline fn StoredText.set(edit self, text: Str) {
  @clear()
  :own(own) = edit self else panic("a text that's been cleared is its own")
  own.add(text)
}

// Makes it an empty text of its own, which keeps any memory that it had.
inline fn StoredText.clear(edit self) {
  if self is :shared(_) { self = :own("") }
  if edit self is :own(own) { own.clear() }
}

// Gives up any memory that it has, as an empty text.
inline fn StoredText.take_memory(edit self) -> Text {
  :own(own) = edit self else return ""
  own.clear()
  replace(edit own, "")
}

// A shared text's bytes count as its buffer's.
inline fn StoredText.own_size(self) -> Size {
  if self is :own(own) { own.size } else { 0 }
}

// This is `text` for claims, which need an answer for every place.
internal spec fn Heap.bytes(self, place: u32) -> [u8]? {
  match (try @nodes.get(place)).text {
    :own(text) => text.bytes
    :shared(prefix) => @buffers.bytes(prefix)
  }
}

// Whether a text that was in use still is, and reads as it did, however it's now stored.
internal spec fn Heap.preserves_text(self, earlier: Heap, place: u32) -> Bool {
  if earlier.is_in_use(place) and earlier.bytes(place) is not none {
    @is_in_use(place) and @bytes(place) == earlier.bytes(place)
  }
}

// Whether each text that has a handle reads as it did.
internal spec fn Heap.preserves_held_texts(self, earlier: Heap, handles: Handles) -> Bool {
  every handle: Handle {
    if handles.get(handle) is some(:text(place)) { @preserves_text(earlier, place) }
  }
}
