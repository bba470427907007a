// How the heap stores and joins texts.
part of heap

// Copying a text of up to this many bytes is cheaper than sharing a buffer.
const longest_copied = 256

type Content = own(Text) | shared(Prefix)

internal fn Heap.new_text(edit self, text: Str) -> Word {
  claim @is_new(old self, result) and @preserves_all_nodes(old self)
  claim result is :text(place) and @bytes(place) == text.bytes

  place = @new_node(text.size / word_bytes)
  @nodes[place].text.emptied().add(text)
  :text(place)
}

// Copies `first` unless it's at the end of a buffer, as the latest version of a growing text is.
internal fn Heap.join(edit self, first: u32, second: u32) -> Word {
  claim @is_new(old self, result) and @preserves_all_nodes(old self)
  claim if (old self).is_in_use(first) and (old self).is_in_use(second) {
    (old self).bytes(first) is some(start)
      and (old self).bytes(second) is some(end)
      and result is :text(place)
      and @bytes(place) == start + end
  }

  if @nodes[first].text is :shared(start) and @buffers.can_append(start) {
    // This is a copy because it may be in the same buffer.
    end = Text(@text(second))
    place = @new_node(end.size / word_bytes)
    @nodes[place].text = :shared(@buffers.append(start, end))
    return :text(place)
  }

  size = @text(first).size + @text(second).size
  place = @new_node(size / word_bytes)
  var joined = replace(edit @nodes[place].text.emptied(), "")
  joined.reserve(size)
  joined.add(@text(first))
  joined.add(@text(second))
  @nodes[place].text = if size <= longest_copied {
    :own(joined)
  } else {
    :shared(@buffers.add(joined))
  }

  :text(place)
}

internal fn Heap.text(self, place: u32) -> Str {
  claim @bytes(place) == result.bytes

  match @nodes[place].text {
    :own(text) => text
    :shared(prefix) => @buffers.read(prefix)
  }
}

// Makes it an empty text of its own, which keeps any memory that it had.
inline fn Content.emptied(edit self) -> edit Text {
  if self is :shared(_) { self = :own("") }
  :own(text) = edit self else panic("it has just been made so")
  text.clear()
  text
}

// This is `text` for claims, which need an answer for every place.
internal spec fn Heap.bytes(self, place: u32) -> [u8]? {
  match (try @nodes.get(place)).text {
    :own(text) => text.bytes
    :shared(prefix) => @buffers.bytes(prefix)
  }
}

// Whether a text that was in use still is, and reads as it did, however it's now stored.
internal spec fn Heap.preserves_text(self, earlier: Heap, place: u32) -> Bool {
  if earlier.is_in_use(place) and earlier.bytes(place) is not none {
    @is_in_use(place) and @bytes(place) == earlier.bytes(place)
  }
}

// Whether each text that has a handle reads as it did.
internal spec fn Heap.preserves_held_texts(self, earlier: Heap, handles: Handles) -> Bool {
  every handle: Handle {
    if handles.get(handle) is some(:text(place)) { @preserves_text(earlier, place) }
  }
}
