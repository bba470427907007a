// The bytes of the long texts that joins have made. Each of those is a prefix of a buffer, which
// others may share. Adding to the end of a buffer changes none of its prefixes, so a join can often
// do just that.
import ./places { Places }

internal data Prefix { buffer: u32, size: Size }

// During a collection, `needed` is the size of the longest prefix that has been marked.
type Buffer { text: Text = "", needed: Size = 0 }

internal type Buffers { all: List<Buffer> = [], in_use: Places = Places() }
  claim @in_use.size() == @all.size
  claim every number: u32 {
    if number < @all.size { @in_use.has(number) or @all[number].text.size == 0 }
  }

internal fn Buffers.new() -> Buffers { Buffers {} }

internal fn Buffers.read(self, prefix: Prefix) -> Str {
  claim @bytes(prefix) == result.bytes

  @all[prefix.buffer].text[..prefix.size]
}

internal fn Buffers.add(edit self, take text: Text) -> Prefix {
  claim @preserves_all_prefixes(old self) and @bytes(result) == (old text).bytes

  prefix = Prefix { buffer: @in_use.add_any(), size: text.size }
  if prefix.buffer == @all.size { @all.push(Buffer {}) }
  @all[prefix.buffer].text = text
  prefix
}

// Whether nothing follows a prefix in its buffer.
internal fn Buffers.can_append(self, start: Prefix) -> Bool {
  start.size > 0 and start.size == @all[start.buffer].text.size
}

internal fn Buffers.append(edit self, start: Prefix, end: Str) -> Prefix {
  require @can_append(start)

  claim @preserves_all_prefixes(old self)
  claim (old self).bytes(start) is some(bytes) and @bytes(result) == bytes + end.bytes

  @all[start.buffer].text.add(end)
  Prefix { ..start, size: start.size + end.size }
}

// Has the next `trim` preserve a prefix.
internal fn Buffers.mark(edit self, prefix: Prefix) {
  claim @preserves_all_prefixes(old self) and @is_marked(prefix)
  claim every other: Prefix { not (old self).is_marked(other) or @is_marked(other) }

  edit buffer = @all[prefix.buffer]
  buffer.needed = max(buffer.needed, prefix.size)
}

// Cuts each buffer down to its longest marked prefix, so that a short text never keeps the bytes of
// a long one. Returns how many bytes are left.
internal fn Buffers.trim(edit self) -> Int {
  claim every prefix: Prefix {
    not (old self).is_marked(prefix) or @preserves_prefix(old self, prefix)
  }

  var live = 0
  for rank in reverse 0..@in_use.count {
    invariant rank <= @in_use.count and @all.size == old @all.size
    invariant every number: u32 {
      if number < @all.size and @in_use.rank_of(number) < rank {
        identical(@all[number], (old @all)[number])
      }
    }

    invariant every prefix: Prefix {
      not (old self).is_marked(prefix) or @preserves_prefix(old self, prefix)
    }

    number = @in_use.at(rank)
    edit buffer = @all[number]
    needed = replace(edit buffer.needed, 0)
    if needed < buffer.text.size {
      buffer.text.truncate(needed)
      buffer.text.shrink_to_fit()
    }

    if needed == 0 { @in_use.remove(number) }
    live += needed
  }

  live
}

// This is `read` for claims, which need an answer for every prefix.
internal spec fn Buffers.bytes(self, prefix: Prefix) -> [u8]? {
  buffer = try @all.get(prefix.buffer)
  if prefix.size <= buffer.text.size { buffer.text.bytes[..prefix.size] } else { none }
}

internal spec fn Buffers.is_marked(self, prefix: Prefix) -> Bool {
  prefix.buffer < @all.size and prefix.size <= @all[prefix.buffer].needed
}

// Whether a prefix that could be read still reads the same.
internal spec fn Buffers.preserves_prefix(self, earlier: Buffers, prefix: Prefix) -> Bool {
  earlier.bytes(prefix) is none or @bytes(prefix) == earlier.bytes(prefix)
}

internal spec fn Buffers.preserves_all_prefixes(self, earlier: Buffers) -> Bool {
  every prefix: Prefix { @preserves_prefix(earlier, prefix) }
}
