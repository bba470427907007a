part of copying

// Making new nodes doesn't disturb what's left to copy.
proof fn can_still_copy(word: Word, wanted: Form, layouts: [Layout], earlier: Heap, later: Heap) {
  require can_copy(word, wanted, layouts, earlier), later.preserves_all_nodes(earlier)
  decreases (wanted.reach(), wanted.nesting())

  about is_intact(word, wanted, layouts, earlier), later.preserves_all_nodes(earlier)

  claim can_copy(word, wanted, layouts, later)

  match (word, wanted) {
    (:list(place), :list(item)) => {
      prove every each in earlier.items(place) { can_copy(each, item.form(), layouts, later) } by {
        can_still_copy(each, item.form(), layouts, earlier, later)
      }
    }
    (:record(place), :record(number)) => {
      layout = layouts[number]
      prove every i, field in layout.fields {
        can_copy(field_of(place, layout, i, later), field.form, layouts, later)
      } by {
        can_still_copy(field_of(place, layout, i, earlier), field.form, layouts, earlier, later)
      }
    }
    else => {}
  }
}

// A copy that was made between `start` and `end` is one over any longer time in which nodes are
// only added.
proof fn still_a_copy(
  made: Word,
  word: Word,
  wanted: Form,
  layouts: [Layout],
  earlier: Heap,
  start: Heap,
  end: Heap,
  later: Heap,
) {
  require is_copy(made, word, wanted, layouts, end, start), can_copy(word, wanted, layouts, earlier)
  require start.preserves_all_nodes(earlier), later.preserves_all_nodes(end)
  decreases (wanted.reach(), wanted.nesting())

  about is_copy(made, word, wanted, layouts, end, start),
    is_copy(made, word, wanted, layouts, later, earlier)

  claim is_copy(made, word, wanted, layouts, later, earlier)

  match (made, word, wanted) {
    (:list(new), :list(place), :list(item)) => {
      prove every i, each in earlier.items(place) {
        is_copy(later.items(new)[i], each, item.form(), layouts, later, earlier)
      } by {
        still_a_copy(end.items(new)[i], each, item.form(), layouts, earlier, start, end, later)
      }
    }
    (:record(new), :record(place), :record(number)) => {
      layout = layouts[number]
      prove every i, field in layout.fields {
        each = field_of(place, layout, i, earlier)
        is_copy(field_of(new, layout, i, later), each, field.form, layouts, later, earlier)
      } by {
        (part, original) = (field_of(new, layout, i, end), field_of(place, layout, i, start))
        still_a_copy(part, original, field.form, layouts, earlier, start, end, later)
      }
    }
    else => {}
  }
}

// A copy passes the check that an answer gets.
proof fn copy_can_be_shared(
  made: Word,
  word: Word,
  wanted: Form,
  layouts: [Layout],
  heap: Heap,
  earlier: Heap,
) {
  require is_copy(made, word, wanted, layouts, heap, earlier),
    can_copy(word, wanted, layouts, earlier)
  require heap.preserves_all_nodes(earlier)
  decreases (wanted.reach(), wanted.nesting())

  claim fits(made, wanted, layouts, heap) and has_declared_kinds(made, wanted, layouts, heap)

  match (made, word, wanted) {
    (:list(new), :list(place), :list(item)) => {
      form = item.form()
      prove every i, each in heap.items(new) {
        fits(each, form, layouts, heap) and has_declared_kinds(each, form, layouts, heap)
      } by {
        copy_can_be_shared(each, earlier.items(place)[i], form, layouts, heap, earlier)
      }
    }
    (:record(new), :record(place), :record(number)) => {
      layout = layouts[number]
      prove every i, field in layout.fields {
        each = field_of(new, layout, i, heap)
        fits(each, field.form, layouts, heap)
          and has_declared_kinds(each, field.form, layouts, heap)
      } by {
        (part, original) = (field_of(new, layout, i, heap), field_of(place, layout, i, earlier))
        copy_can_be_shared(part, original, field.form, layouts, heap, earlier)
      }
    }
    else => {}
  }
}
