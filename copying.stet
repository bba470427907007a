// Copies a value as a type, so that the host can hand a script what would otherwise be refused.
part proofs/copying

import ./boundary { Boundary, number_to_word, scalar }
import ./errors { Misfit, Misuse }
import ./fitting { field_of, fits, has_declared_kinds, has_layout }
import ./heap { Heap }
import ./host { Form, Layout, are_ordered }
import ./number { is_equal }
import ./value { Value, Word }

// Nothing holds the copy until it's finished, so there can't be a collection in here.
internal fn copy_value(
  edit boundary: Boundary,
  given: Value,
  wanted: Form,
  layouts: [Layout],
) -> Value fails Misfit | Misuse {
  proved require are_ordered(layouts)

  claim boundary.heap.preserves_all_nodes(old boundary.heap)

  // What it returns is a copy, and passes the check that an answer gets.
  claim if (old boundary).to_word(given) returns word {
    if succeeds and is_intact(word, wanted, layouts, old boundary.heap) {
      boundary.to_word(result) returns made
        and is_copy(made, word, wanted, layouts, boundary.heap, old boundary.heap)
        and boundary.suits(made, wanted, layouts, :share)
    }
  }

  // It refuses what `convert` does, and otherwise only a u64 that's too large.
  claim if (old boundary).to_word(given) returns word {
    if not fits(word, wanted, layouts, old boundary.heap) {
      fails
    } else if is_intact(word, wanted, layouts, old boundary.heap) {
      succeeds or (fails Misfit { reason: :inexact(:u64(n), _), .. } and n >= 1 << 63)
    }
  }

  word = boundary.to_word(given)

  // All of it is checked first, so that `convert`'s misfit wins over a u64 that's too large.
  boundary.check(word, wanted, layouts, :convert)
  made = copy_word(word, wanted, layouts, edit boundary.heap)
  prove if is_intact(word, wanted, layouts, old boundary.heap) {
    boundary.suits(made, wanted, layouts, :share)
  } by {
    copy_can_be_shared(made, word, wanted, layouts, boundary.heap, old boundary.heap)
  }

  scalar(made, wanted) else boundary.to_value(made)
}

// Copies a value that fits its type. It fails only for a u64 that's too large for a script.
fn copy_word(word: Word, wanted: Form, layouts: [Layout], edit heap: Heap) -> Word fails Misfit {
  proved require are_ordered(layouts)
  decreases (wanted.reach(), wanted.nesting())

  claim terminates
  claim heap.preserves_all_nodes(old heap)
  claim if can_copy(word, wanted, layouts, old heap) {
    if succeeds {
      is_copy(result, word, wanted, layouts, heap, old heap)
    } else {
      fails Misfit { reason: :inexact(:u64(n), _), .. } and n >= 1 << 63
    }
  }

  match (word, wanted) {
    (:int(_) | :float(_), _) if scalar(word, wanted) is some(converted) => number_to_word(converted)
    (:list(place), :list(item)) => {
      form = item.form()
      var items = List<Word>()
      for i in 0..heap.words(place).size {
        invariant heap.preserves_all_nodes(old heap) and items.size == i
        invariant if can_copy(word, wanted, layouts, old heap) {
          every j in 0..i {
            is_copy(items[j], (old heap).items(place)[j], form, layouts, heap, old heap)
          }
        }

        // allow(deep-input): it goes no deeper than the type that the host declared.
        made = copy_word(heap.words(place)[i], form, layouts, edit heap) catch misfit {
          fail misfit.inside("[{i}]")
        }

        items.push(made)
      }

      heap.new_list(items)
    }
    (:record(place), :record(number)) => {
      layout = layouts[number]
      var fields = List<Word>()
      for i, field in layout.fields {
        invariant heap.preserves_all_nodes(old heap) and fields.size == i
        invariant if can_copy(word, wanted, layouts, old heap) {
          every j in 0..i {
            is_copy(
              fields[j],
              field_of(place, layout, j, old heap),
              layout.fields[j].form,
              layouts,
              heap,
              old heap,
            )
          }
        }

        each = heap.field(place, layout.placement, i)
        made = copy_word(each, field.form, layouts, edit heap) catch misfit {
          fail misfit.inside(".{field.name}")
        }

        fields.push(made)
      }

      heap.new_record(layout.placement, fields)
    }
    else => word
  }
}

// Whether `made` is a copy of a value in an earlier heap. Each list and record that the type
// describes is new, each number is equal and of its declared kind, and the rest is shared.
spec fn is_copy(
  made: Word,
  word: Word,
  wanted: Form,
  layouts: [Layout],
  heap: Heap,
  earlier: Heap,
) -> Bool {
  decreases (wanted.reach(), wanted.nesting())

  match (made, word, wanted) {
    (_, _, :plain(:f32 | :f64)) => made is :float(x) and is_equal(:f64(x), word)
    (_, _, :plain(type)) if type.is_number() => made is :int(n) and is_equal(:i64(n), word)
    (_, _, :plain(_) | :object(_)) => identical(made, word)
    (:list(new), :list(place), :list(item)) => heap.is_new(earlier, made)
      and heap.items(new).size == earlier.items(place).size
      and every i, each in earlier.items(place) {
        is_copy(heap.items(new)[i], each, item.form(), layouts, heap, earlier)
      }
    (:record(new), :record(place), :record(number)) if has_layout(new, number, layouts, heap) => {
      layout = layouts[number]
      heap.is_new(earlier, made) and every i, field in layout.fields {
        each = field_of(place, layout, i, earlier)
        is_copy(field_of(new, layout, i, heap), each, field.form, layouts, heap, earlier)
      }
    }
    else => false
  }
}

// Whether no list or record that the type describes has been freed, and each field has a position
// of its own. That this is so of whatever a host holds is only tested.
spec fn is_intact(word: Word, wanted: Form, layouts: [Layout], heap: Heap) -> Bool {
  decreases (wanted.reach(), wanted.nesting())

  match (word, wanted) {
    (:list(place), :list(item)) => heap.is_in_use(place)
      and every each in heap.items(place) { is_intact(each, item.form(), layouts, heap) }
    (:record(place), :record(number)) => heap.is_in_use(place)
      and if has_layout(place, number, layouts, heap) {
        layouts[number].placement.is_distinct() and every i, field in layouts[number].fields {
          is_intact(field_of(place, layouts[number], i, heap), field.form, layouts, heap)
        }
      }
    else => true
  }
}

spec fn can_copy(word: Word, wanted: Form, layouts: [Layout], heap: Heap) -> Bool {
  is_intact(word, wanted, layouts, heap) and fits(word, wanted, layouts, heap)
}
