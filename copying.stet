// Copies a value as a type, so that the host can hand a script what would otherwise be refused.
import ./boundary { Boundary, number_to_word, scalar }
import ./errors { Misfit, Misuse }
import ./heap { Heap }
import ./host { Form, Layout, are_ordered }
import ./value { Value, Word }

// Nothing holds the copy until it's finished, so there can't be a collection in here.
internal fn copy_value(
  edit boundary: Boundary,
  given: Value,
  wanted: Form,
  layouts: [Layout],
) -> Value fails Misfit | Misuse {
  proved require are_ordered(layouts)

  word = boundary.to_word(given)

  // All of it is checked first, so that `convert`'s misfit wins over a u64 that's too large.
  boundary.check(word, wanted, layouts, :convert)
  made = copy_word(word, wanted, layouts, edit boundary.heap)
  scalar(made, wanted) else boundary.to_value(made)
}

// Copies a value that fits its type. It fails only for a u64 that's too large for a script.
fn copy_word(word: Word, wanted: Form, layouts: [Layout], edit heap: Heap) -> Word fails Misfit {
  proved require are_ordered(layouts)
  decreases (wanted.reach(), wanted.nesting())

  claim terminates

  match (word, wanted) {
    (:int(_) | :float(_), _) if scalar(word, wanted) is some(converted) => number_to_word(converted)
    (:list(id), :list(item)) => {
      form = item.form()
      var items = List<Word>()
      for i in 0..heap.words(id).size {
        // allow(deep-input): it goes no deeper than the type that the host declared.
        made = copy_word(heap.words(id)[i], form, layouts, edit heap) catch misfit {
          fail misfit.inside("[{i}]")
        }

        items.push(made)
      }

      heap.new_list(items)
    }
    (:record(id), :record(number)) => {
      layout = layouts[number]
      var fields = List<Word>()
      for i, field in layout.fields {
        each = heap.words(id)[layout.placement.positions[i]]
        made = copy_word(each, field.form, layouts, edit heap) catch misfit {
          fail misfit.inside(".{field.name}")
        }

        fields.push(made)
      }

      heap.new_record(layout.placement, fields)
    }
    else => word
  }
}
