part of boundary

// What's been delivered stays so, as long as its handles and cells are left alone.
proof fn still_delivers(
  earlier: Boundary,
  later: Boundary,
  value: Value,
  word: Word,
  wanted: Form,
  layouts: [Layout],
  first: Int,
  lower: Int,
) {
  require earlier.delivers(value, word, wanted, layouts, first), lower <= first
  require later.preserves_deliveries(earlier, first)
  decreases (wanted.reach(), wanted.nesting())

  about earlier.delivers(value, word, wanted, layouts, first),
    later.delivers(value, word, wanted, layouts, lower)

  claim later.delivers(value, word, wanted, layouts, lower)

  match (value, word, wanted) {
    (:list(handle), :list(place), :list(item)) => if earlier.handles.span_of(handle) is some(span) {
      prove every i, each in earlier.heap.items(place) {
        later.delivers_at(span.start + i, each, item.form(), layouts, lower)
      } by {
        still_delivers(
          earlier,
          later,
          earlier.handles.cell(span.start + i) else :nil,
          each,
          item.form(),
          layouts,
          first,
          lower,
        )
      }
    }
    (:record(handle), :record(place), :record(number)) => if earlier.handles.span_of(handle)
        is some(span) {
      prove every i, field in layouts[number].fields {
        later.delivers_at(
          span.start + i,
          field_of(place, layouts[number], i, earlier.heap),
          field.form,
          layouts,
          lower,
        )
      } by {
        still_delivers(
          earlier,
          later,
          earlier.handles.cell(span.start + i) else :nil,
          field_of(place, layouts[number], i, earlier.heap),
          field.form,
          layouts,
          first,
          lower,
        )
      }
    }
    else => {}
  }
}

spec fn Boundary.preserves_deliveries(self, earlier: Boundary, first: Int) -> Bool {
  identical(@heap, earlier.heap)
    and (every handle: Handle {
      earlier.handles.get(handle) is none or @handles.preserves_value(earlier.handles, handle)
    })
    and every at in first..earlier.handles.cell_count() {
      identical(@handles.cell(at), earlier.handles.cell(at))
    }
}
