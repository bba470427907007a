// How well a script's value fits a declared type. Apart from `Fit`, this file is only for claims,
// and the code that converts and chooses is proved against it.
import ./heap { Heap }
import ./host { Form, Layout }
import ./number { has_equal }
import ./value { Type, Word }

// How well a value fits a type without parts, from best to worst. `resized` is an integer as
// another integer type or a float as an f32, and `converted` is one as the other.
internal type Fit = exact | resized | converted | any

// Whether a type can take a value.
internal spec fn fits(word: Word, wanted: Form, layouts: [Layout], heap: Heap) -> Bool {
  decreases (wanted.reach(), wanted.nesting())

  match (word, wanted) {
    (_, :plain(type)) => plain_fit(word, type) is not none
    (:list(place), :list(item)) => every each in heap.items(place) {
      fits(each, item.form(), layouts, heap)
    }
    (:record(place), :record(number))
      if has_layout(place, number, layouts, heap) => every i, field in layouts[number].fields {
        fits(field_of(place, layouts[number], i, heap), field.form, layouts, heap)
      }
    (:object(place), :object(class)) =>
      heap.registry.get(place) is some(entry) and entry.class == class and entry.id is not none
    else => false
  }
}

// Whether a value has a float wherever an f32 or an f64 is declared, and an integer wherever
// another type of number is.
internal spec fn has_declared_kinds(
  word: Word,
  declared: Form,
  layouts: [Layout],
  heap: Heap,
) -> Bool {
  decreases (declared.reach(), declared.nesting())

  match (word, declared) {
    (_, :plain(:f32 | :f64)) => word is :float(_)
    (_, :plain(type)) => word is :int(_) or not type.is_number()
    (_, :object(_)) => true
    (:list(place), :list(item)) => every each in heap.items(place) {
      has_declared_kinds(each, item.form(), layouts, heap)
    }
    (:record(place), :record(number))
      if has_layout(place, number, layouts, heap) => every i, field in layouts[number].fields {
        has_declared_kinds(field_of(place, layouts[number], i, heap), field.form, layouts, heap)
      }
    else => false
  }
}

// Of two types that can take a value, whether `one` is at least as good for every part of it.
internal spec fn fits_as_well(
  word: Word,
  one: Form,
  other: Form,
  layouts: [Layout],
  heap: Heap,
) -> Bool {
  decreases (one.reach(), one.nesting())

  match (word, one, other) {
    (_, _, :plain(:any)) | (:object(_), :object(_), _) => true
    (_, :plain(a), :plain(b)) => plain_fit(word, a) is some(fit)
      and plain_fit(word, b) is some(rival)
      and Int(fit) <= Int(rival)
    (:list(place), :list(a), :list(b)) => every each in heap.items(place) {
      fits_as_well(each, a.form(), b.form(), layouts, heap)
    }
    (:record(place), :record(a), :record(b))
      if has_layout(place, a, layouts, heap)
        and b < layouts.size => every i, field in layouts[a].fields {
          if counterpart(layouts[a], i, layouts[b]) is some(form) {
            fits_as_well(field_of(place, layouts[a], i, heap), field.form, form, layouts, heap)
          }
        }
    else => false
  }
}

internal spec fn plain_fit(word: Word, type: Type) -> Fit? {
  match (word, type) {
    (_, :any) => :any
    (:nil, :nil) | (:bool(_), :bool) | (:function(_), :function) | (:text(_), :text) => :exact
    (:int(_), :i64) | (:float(_), :f64) => :exact
    _ if not has_equal(type, word) => none
    (:int(_), :f32 | :f64) => :converted
    (:int(_), _) | (:float(_), :f32) => :resized
    else => :converted
  }
}

// Whether a record has a layout's fields. Every declared layout uses only earlier ones.
internal spec fn has_layout(record: u32, number: u32, layouts: [Layout], heap: Heap) -> Bool {
  number < layouts.size
    and layouts[number].uses_only(number)
    and heap.shape_of(record) == layouts[number].placement.shape
}

// A record's value for one of its layout's fields.
internal spec fn field_of(record: u32, layout: Layout, field: Int, heap: Heap) -> Word {
  position = layout.placement.positions.get(field) else return :nil
  heap.items(record).get(position) else :nil
}

// Whether a value is of a type as it stands: every integer in it is wanted as an i64, every float
// as an f64, and nothing as `any`.
internal spec fn is_exact(word: Word, wanted: Form, layouts: [Layout], heap: Heap) -> Bool {
  decreases (wanted.reach(), wanted.nesting())

  match (word, wanted) {
    (:int(_), :plain(:i64)) | (:float(_), :plain(:f64)) => true
    (:nil, :plain(:nil)) | (:bool(_), :plain(:bool)) => true
    (:function(_), :plain(:function)) | (:text(_), :plain(:text)) => true
    (:object(_), :object(_)) => fits(word, wanted, layouts, heap)
    (:list(place), :list(item)) => every each in heap.items(place) {
      is_exact(each, item.form(), layouts, heap)
    }
    (:record(place), :record(number))
      if has_layout(place, number, layouts, heap) => every i, field in layouts[number].fields {
        is_exact(field_of(place, layouts[number], i, heap), field.form, layouts, heap)
      }
    else => false
  }
}

// Whether no part of a value is converted for `chosen` that `other` would take as it is.
internal spec fn keeps_exact_parts(
  word: Word,
  chosen: Form,
  other: Form,
  layouts: [Layout],
  heap: Heap,
) -> Bool {
  decreases (chosen.reach(), chosen.nesting())

  (not is_exact(word, other, layouts, heap) or is_exact(word, chosen, layouts, heap))
    and match (word, chosen, other) {
      (:list(place), :list(a), :list(b)) => every each in heap.items(place) {
        keeps_exact_parts(each, a.form(), b.form(), layouts, heap)
      }
      (:record(place), :record(a), :record(b))
        if has_layout(place, a, layouts, heap)
          and b < layouts.size => every i, field in layouts[a].fields {
            if counterpart(layouts[a], i, layouts[b]) is some(form) {
              keeps_exact_parts(
                field_of(place, layouts[a], i, heap),
                field.form,
                form,
                layouts,
                heap,
              )
            }
          }
      else => true
    }
}

// The type that another layout with the same names gives to one of a layout's fields.
internal spec fn counterpart(layout: Layout, field: Int, other: Layout) -> Form? {
  position = try layout.placement.positions.get(field)
  (try other.fields.get(try other.placement.positions.find(position))).form
}
