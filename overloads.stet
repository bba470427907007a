// Chooses among the host functions that have the same name and number of parameters.
import ./boundary { scalar, takes_scalar }
import ./fitting {
  Fit, counterpart, field_of, fits, fits_as_well, is_exact, keeps_exact_parts, plain_fit,
}
import ./heap { Heap }
import ./host { Declarations, Form, Layout, are_ordered }
import ./value { Type, Word }

internal type Choice = chosen(signature: u32) | none_fits | ambiguous

internal type Chooser {
  // The overloads that could take the arguments. It has room for the largest family from the start,
  // so that choosing doesn't allocate.
  viable: List<u32> = [],
}

internal fn Chooser.new(host: Declarations) -> Chooser {
  var chooser = Chooser {}
  for family in host.families { chooser.viable.reserve(family.overloads.size) }
  chooser
}

internal fn Chooser.choose(
  edit self,
  overloads: [u32],
  args: [Word],
  host: Declarations,
  heap: Heap,
) -> Choice {
  spec call = Call { args, host, heap }

  claim (result is :none_fits) == every number in overloads { not call.can_go_to(number) }
  claim if result is :chosen(chosen) {
    overloads.first_where(number => call.is_best(number, overloads)) == chosen
  } else {
    every number in overloads { not call.is_best(number, overloads) }
  }

  // No argument, item or field is converted if an overload that could be called takes it as it is.
  claim if result is :chosen(chosen) { call.converts_only_if_needed(chosen, overloads) }

  // An overload that's exact throughout is never met with a refusal.
  claim every number in overloads {
    if call.can_go_to(number) and call.is_exact_for(number) { result is :chosen(_) }
  }

  @viable.clear()
  for done, number in overloads {
    invariant @viable == overloads[..done].filter(each => call.can_go_to(each))

    if takes_all(number, args, host, heap) { @viable.push(number) }
  }

  if @viable.is_empty() { return :none_fits }
  for number in @viable {
    if is_best(number, @viable, args, host, heap) { return :chosen(number) }
  }

  :ambiguous
}

inline fn takes_all(overload: u32, args: [Word], host: Declarations, heap: Heap) -> Bool {
  claim result == Call { args, host, heap }.can_go_to(overload)

  parameters = host.signatures[overload].parameters
  for i, arg in args {
    if not takes(arg, parameters[i].form, host.layouts, heap) { return false }
  }

  true
}

// Whether no other viable overload is better for any part of any argument.
inline fn is_best(
  overload: u32,
  viable: [u32],
  args: [Word],
  host: Declarations,
  heap: Heap,
) -> Bool {
  spec call = Call { args, host, heap }

  proved require call.can_go_to(overload) and every other in viable { call.can_go_to(other) }

  claim result == call.is_best(overload, viable)
  claim if result { call.converts_only_if_needed(overload, viable) }
  claim if call.is_exact_for(overload) { result }

  parameters = host.signatures[overload].parameters
  for other in viable {
    if other == overload { continue }
    rivals = host.signatures[other].parameters
    for i, arg in args {
      if not is_as_good(arg, parameters[i].form, rivals[i].form, host.layouts, heap) {
        return false
      }
    }
  }

  true
}

// Returns false just when converting the value would fail.
inline fn takes(word: Word, wanted: Form, layouts: [Layout], heap: Heap) -> Bool {
  proved require are_ordered(layouts)
  decreases (wanted.reach(), wanted.nesting(), 1)

  claim terminates
  claim result == fits(word, wanted, layouts, heap)

  // allow(deep-input): it goes no deeper than the type that the host declared.
  scalar(word, wanted) is not none or takes_other(word, wanted, layouts, heap)
}

// This is `Boundary.check_other` without the misfit. It can't call that, since making a misfit
// allocates, and a simple crossing has to pass over an overload without allocating. Sharing just
// the cases that have no parts slows a crossing too. Both are proved against `fits`, so they agree.
fn takes_other(word: Word, wanted: Form, layouts: [Layout], heap: Heap) -> Bool {
  proved require are_ordered(layouts) and not (wanted is :plain(type) and takes_scalar(type, word))
  decreases (wanted.reach(), wanted.nesting(), 0)

  claim result == fits(word, wanted, layouts, heap)

  match (word, wanted) {
    (_, :plain(:any)) | (:function(_), :plain(:function)) | (:text(_), :plain(:text)) => {}
    (:list(place), :list(item)) => {
      form = item.form()
      for each in heap.words(place) {
        if not takes(each, form, layouts, heap) { return false }
      }
    }
    (:record(place), :record(number)) if heap.shape(place) == layouts[number].placement.shape => {
      layout = layouts[number]
      for i, field in layout.fields {
        each = heap.field(place, layout.placement, i)
        if not takes(each, field.form, layouts, heap) { return false }
      }
    }
    (:object(place), :object(class)) if heap.registry.fits(place, class) => {}
    else => return false
  }

  true
}

// Of two types that can take a value, whether `one` is at least as good for every part of it.
inline fn is_as_good(word: Word, one: Form, other: Form, layouts: [Layout], heap: Heap) -> Bool {
  proved require are_ordered(layouts)
  proved require fits(word, one, layouts, heap) and fits(word, other, layouts, heap)
  decreases (one.reach(), one.nesting(), 1)

  claim terminates
  claim result == fits_as_well(word, one, other, layouts, heap)
  claim if result { keeps_exact_parts(word, one, other, layouts, heap) }
  claim if is_exact(word, one, layouts, heap) { result }

  match (one, other) {
    (:plain(a), :plain(b)) => Int(fit(word, a)) <= Int(fit(word, b))

    // A list's, a record's or an object's own type beats `any`, which is the only plain type that
    // takes one.
    (:plain(_), _) => false
    (_, :plain(_)) => true
    // allow(deep-input): it goes no deeper than the type that the host declared.
    else => is_as_good_inside(word, one, other, layouts, heap)
  }
}

fn is_as_good_inside(word: Word, one: Form, other: Form, layouts: [Layout], heap: Heap) -> Bool {
  proved require are_ordered(layouts) and one is not :plain(_) and other is not :plain(_)
  proved require fits(word, one, layouts, heap) and fits(word, other, layouts, heap)
  decreases (one.reach(), one.nesting(), 0)

  claim result == fits_as_well(word, one, other, layouts, heap)
  claim if result { keeps_exact_parts(word, one, other, layouts, heap) }
  claim if is_exact(word, one, layouts, heap) { result }

  match (word, one, other) {
    (:list(place), :list(a), :list(b)) => {
      (form, rival) = (a.form(), b.form())
      for each in heap.words(place) {
        if not is_as_good(each, form, rival, layouts, heap) { return false }
      }
    }
    (:record(place), :record(a), :record(b)) => for i, field in layouts[a].fields {
      invariant if is_exact(word, other, layouts, heap) {
        every done in 0..i {
          is_exact(
            field_of(place, layouts[a], done, heap),
            layouts[a].fields[done].form,
            layouts,
            heap,
          )
        }
      }

      position = layouts[a].placement.positions[i]
      j = layouts[b].placement.positions.find(position) else panic("they have the same names")
      each = heap.field(place, layouts[a].placement, i)
      if not is_as_good(each, field.form, layouts[b].fields[j].form, layouts, heap) { return false }
    }
    (:object(_), _, _) => {}
    else => panic("both types can take the value")
  }

  true
}

inline fn fit(word: Word, type: Type) -> Fit {
  claim if plain_fit(word, type) is some(expected) { result == expected }

  match (word, type) {
    (_, :any) => :any
    (:int(_), :i64) | (:float(_), :f64) => :exact
    (:int(_), :f32 | :f64) => :converted
    (:int(_), _) | (:float(_), :f32) => :resized
    (:float(_), _) => :converted
    else => :exact
  }
}

// A script's call of a host function, for claims.
internal spec data Call { args: [Word], host: Declarations, heap: Heap }

internal spec fn Call.form(self, overload: u32, arg: Int) -> Form? {
  signature = try @host.signatures.get(overload)
  (try signature.parameters.get(arg)).form
}

internal spec fn Call.can_go_to(self, overload: u32) -> Bool {
  every arg, word in @args {
    @form(overload, arg) is some(form) and fits(word, form, @host.layouts, @heap)
  }
}

spec fn Call.is_exact_for(self, overload: u32) -> Bool {
  every arg, word in @args {
    @form(overload, arg) is some(form) and is_exact(word, form, @host.layouts, @heap)
  }
}

// Whether an overload can be called, and no other that can is better for any part of any argument.
internal spec fn Call.is_best(self, overload: u32, overloads: [u32]) -> Bool {
  @can_go_to(overload) and every other in overloads {
    if other != overload and @can_go_to(other) {
      every arg, word in @args {
        @form(overload, arg) is some(a)
          and @form(other, arg) is some(b)
          and fits_as_well(word, a, b, @host.layouts, @heap)
      }
    }
  }
}

internal spec fn Call.converts_only_if_needed(self, chosen: u32, overloads: [u32]) -> Bool {
  every other in overloads {
    if other != chosen and @can_go_to(other) {
      every arg, word in @args {
        @form(chosen, arg) is some(a)
          and @form(other, arg) is some(b)
          and keeps_exact_parts(word, a, b, @host.layouts, @heap)
      }
    }
  }
}
