// Chooses among the host functions that have the same name and number of parameters.
part proofs/overloads

import ./boundary { scalar, takes_scalar }
import ./fitting { Fit, field_of, fits, keeps_exact_parts, meets }
import ./heap { Heap }
import ./host { Declarations, Form, Layout, are_ordered }
import ./value { Word }

internal type Choice = chosen(signature: u32) | none_fits | ambiguous

// Its lists have room for the largest family from the start, so that choosing doesn't allocate.
internal type Chooser {
  // The overloads that could take the arguments.
  viable: List<u32> = [],

  // A row for each of those, with a Fit for each argument.
  fits: List<Fit> = [],
}

internal fn Chooser.new(host: Declarations) -> Chooser {
  var chooser = Chooser {}
  for family in host.families {
    chooser.viable.reserve(family.overloads.size)
    chooser.fits.reserve(family.overloads.size * family.count)
  }

  chooser
}

internal fn Chooser.choose(
  edit self,
  overloads: [u32],
  args: [Word],
  host: Declarations,
  heap: Heap,
) -> Choice {
  spec call = Call { args, host, heap }

  claim (result is :none_fits) == every number in overloads { not call.can_go_to(number) }
  claim if result is :chosen(chosen) {
    overloads.first_where(number => call.is_best(number, overloads)) == chosen
  } else {
    every number in overloads { not call.is_best(number, overloads) }
  }

  // No argument, item or field is converted if an overload that could be called takes it as it is.
  claim if result is :chosen(chosen) { call.converts_only_if_needed(chosen, overloads) }

  @viable.clear()
  @fits.clear()
  for done, number in overloads {
    invariant @viable == overloads[..done].filter(each => call.can_go_to(each))
    invariant @fits.size == @viable.size * args.size
    invariant call.has_rows(@viable, @fits)

    row_start = @fits.size
    for i, parameter in host.signatures[number].parameters {
      invariant @fits.size == row_start + i and i <= args.size
      invariant call.has_rows(@viable, @fits)
      invariant every arg in 0..i { call.has_fit(number, arg, @fits[row_start + arg]) }

      @fits.push(fit(args[i], parameter.form, host.layouts, heap) else break)
    }

    if @fits.size == row_start + args.size {
      @viable.push(number)
    } else {
      @fits.truncate(row_start)
    }
  }

  if @viable.is_empty() { return :none_fits }
  prove every row, number in @viable {
    is_best(@fits, @viable.size, args.size, row) == call.is_best(number, overloads)
  } by {
    rows_agree(call, overloads, @viable, @fits, row)
  }

  row = best_row(@fits, @viable.size, args.size) else return :ambiguous
  :chosen(@viable[row])
}

// Returns the first row that no other row beats in any argument.
fn best_row(fits: [Fit], rows: Size, width: Size) -> Size? {
  require fits.size == rows * width

  claim never allocates
  claim (result is none) == every row in 0..rows { not is_best(fits, rows, width, row) }
  claim if result is some(chosen) {
    chosen < rows
      and is_best(fits, rows, width, chosen)
      and every row in 0..chosen { not is_best(fits, rows, width, row) }
  }

  // No argument is converted if some overload that could be called would take it as it is.
  claim if result is some(chosen) {
    every row in 0..rows {
      every arg in 0..width {
        if fits[row * width + arg] is :exact { fits[chosen * width + arg] is :exact }
      }
    }
  }

  // An overload that's exact throughout is never met with a refusal.
  claim every row in 0..rows {
    if (every arg in 0..width { fits[row * width + arg] is :exact }) { result is not none }
  }

  for row in 0..rows {
    if not is_beaten(fits, rows, width, row) { return row }
  }

  none
}

fn is_beaten(fits: [Fit], rows: Size, width: Size, row: Size) -> Bool {
  require fits.size == rows * width, row < rows

  claim result == not is_best(fits, rows, width, row)

  for other in 0..rows {
    for arg in 0..width {
      if Int(fits[other * width + arg]) < Int(fits[row * width + arg]) { return true }
    }
  }

  false
}

spec fn is_best(fits: [Fit], rows: Int, width: Int, row: Int) -> Bool {
  every other in 0..rows {
    every arg in 0..width {
      Int(fits[row * width + arg]) <= Int(fits[other * width + arg])
    }
  }
}

// Returns none just when converting the value would fail.
inline fn fit(word: Word, wanted: Form, layouts: [Layout], heap: Heap) -> Fit? {
  proved require are_ordered(layouts)
  decreases (wanted.reach(), wanted.nesting(), 1)

  claim terminates
  claim every bar: Fit { meets(result, bar) == fits(word, wanted, bar, layouts, heap) }

  // allow(deep-input): it goes no deeper than the type that the host declared.
  converted = scalar(word, wanted) else return fit_other(word, wanted, layouts, heap)
  match (word, converted) {
    (:int(_), :i64(_)) | (:float(_), :f64(_)) | (:nil | :bool(_), _) => :exact
    (:int(_), :f32(_) | :f64(_)) => :converted
    (:int(_), _) | (_, :f32(_)) => :resized
    else => :converted
  }
}

// A list or a record fits as well as its worst part does.
fn fit_other(word: Word, wanted: Form, layouts: [Layout], heap: Heap) -> Fit? {
  proved require are_ordered(layouts) and not (wanted is :plain(type) and takes_scalar(type, word))
  decreases (wanted.reach(), wanted.nesting(), 0)

  claim every bar: Fit { meets(result, bar) == fits(word, wanted, bar, layouts, heap) }

  var worst = Fit.exact
  match (word, wanted) {
    (_, :plain(:any)) => return :any
    (:function(_), :plain(:function)) | (:text(_), :plain(:text)) => {}
    (:list(id), :list(item)) => for done, each in heap.words(id) {
      invariant every bar: Fit {
        meets(worst, bar)
          == every i in 0..done { fits(heap.items(id)[i], item, bar, layouts, heap) }
      }

      worst = worse(worst, try fit(each, item, layouts, heap))
    }
    (:record(id), :record(number)) if heap.shape(id) == layouts[number].placement.shape => {
      layout = layouts[number]
      for i, field in layout.fields {
        invariant every bar: Fit {
          meets(worst, bar) == every j in 0..i {
            fits(field_of(id, layout, j, heap), layout.fields[j].form, bar, layouts, heap)
          }
        }

        each = heap.words(id)[layout.placement.positions[i]]
        worst = worse(worst, try fit(each, field.form, layouts, heap))
      }
    }
    else => return none
  }

  if worst is :any { :partly_any } else { worst }
}

fn worse(a: Fit, b: Fit) -> Fit {
  if Int(a) < Int(b) { b } else { a }
}

// A script's call of a host function, for claims.
internal spec data Call { args: [Word], host: Declarations, heap: Heap }

internal spec fn Call.form(self, overload: u32, arg: Int) -> Form? {
  signature = try @host.signatures.get(overload)
  (try signature.parameters.get(arg)).form
}

spec fn Call.fits(self, overload: u32, arg: Int, bar: Fit) -> Bool {
  @args.get(arg) is some(word)
    and @form(overload, arg) is some(form)
    and fits(word, form, bar, @host.layouts, @heap)
}

internal spec fn Call.can_go_to(self, overload: u32) -> Bool {
  every arg in 0..@args.size { @fits(overload, arg, :any) }
}

// Whether an overload can be called, and no other that can is better for any argument.
internal spec fn Call.is_best(self, overload: u32, overloads: [u32]) -> Bool {
  @can_go_to(overload) and every other in overloads {
    if @can_go_to(other) {
      every arg in 0..@args.size {
        every bar: Fit {
          if @fits(other, arg, bar) { @fits(overload, arg, bar) }
        }
      }
    }
  }
}

internal spec fn Call.converts_only_if_needed(self, chosen: u32, overloads: [u32]) -> Bool {
  every other in overloads {
    if other != chosen and @can_go_to(other) {
      every arg, word in @args {
        @form(chosen, arg) is some(a)
          and @form(other, arg) is some(b)
          and keeps_exact_parts(word, a, b, @host.layouts, @heap)
      }
    }
  }
}
