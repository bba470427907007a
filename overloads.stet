// Chooses among the host functions that have the same name and number of parameters.
import ./boundary { scalar, takes_scalar }
import ./fitting { Fit, field_of, fits, meets }
import ./heap { Heap }
import ./host { Declarations, Form, Layout, are_ordered }
import ./value { Word }

internal type Choice = chosen(signature: u32) | none_fits | ambiguous

// Its lists have room for the largest family from the start, so that choosing doesn't allocate.
internal type Chooser {
  // The overloads that could take the arguments.
  viable: List<u32> = [],

  // A row for each of those, with a Fit for each argument.
  fits: List<Fit> = [],
}

internal fn Chooser.new(host: Declarations) -> Chooser {
  var chooser = Chooser {}
  for family in host.families {
    chooser.viable.reserve(family.overloads.size)
    chooser.fits.reserve(family.overloads.size * family.count)
  }

  chooser
}

internal fn Chooser.choose(
  edit self,
  overloads: [u32],
  args: [Word],
  host: Declarations,
  heap: Heap,
) -> Choice {
  @viable.clear()
  @fits.clear()
  for number in overloads {
    row_start = @fits.size
    for i, parameter in host.signatures[number].parameters {
      @fits.push(fit(args[i], parameter.form, host.layouts, heap) else break)
    }

    if @fits.size == row_start + args.size {
      @viable.push(number)
    } else {
      @fits.truncate(row_start)
    }
  }

  if @viable.is_empty() { return :none_fits }
  row = best_row(@fits, @viable.size, args.size) else return :ambiguous
  :chosen(@viable[row])
}

// Returns the first row that no other row beats in any argument.
fn best_row(fits: [Fit], rows: Size, width: Size) -> Size? {
  require fits.size == rows * width

  claim never allocates
  claim (result is none) == every row in 0..rows { not is_best(fits, rows, width, row) }
  claim if result is some(chosen) {
    chosen < rows
      and is_best(fits, rows, width, chosen)
      and every row in 0..chosen { not is_best(fits, rows, width, row) }
  }

  // No argument is converted if some overload that could be called would take it as it is.
  claim if result is some(chosen) {
    every row in 0..rows {
      every arg in 0..width {
        if fits[row * width + arg] is :exact { fits[chosen * width + arg] is :exact }
      }
    }
  }

  // An overload that's exact throughout is never met with a refusal.
  claim every row in 0..rows {
    if (every arg in 0..width { fits[row * width + arg] is :exact }) { result is not none }
  }

  for row in 0..rows {
    if not is_beaten(fits, rows, width, row) { return row }
  }

  none
}

fn is_beaten(fits: [Fit], rows: Size, width: Size, row: Size) -> Bool {
  require fits.size == rows * width, row < rows

  claim result == not is_best(fits, rows, width, row)

  for other in 0..rows {
    for arg in 0..width {
      if Int(fits[other * width + arg]) < Int(fits[row * width + arg]) { return true }
    }
  }

  false
}

spec fn is_best(fits: [Fit], rows: Int, width: Int, row: Int) -> Bool {
  every other in 0..rows {
    every arg in 0..width {
      Int(fits[row * width + arg]) <= Int(fits[other * width + arg])
    }
  }
}

// Returns none just when converting the value would fail.
inline fn fit(word: Word, wanted: Form, layouts: [Layout], heap: Heap) -> Fit? {
  proved require are_ordered(layouts)
  decreases (wanted.reach(), wanted.nesting(), 1)

  claim terminates
  claim every bar: Fit { meets(result, bar) == fits(word, wanted, bar, layouts, heap) }

  // allow(deep-input): it goes no deeper than the type that the host declared.
  converted = scalar(word, wanted) else return fit_other(word, wanted, layouts, heap)
  match (word, converted) {
    (:int(_), :i64(_)) | (:float(_), :f64(_)) | (:nil | :bool(_), _) => :exact
    (:int(_), :f32(_) | :f64(_)) => :converted
    (:int(_), _) | (_, :f32(_)) => :resized
    else => :converted
  }
}

// A list or a record fits as well as its worst part does.
fn fit_other(word: Word, wanted: Form, layouts: [Layout], heap: Heap) -> Fit? {
  proved require are_ordered(layouts) and not (wanted is :plain(type) and takes_scalar(type, word))
  decreases (wanted.reach(), wanted.nesting(), 0)

  claim every bar: Fit { meets(result, bar) == fits(word, wanted, bar, layouts, heap) }

  var worst = Fit.exact
  match (word, wanted) {
    (_, :plain(:any)) => return :any
    (:function(_), :plain(:function)) | (:text(_), :plain(:text)) => {}
    (:list(id), :list(item)) => for done, each in heap.words(id) {
      invariant every bar: Fit {
        meets(worst, bar)
          == every i in 0..done { fits(heap.items(id)[i], item, bar, layouts, heap) }
      }

      worst = worse(worst, try fit(each, item, layouts, heap))
    }
    (:record(id), :record(number)) if heap.shape(id) == layouts[number].placement.shape => {
      layout = layouts[number]
      for i, field in layout.fields {
        invariant every bar: Fit {
          meets(worst, bar) == every j in 0..i {
            fits(field_of(id, layout, j, heap), layout.fields[j].form, bar, layouts, heap)
          }
        }

        each = heap.words(id)[layout.placement.positions[i]]
        worst = worse(worst, try fit(each, field.form, layouts, heap))
      }
    }
    else => return none
  }

  if worst is :any { :partly_any } else { worst }
}

fn worse(a: Fit, b: Fit) -> Fit {
  if Int(a) < Int(b) { b } else { a }
}
