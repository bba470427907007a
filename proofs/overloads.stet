part of overloads

spec fn Call.has_fit(self, overload: u32, arg: Int, found: Fit) -> Bool {
  every bar: Fit { meets(found, bar) == @fits(overload, arg, bar) }
}

// Whether a table has a row for each of some overloads, with the right Fit for each argument.
spec fn Call.has_rows(self, viable: [u32], rows: [Fit]) -> Bool {
  every row, overload in viable {
    every arg in 0..@args.size {
      rows.get(row * @args.size + arg) is some(found) and @has_fit(overload, arg, found)
    }
  }
}

// The best rows of the table are those of the best overloads.
proof fn rows_agree(call: Call, overloads: [u32], viable: [u32], rows: [Fit], row: Int) {
  require viable == overloads.filter(each => call.can_go_to(each)), 0 <= row < viable.size
  require rows.size == viable.size * call.args.size, call.has_rows(viable, rows)

  claim is_best(rows, viable.size, call.args.size, row) == call.is_best(viable[row], overloads)

  width = call.args.size
  prove every other in 0..viable.size {
    every arg in 0..width {
      (Int(rows[row * width + arg]) <= Int(rows[other * width + arg])) == every bar: Fit {
        if call.fits(viable[other], arg, bar) { call.fits(viable[row], arg, bar) }
      }
    }
  }

  prove every other in viable { call.can_go_to(other) and overloads.has(other) }
}
