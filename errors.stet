// What can go wrong, and how it's worded.

// A mistake in a script, about `name`, that was found in `within`.
pub data BuildError { mistake: Mistake, name: Text, within: Text }

pub type Mistake = duplicate | unknown_local | unknown_function | wrong_argument_count

pub BuildError is Shown {
  fn text(self) -> Text {
    what = match @mistake {
      :duplicate => "is declared twice"
      :unknown_local => "isn't a local"
      :unknown_function => "isn't a script function"
      :wrong_argument_count => "doesn't take that many arguments"
    }

    "in {@within}: {@name} {what}"
  }
}
