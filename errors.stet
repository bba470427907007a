// What can go wrong, and how it's worded.
import ./value { Kind, Value }

// A mistake in a script, about `name`, that was found in `within`.
pub data BuildError { mistake: Mistake, name: Text, within: Text }

pub type Mistake =
  | duplicate
  | unknown_local
  | unknown_function
  | unknown_host_function
  | unknown_layout
  | unknown_class
  | wrong_argument_count
  | below_one
  | nested_too_deep

pub BuildError is Shown {
  fn text(self) -> Text {
    what = match @mistake {
      :duplicate => "is declared twice"
      :unknown_local => "isn't a local"
      :unknown_function => "isn't a script function"
      :unknown_host_function => "isn't a host function"
      :unknown_layout => "isn't a layout that has been declared"
      :unknown_class => "isn't a class that has been declared"
      :wrong_argument_count => "doesn't take that many arguments"
      :below_one => "has to be at least 1"
      :nested_too_deep => "has expressions and blocks nested deeper than max_nesting"
    }

    "in {@within}: {@name} {what}"
  }
}

// Why a value doesn't fit a type. The path reads like `shape.points[2].x`, and starts at a
// parameter's name, or at `result` for an answer.
pub data Misfit { path: Text, reason: Reason }

pub type Reason =
  | inexact(number: Value, wanted: Text)
  | wrong_kind(found: Kind, wanted: Text)
  | missing_field
  | extra_field
  | revoked(class: Text)

// Returns the misfit as it's seen from one level further out.
internal fn Misfit.inside(self, step: Str) -> Misfit { Misfit { ..self, path: "{step}{@path}" } }

pub Misfit is Shown {
  fn text(self) -> Text {
    match @reason {
      :inexact(number, wanted) => "{@path}: no {wanted} equals {number_text(number)}"
      :wrong_kind(:object_of(class), wanted) => "{@path}: wanted {wanted}, but found {class}"
      :wrong_kind(found, wanted) => "{@path}: wanted {wanted}, but found {found.name}"
      :missing_field => "{@path}: the field is missing"
      :extra_field => "{@path}: the layout has no such field"
      :revoked(class) => "{@path}: the {class} has been revoked"
    }
  }
}

fn number_text(number: Value) -> Text {
  match number {
    :i64(n) => "{n}"
    :u64(n) => "{n}"
    :f64(x) => "{x}"
    else => "{number}"
  }
}

// A mistake by the host. The call that fails with one has changed nothing.
pub type Misuse =
  | unknown_function(Text)
  | wrong_argument_count(wanted: Int, given: Int)
  | not_innermost
  | already_answered
  | expired_handle
  | wrong_handle(found: Kind, wanted: Kind)
  | not_converted
  | wrong_field_count(wanted: Int, given: Int)
  | closed_scope
  | request_waiting
  | revoked_object

pub Misuse is Shown {
  fn text(self) -> Text {
    match self {
      :unknown_function(name) => "the script has no function named {name}"
      :wrong_argument_count(wanted, given) => count_text(wanted, given)
      :not_innermost => "a request inside this one is still waiting"
      :already_answered => "the request has been answered, or is another machine's"
      :expired_handle => "the handle has expired, or is another machine's"
      :wrong_handle(found, wanted) =>
        "wanted {with_article(wanted)} handle, but found {with_article(found)}"
      :not_converted => "the handle isn't from a conversion to a list or record type"
      :wrong_field_count(wanted, given) =>
        "the layout has {wanted.with_noun("field", "fields")}, but was given {given}"
      :closed_scope => "the scope has been closed, or is another machine's"
      :request_waiting => "a request inside the scope is still waiting"
      :revoked_object => "the object has been revoked"
    }
  }
}

fn with_article(kind: Kind) -> Text {
  if kind is :object { "an object" } else { "a {kind.name}" }
}

fn count_text(wanted: Int, given: Int) -> Text {
  "the function takes {wanted.with_noun("argument", "arguments")}, but was given {given}"
}

// Why a call of a script stopped, and which script function was running.
pub data Fault { problem: Problem, function: Text }

pub type Problem =
  | wrong_kind(found: Kind, wanted: Need)
  | overflow
  | division_by_zero
  | inexact_operand(Int)
  | no_item(index: Int, size: Int)
  | no_field(Text)
  | too_deep
  | host_too_deep
  | wrong_argument_count(wanted: Int, given: Int)
  | refused(host_function: Text, misfit: Misfit)
  // Has each overload's misfit, in the order of declaration.
  | no_overload(host_function: Text, misfits: List<Misfit>)
  | ambiguous(host_function: Text)
  | rejected(host_function: Text, why: Text)

// What an operation needed of an operand.
pub table Need | description: Str {
  bool         | "a bool"
  int          | "an int"
  number       | "a number"
  function     | "a function"
  text         | "a text"
  list         | "a list"
  record       | "a record"
}

pub Fault is Shown {
  fn text(self) -> Text {
    what: Text = match @problem {
      :wrong_kind(found, wanted) => "wanted {wanted.description}, but found {found.name}"
      :overflow => "an integer overflowed"
      :division_by_zero => "an integer was divided by zero"
      :inexact_operand(n) => "{n} met a float, and no float equals it"
      :no_item(index, size) => "a list of {size} has no item {index}"
      :no_field(name) => "the record has no field named {name}"
      :too_deep => "calls are nested deeper than max_call_depth"
      :host_too_deep => "the host's calls are nested deeper than max_host_depth"
      :wrong_argument_count(wanted, given) => count_text(wanted, given)
      :refused(name, misfit) => "{name} refused {misfit}"
      :no_overload(name, misfits) => {
        "no {name} takes these arguments ({misfits.map(misfit => misfit.text()).join("; ")})"
      }
      :ambiguous(name) => "no {name} is the best for every argument, item and field"
      :rejected(name, why) => "{name} failed: {why}"
    }

    "in {@function}: {what}"
  }
}
