// Draws random programs for the model. Programs that are drawn with no regard to kinds nearly all
// stop at their first line, so here only one operand in 150 may be of the wrong kind.
import random
import ./model { Action, Field, Operator, Term }

type Wanted = number | bool | text | list | record

// a holds a number, b a list and c a record. A list's first item and a record's x are numbers, and
// their other parts may be anything.
pub fn actions(edit rng: random.Rng, depth: Int) -> List<Action> {
  List.filled_by(rng.below(5) + depth, _ => action(edit rng, depth))
}

fn action(edit rng: random.Rng, depth: Int) -> Action {
  match rng.below(if depth == 0 { 9 } else { 12 }) {
    0 => :set(:a, term(edit rng, :number, 3))
    1 => :set(:b, term(edit rng, :list, 3))
    2 => :set(:c, term(edit rng, :record, 3))
    3 => :set_item(term(edit rng, :list, 1), :int(1), anything(edit rng, 2))
    4 => :set_field(term(edit rng, :record, 1), :y, anything(edit rng, 2))
    5 => :push(term(edit rng, :list, 1), anything(edit rng, 2))
    6..=8 => :report(anything(edit rng, 3))
    9 => :twice(actions(edit rng, depth - 1))
    else =>
      :if(term(edit rng, :bool, 3), actions(edit rng, depth - 1), actions(edit rng, depth - 1))
  }
}

fn anything(edit rng: random.Rng, depth: Int) -> Term {
  wanted = Wanted.all[rng.below(Wanted.all.size)]
  term(edit rng, wanted, depth)
}

fn term(edit rng: random.Rng, wanted: Wanted, depth: Int) -> Term {
  if rng.below(150) == 0 { return anything(edit rng, depth) }
  if depth == 0 or rng.below(4) == 0 { return leaf(edit rng, wanted) }
  less = depth - 1
  match (wanted, rng.below(6)) {
    (:number, 0) => :size(term(edit rng, :list, less))
    (:number, 1) => :field(term(edit rng, :record, less), :x)
    (:number, 2) => :item(term(edit rng, :list, less), :int(if rng.below(30) == 0 { 2 } else { 0 }))
    (:number, _) => {
      operator = Operator.all[rng.below(if rng.below(4) == 0 { 5 } else { 3 })]
      :apply(operator, term(edit rng, :number, less), term(edit rng, :number, less))
    }
    (:bool, 0) => :not(term(edit rng, :bool, less))
    (:bool, 1) => :and(term(edit rng, :bool, less), term(edit rng, :bool, less))
    (:bool, 2) => :or(term(edit rng, :bool, less), term(edit rng, :bool, less))
    (:bool, 3) => :apply(:equal, anything(edit rng, less), anything(edit rng, less))
    (:bool, _) => {
      operator = Operator.all[Int(Operator.less) + rng.below(3)]
      :apply(operator, term(edit rng, :number, less), term(edit rng, :number, less))
    }
    (:text, _) => :apply(:join, term(edit rng, :text, less), term(edit rng, :text, less))
    (:list, 0) => :pair(term(edit rng, :number, less), anything(edit rng, less))
    (:list, 1) => :pair_by_value(term(edit rng, :number, less), anything(edit rng, less))
    (:list, 2 | 3) => :pair_by_host(term(edit rng, :number, less), anything(edit rng, less))
    (:list, _) => :list(term(edit rng, :number, less), anything(edit rng, less))
    (:record, _) => :record(anything(edit rng, less), term(edit rng, :number, less))
  }
}

fn leaf(edit rng: random.Rng, wanted: Wanted) -> Term {
  match (wanted, rng.below(8)) {
    (:number, 0) => :half(i8(rng.below(9) - 4))
    (:number, 1..=3) => :variable(:a)
    (:number, _) => :int(i8(rng.below(9) - 4))
    (:bool, n) => :bool(n < 4)
    (:text, n) => :text(Field.all[n % 2])
    (:list, _) => :variable(:b)
    (:record, _) => :variable(:c)
  }
}
