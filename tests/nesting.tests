// How deeply a script's expressions and blocks may nest.
import hostcall { BuildError, Expr, Host }
import ./helpers { machine_for }

// 1 + x + x + …
fn sum(terms: Int) -> Expr {
  var total = Expr.int(1)
  for _ in 1..terms { total = :add(total, :local("x")) }
  total
}

test "a sum of 400 terms runs" {
  var machine = machine_for(Host(), sum(400))
  expect machine.call("main", [:i64(1)]) == :done(:i64(400))
}

test "a much longer one is a build error that names its function" {
  expect machine_for(Host(), sum(each(1_000_000, 2000, 600))) fails BuildError {
    within: "main",
    ..,
  }
}
