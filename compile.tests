fn compile_main(body: fn(edit Block)) -> Bytecode {
  var script = Script()
  script.define("main", ["n"], body)
  compile(script, Declarations(), max_nesting: 500).0
}

test "a counting loop takes two instructions for each pass" {
  code = compile_main((edit body) => {
    body.let("i", :int(0))
    body.while(:less(:local("i"), :local("n")), (edit pass) => {
      pass.set("i", :add(:local("i"), :int(1)))
    })
  })

  expect code.instructions[3..5] == [:add_int(1, 1, 1), :jump_if_compare(true, :less, 1, 0, 3)]
}

test "a local ends with its block" {
  expect compile_main((edit body) => {
    body.if(:bool(true), (edit then) => then.let("x", :int(1)))
    body.return(:local("x"))
  }) fails BuildError { mistake: :unknown_local, name: "x", within: "main" }
}

test "a local can't be read by its own first value" {
  expect compile_main((edit body) => body.let("x", :local("x"))) fails BuildError {
    mistake: :unknown_local,
    ..,
  }
}

test "a name can't be declared twice" {
  expect compile_main((edit body) => body.let("n", :nil)) fails BuildError {
    mistake: :duplicate,
    name: "n",
    ..,
  }

  var script = Script()
  for _ in 0..2 {
    script.define("f", [], (edit _) => {})
  }

  expect compile(script, Declarations(), max_nesting: 500) fails BuildError {
    mistake: :duplicate,
    name: "f",
    ..,
  }
}

test "a call needs a function that takes its arguments" {
  expect compile_main((edit body) => body.run(:call("other", []))) fails BuildError {
    mistake: :unknown_function,
    name: "other",
    ..,
  }

  expect compile_main((edit body) => body.run(:call("main", []))) fails BuildError {
    mistake: :wrong_argument_count,
    name: "main",
    ..,
  }
}

expect "{BuildError { mistake: :unknown_local, name: "x", within: "f" }}" == "in f: x isn't a local"
