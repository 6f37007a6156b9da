import ordinals { Descent, NotDescending, Ordinal, check_descent, parse }

fn run_of(text: Str) -> List<Ordinal> { text.words().map(word => parse(word)) }

test "a run that always falls passes, as does one with no steps" {
  expect check_descent(run_of(each("", "w", "w^w w^9*9 w+1 w 1000000 0"))) succeeds
}

test "the first step that stays level or rises is named" {
  (run, step, before, after) =
    each(("0 0", 1, "0", "0"), ("w*2 w+5 w+5 w^2", 2, "w+5", "w+5"), ("w 3 2 w", 3, "2", "w"))

  expect check_descent(run_of(run)) fails NotDescending {
    step,
    before: parse(before),
    after: parse(after),
  }
}

test "the failure says where and why" {
  failure = NotDescending { step: 2, before: parse("w"), after: parse("w+1") }
  expect "{failure}" == "step 2 doesn't decrease: it goes from w to w + 1"
}

test "a refused step changes nothing, so another can be tried" {
  var descent = Descent.new(parse("w"))
  descent.step_to(parse("5"))
  expect descent.step_to(parse("6")) fails NotDescending { step: 2, .. }
  expect descent.current == parse("5") and descent.steps == 1
  descent.step_to(parse("4"))
  expect descent.current == parse("4") and descent.steps == 2
}
