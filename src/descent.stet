// Checks that a run of ordinals falls at every step.

part of ordinals

// The step from `before` to `after` stayed level or rose. Steps are counted from 1, so step n leads
// from `run[n - 1]` to `run[n]`.
pub data NotDescending { step: Int, before: Ordinal, after: Ordinal }

NotDescending is Shown {
  fn text(self) -> Text {
    "step {@step} doesn't decrease: it goes from {@before} to {@after}"
  }
}

// Fails at the first step that doesn't decrease. A run of fewer than two ordinals has no steps.
pub fn check_descent(run: [Ordinal]) fails NotDescending {
  claim succeeds == descends(run, run.size)
  claim if fails NotDescending { step, before, after } {
    1 <= step < run.size
      and before.form() == run[step - 1].form()
      and after.form() == run[step].form()
      and not is_less(after.form(), before.form())
      and descends(run, step)
  }

  start = run.first() else return
  var descent = Descent.new(start)
  for at in 1..run.size {
    invariant descent.steps == at - 1 and descent.current.form() == run[at - 1].form()

    // This is why the step that fails is the first.
    invariant descends(run, at)

    descent.step_to(run[at])
  }
}

// Whether each of the run's first `count` ordinals is less than the one before it.
pub spec fn descends(run: [Ordinal], count: Int) -> Bool {
  every at in 1..min(count, run.size) { is_less(run[at].form(), run[at - 1].form()) }
}

// Checks a run while it happens, and keeps only its latest ordinal. A loop that calls `step_to` on
// each pass has to end or fail.
pub type Descent { pub readonly current: Ordinal, pub readonly steps: Size }

pub fn Descent.new(start: Ordinal) -> Descent { Descent { current: start, steps: 0 } }

// Takes one step. If that isn't a step down, it fails and changes nothing.
pub fn Descent.step_to(edit self, next: Ordinal) fails NotDescending {
  claim succeeds == is_less(next.form(), (old @current).form())
  claim if succeeds { @current.form() == next.form() and @steps == old @steps + 1 }
  claim if fails NotDescending { step, before, after } {
    identical(self, old self)
      and step == @steps + 1
      and before.form() == @current.form()
      and after.form() == next.form()
  }

  if not next.is_less_than(@current) {
    fail NotDescending { step: @steps + 1, before: @current, after: next }
  }

  @current = next
  @steps += 1
}
