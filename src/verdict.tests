// Bo wrote the first description, and Cy the second.
fn verdict_on(side: Side, answers: [(Str, Choice)]) -> Verdict {
  given = answers.map(((helper, choice)) => Answer { helper, choice })
  verdict(side, Describers { first: "bo", second: "cy" }, given)
}

test "a describer can't decide by repeating themselves" {
  expect verdict_on(:first, []) == :undecided
  expect verdict_on(:first, [("bo", :yes), ("cy", :no), ("di", :unsure)]) == :undecided
  expect verdict_on(:second, [("cy", :both)]) == :undecided
}

test "a describer who changes their mind decides" {
  expect verdict_on(:first, [("cy", :yes)]) == :seen
  expect verdict_on(:first, [("bo", :no)]) == :not_seen
  expect verdict_on(:first, [("bo", :second)]) == :not_seen
  expect verdict_on(:second, [("bo", :second)]) == :seen
}

test "a third helper decides between describers who disagree" {
  expect verdict_on(:first, [("bo", :yes), ("cy", :no), ("di", :yes)]) == :seen
  expect verdict_on(:first, [("di", :unsure), ("ed", :no)]) == :not_seen
  expect verdict_on(each(Side.all), [("di", :both)]) == :seen
  expect verdict_on(each(Side.all), [("di", :neither)]) == :not_seen
}

test "the verdict is the view that two of three helpers hold" {
  (side, bo, cy, di) = (each(Side.all), each(Choice.all), each(Choice.all), each(Choice.all))
  views = [sees(bo, side) else (side is :first), sees(cy, side) else (side is :second)]
  for_it = views.count(view => view) + Int(sees(di, side) == true)
  against = views.count(view => not view) + Int(sees(di, side) == false)
  expected: Verdict = if for_it >= 2 {
    :seen
  } else if against >= 2 {
    :not_seen
  } else {
    :undecided
  }

  expect verdict_on(side, [("bo", bo), ("cy", cy), ("di", di)]) == expected
}

test "a correction counts for no more than being unsure" {
  (side, corrector, other, choice) =
    (each(Side.all), each("bo", "cy", "di"), each("bo", "cy", "ed"), each(Choice.all))
  expect verdict_on(side, [(corrector, :corrected), (other, choice)])
    == verdict_on(side, [(corrector, :unsure), (other, choice)])
}
