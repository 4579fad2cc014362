import ./actions { endorsed_by, no_moves }

// The claims only tell none, one and more apart.
test "each supporting employer is counted once, however many there are" {
  expect Progress(endorsed_by(["ann", "bo", "cy", "di"]), no_moves()).employers == 1
  expect Progress(endorsed_by(["ann", "bo", "cy", "ed"]), no_moves()).employers == 2
  expect Progress(endorsed_by(["ann", "bo", "cy", "ed", "flo"]), no_moves()).employers == 3
}

fn after_moves(moves: [(Str, Str)]) -> Records {
  var records = no_moves()
  for (id, company) in moves {
    _ = records.update(id, it => { it.employer = :company(company) })
  }

  records
}

test "an open proposal has the smaller of its two counts of employers" {
  current = endorsed_by(["ann", "bo", "cy", "ed", "flo"])
  expect Progress(current, after_moves([("flo", "Birch")])).employers == 2
  expect Progress(current, after_moves([("bo", "Cedar")])).employers == 3
}

fn waiting_on(endorsers: [Str], moves: [(Str, Str)]) -> List<Text> {
  current = endorsed_by(endorsers)
  current.roll.keys().filter(id => would_gain_from(current, after_moves(moves), id))
}

test "a majority waits on those who could supply the employer that it lacks" {
  with_ed: [Str] = ["ann", "bo", "cy", "ed"]
  expect waiting_on(with_ed, [("di", "Cedar")]).is_empty()
  expect waiting_on(with_ed, [("ed", "Acme Labs")]) == ["flo"]
  expect waiting_on(with_ed, [("ed", "Acme Labs"), ("di", "Cedar")]) == ["di", "flo"]

  acme: [Str] = ["ann", "bo", "cy", "di"]
  expect waiting_on(acme, [("ed", "Acme Labs"), ("di", "Cedar")]) == ["ed", "flo"]
  expect waiting_on(acme, [("ed", "Acme Labs"), ("flo", "Acme Labs")]).is_empty()
}
