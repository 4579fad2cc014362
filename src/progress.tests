import ./actions { endorsed_by }
import ./maintainer { Employer }

// The claims only tell none, one and more apart.
test "each supporting employer is counted once, however many there are" {
  expect Progress(endorsed_by(["ann", "bo", "cy", "di"])).employers == 1
  expect Progress(endorsed_by(["ann", "bo", "cy", "ed"])).employers == 2
  expect Progress(endorsed_by(["ann", "bo", "cy", "ed", "flo"])).employers == 3
}

type Job = acme | birch | independent

fn Job.employer(self) -> Employer {
  match self {
    :acme => :company("Acme")
    :birch => :company("Birch")
    :independent => :independent
  }
}

test "there's a warning just when some of today's colleagues could pass a proposal by themselves" (
  jobs: [(Job, Job); 5],
) {
  var current = Proposal { ..endorsed_by([]), roll: Map() }, today = Map<Text, Maintainer>()
  for seat, (at_opening, now) in jobs[..each(2..=5)] {
    current.roll["{seat}"] = at_opening.employer()
    today["{seat}"] = Maintainer { employer: now.employer(), last_active_at: Moment.epoch() }
  }

  could_pass = today.any((id, person) => {
    colleagues = today.filter(
      (other_id, other) => share_an_employer(id, person.employer, other_id, other.employer)
    )
    endorsers = Set.of(colleagues.keys())
    has_earned_passing(Proposal { ..current, endorsers, period: :complete(Moment.epoch()) })
  })

  expect one_employer_could_pass(current.roll, today) == could_pass
}
