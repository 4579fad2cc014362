// The rules about a change to one proposal, which rules.stet applies. They're written from
// NOTES.md, and on purpose don't call the functions that they check, so that one slip can't change
// both.
import ./maintainer { Maintainer }
import ./policy { Policy }
import ./proposal { Proposal }

pub fn opens_fairly(
  new: Proposal,
  maintainers: Map<Text, Maintainer>,
  policy: Policy,
  user_id: Str,
  now: Moment,
) -> Bool {
  new.author_id == user_id
    and new.roll.has(user_id)
    and new.policy == policy
    and new.endorsers.size == 0
    and new.concerns.is_empty()
    and new.period is :stopped
    and new.outcome is :open
    and (every id, _ in new.roll { maintainers.has(id) })
    and (every id, person in maintainers {
      is_active = not person.is_retired and now < person.last_active_at + 24h * policy.window_days
      if is_active { new.roll.get(id) == person.employer } else { not new.roll.has(id) }
    })
}

pub fn keeps_its_roll(was: Proposal, new: Proposal) -> Bool {
  new.roll == was.roll
    and new.policy == was.policy
    and new.author_id == was.author_id
    and new.opened_at == was.opened_at
}
