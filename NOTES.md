# Notes

## Open questions about the spec

Each has an answer for now, which the owner may want to change.

1. **May a newcomer be made a chair under a name that's taken?** No. The ticket only lists renames and admissions, but a chair can comment, so they could speak as someone else. ADMIN_EMAIL is never refused, so it can add a second "Chair".
2. **Is an invitee mailed when they're retired?** No. The ticket mails whoever is retired, but gives invitees no news, and their address may be a stranger's.
3. **May a former chair take a maintainer's name?** Yes, if they were never a maintainer, since they're a newcomer again. Their old comments then show that name. The alternative is for a discussion to keep the names that people had, as the log does.

## Rules that must always hold

### Who may see and do what

- A **visitor** can only sign in or create an account. A **newcomer**, who has an account, sees nothing of the project until the chair admits them.
- A **maintainer** sees every proposal and every maintainer. They can post proposals, comment and raise concerns on any of them, and endorse the proposals whose roll they're on.
- A **retired** maintainer can still read everything, but only takes part in proposals whose roll they're already on. They can always clear a concern of their own.
- Only a **chair** admits, retires or reinstates a maintainer, records an employer, or changes the two time limits or the allowance. Only a chair sees email addresses. Being chair gives no vote, but a chair can also be a maintainer.
- A maintainer's or chair's rename, or an admission, is refused if another maintainer (even a retired one) or chair has that name. Names are compared as employers are. A newcomer's own choice is never refused for this, and names already shared stay.

### The roll

- A proposal's roll is its author and every other maintainer who joined or took part within the activity window, apart from those who have retired, and invitees who haven't accepted.
- The roll, its employers and the length of the comment period are fixed when the proposal opens.
- Joining, and every way of taking part, is recorded as activity. Accepting an invitation counts as joining, and an ordinary password reset doesn't.
- Nobody can make someone else look active, except that the chair's admitting or reinstating them counts as joining.

### Endorsements and concerns

- Only someone on the roll can endorse, once, and only for themselves.
- Nobody is counted as endorsing words that they haven't seen. Only the author can revise a proposal, and that clears every endorsement.
- Only a concern's author or the chair can clear it. It's never deleted, reworded or raised from someone else's account.

### Passing

- The final comment period runs only while more than half of the roll endorses and no concern is live. If either stops being true, it starts again from the beginning.
- A proposal passes only at the end of a full, unopposed comment period, with a majority of its roll that then spans two employers, both by the roll and by the chair's records. A change of record at or after the deadline is too late to stop a pass.
- A majority starts the period. If that runs out short of two employers, whatever later supplies the second, an endorsement or a changed record, starts a fresh, full period. A second employer that comes during a period restarts nothing.
- Nothing else holds a proposal up. Its period begins as soon as it may, and it passes as soon as a period ends with all that it needs.
- Only its author or the chair can withdraw a proposal.
- A proposal that has passed or been withdrawn never changes, and none is ever deleted. Nor is anything in its history.

### The record

- A proposal's history has all that was done to it, each start, reset and end of its comment period, and its passing. It has nothing else, and nothing twice.
- Every opening, concern, decision and entry is dated when it happened. A pass is dated by the end of its period.

### The log

- Every maintainer and chair can read the log. It has each admission, retirement (also by disabling) and reinstatement, and each change to an employer, a limit, or a maintainer's or chair's name. Each is in it once, and a request that changes nothing adds nothing.
- An entry says who did it, to whom and when, with the old and new values, and no email address. None is ever altered or removed.

### The allowance

- Each account has a daily allowance. Each accepted proposal, revision, comment, concern, endorsement and rename uses one, and once it's spent those are refused. Taking back, clearing and withdrawing are free.
- The allowance never stops anyone's first concern on a proposal.
- It renews at midnight UTC, and not on a restart.

## Other rules that a user would notice

- The activity window starts at 90 days and the comment period at 10. A day is 24 hours. Someone whose last activity was exactly one window ago is away.
- The allowance starts at 100. A chair can set it for everyone, from 20 to 100,000, and that applies at once. A refusal says when it renews, and keeps what was typed.
- A first concern uses one too, even if it goes over. Saving the same words or name uses none. A chair who invites someone again under another name uses one of their own.
- Taking part means posting, revising or withdrawing a proposal, endorsing or taking that back, raising or clearing a concern, or commenting. Reading and signing in don't count.
- A maintainer who is away can also press "I'm back", which counts as joining again. It puts them on later rolls only.
- Posting a proposal doesn't endorse it.
- The chair records an unaffiliated volunteer as independent, and each independent counts as an employer of their own.
- A comment period runs even while the server or its mail is down.
- A concern that arrives at or after the end of the comment period is too late, if the proposal had all else that it needed. That's so even if the server was down at the time.
- A proposal whose roll has only one employer can be posted and discussed, but can't pass. The form and the proposal both say so.
- Employers' names that differ only in case, spacing, punctuation, trademark signs, invisible characters or the width of their letters are one employer, as are those with Greek or Cyrillic letters whose capitals look Latin. Such a name is saved as colleagues already have it. "Acme" and "Acme Inc." are two, so the form suggests the names in use. A name with nothing but what's ignored is refused.
- A chair has to give a reason for clearing someone else's concern, and anyone has to for withdrawing a proposal.
- "For you" lists the proposals to which your endorsement would add something that's missing: a vote toward the majority, or a second employer by the roll or by the records. Nobody is asked for an employer while the whole roll has only one, by either count.
- An open proposal shows the smaller of its two counts of employers, and names everyone on its roll who has moved. A decided one shows the roll's count, whoever moves later.
- When someone changes their name, old rolls and discussions show the new one.
- A discussion is shown 50 entries at a time, and opens at the newest. A text with far more formatting than anyone would write, such as a comment with 50 code blocks, is shown plain.
- The log is shown 50 entries at a time, newest first. An entry keeps the names that people had then, and each limit that changes gets its own. Changes from before there was a log aren't in it.
- Whoever is retired is mailed, even if they've been disabled, or reinstated before it's sent. That's unless their mail is off, or they're an invitee.
- A decided proposal takes no more comments.
- Every maintainer who could object, even one who is away, is emailed when someone else posts or revises a proposal, when its comment period begins and when it passes. Each can turn that off. A mail that's held up is dropped if it's unwanted or out of date by then.
- An admitted invitee is listed as invited, and gets no news, until they accept. One who already has a seat keeps it, since rolls are fixed. One who is retired is listed as retired, and accepting doesn't undo that.
- An invitation can't be deleted once the invitee has been admitted as a maintainer.
- Disabling an account also retires its maintainer. Their seats, endorsements and concerns stay.
