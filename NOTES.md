# Notes

## Open questions about the spec

There are none.

## Rules that must always hold

### Who may see and do what

- A **visitor** can only sign in or create an account. A **newcomer**, who has an account, sees nothing of the project until the chair admits them.
- A **maintainer** sees every proposal, every maintainer and the log. They can post proposals, reopen lapsed ones, comment and raise concerns on any that's open, and endorse the proposals whose roll they're on.
- A **retired** maintainer can still read everything, but only takes part in proposals whose roll they're already on. They can always clear a concern of their own.
- Only a **chair** admits, retires or reinstates a maintainer, records an employer, or changes the three time limits or the allowance. Only a chair sees email addresses. A chair can comment on any open proposal. Being chair gives no vote, but a chair can also be a maintainer.

### Names

- A maintainer's or chair's rename, an admission, or an appointment as chair is refused if another maintainer (even a retired one) or chair has that name. Names are compared as employers are. A newcomer's own choice is never refused for this.
- However a person's or employer's name is typed, and whenever it was saved, it can't reorder its own letters or the words around it, on a screen or in a mail. Hebrew and Arabic read from right to left.

### The roll

- A proposal's roll is its author and every other maintainer who joined or took part within the activity window, apart from those who have retired, and invitees who haven't accepted.
- The roll, its employers, the term and the length of the comment period are fixed when the proposal opens.
- Joining, and every way of taking part, is recorded as activity. Accepting an invitation counts as joining, and an ordinary password reset doesn't.
- Nobody can make someone else look active, except that the chair's admitting or reinstating them counts as joining.

### Endorsements and concerns

- Only someone on the roll can endorse, once, and only for themselves.
- Nobody is counted as endorsing words that they haven't seen. Only the author can revise a proposal, and that clears every endorsement.
- Only a concern's author, or a chair who gives a reason, can clear it. It's never deleted or reworded, and never raised from someone else's account, though a reopening carries it over.

### Passing

- The final comment period runs only while more than half of the roll endorses and no concern is live. If either stops being true, it starts again from the beginning.
- A proposal passes only at the end of a full, unopposed comment period, with a majority of its roll that then spans two employers, both by the roll and by the chair's records.
- A majority starts the period. If that runs out short of two employers, whatever later supplies the second, an endorsement or a changed record, starts a fresh, full period. A second employer that comes during a period restarts nothing.
- Until it lapses, nothing else holds a proposal up. Its period begins as soon as it may, and it passes as soon as a period ends with all that it needs.
- Whatever is done or recorded at or after the moment of a pass or a lapse is too late, even if the server was down.
- Only its author or the chair can withdraw a proposal, and they have to give a reason.
- A proposal that has passed, lapsed or been withdrawn never changes, and takes no comment or correction. None is ever deleted, and nor is anything in its history.

### Lapsing and reopening

- An open proposal lapses at the first moment, at or after the end of its term, when no comment period is running. It never lapses before that, and once lapsed it never passes.
- Only a current maintainer reopens a proposal, and only one that has lapsed. No proposal is reopened twice.
- Reopening makes a new proposal with the same final words, the reopener as author, that day's roll and limits, and no endorsements.
- Each concern that was live at the lapse is live on the new proposal, once, with its author, words and date. No other is.

### The record

- A proposal's history has all that was done to it, each start, reset and end of its comment period, and its passing or lapse. It has nothing else, and nothing twice.
- Every opening, concern, decision and entry is dated when it happened. A pass is dated by the end of its period, and a lapse by when it was due.

### Corrections

- Only a comment, or the note or reason for clearing a concern, can be corrected. Only its writer corrects it, only where they could still comment, and only within 24 hours of first writing it. A correction doesn't extend that, and at exactly 24 it's too late.
- A correction changes only what its entry shows, and so never the endorsements, the comment period or the term. Anyone who can read the entry can always read its earlier words.

### The log

- The log has each admission, retirement and reinstatement, and each change to an employer, a limit, or a maintainer's or chair's name. Each is in it once, and a request that changes nothing adds nothing.
- An entry says who did it, to whom and when, with the old and new values, and no email address. None is ever altered or removed.

### Disabling

- Nobody is shut out unseen. Disabling a maintainer's account retires them, if they weren't already, and the log has both. It has each enabling too, which reinstates nobody. Someone who isn't a maintainer, even a chair, is neither logged nor mailed about when they're disabled or enabled.

### Held-up mail

- No mail outage loses a notice that's still true and wanted. However long it lasts, mail about proposals, retirements and disablings goes out once, within an hour of the relay's return, unless one of these drops it:
  - Its reader has turned their mail off, or would no longer get it, as with a reminder to someone who has since endorsed.
  - It's news that's out of date, such as a concern that has been cleared, a comment period that has ended, or a reminder once a period has begun. A retirement or a disabling is never out of date, even if it has been undone.
  - The relay refuses its address or its contents for good. A refusal that could mean a spent quota or a wrong setting, such as a bare 554, counts as an outage.

### The allowance

- Each account has a daily allowance. Each accepted proposal, reopening, revision, comment, correction, concern, endorsement and rename uses one, and once it's spent those are refused. Taking back, clearing and withdrawing are free.
- The allowance never stops anyone's first concern on a proposal, which uses one even if it goes over. One that was carried over uses none of theirs, and isn't their first.
- It renews at midnight UTC, and not on a restart.

## Other rules that a user would notice

### The chair's limits

- The activity window starts at 90 days, and a chair can set it from 7 to 730. The comment period starts at 10, and goes from 1 to 90. The term starts at 60, and goes from 14 to 365. A day is 24 hours, and someone whose last activity was exactly one window ago is away.
- A proposal that was open before there were terms has 60 days from when a version with terms first started.
- The allowance starts at 100. A chair can set it for everyone, from 20 to 100,000, and that applies at once. A refusal says when it renews, and keeps what was typed. A chair who invites someone again under another name uses one of their own.

### Taking part

- Taking part means posting, reopening, revising or withdrawing a proposal, endorsing or taking that back, raising or clearing a concern, commenting, or making a correction. Having a concern carried over doesn't count.
- A maintainer who is away can also press "I'm back", which counts as joining again.
- Posting a proposal doesn't endorse it.
- Saving a proposal, an entry, a name or an employer unchanged does nothing, and uses no allowance. Nor does saving a name or an employer that differs only by characters that aren't shown.
- After the term, a concern, a revision or a taken-back endorsement that stops the period is accepted, and the proposal lapses with it. Its history shows the period's reset or end, and then the lapse.
- Reopening shows the roll first, and is stopped once if that has changed since it was shown.
- A proposal whose roll has only one employer can be posted and discussed, but can't pass. The form and the proposal both say so.
- "For you" lists the proposals to which your endorsement would add something that's missing: a vote toward the majority, or a second employer by the roll or by the records. Nobody is asked for an employer while the whole roll has only one, by either count.

### People and employers

- The chair records an unaffiliated volunteer as independent, and each independent counts as an employer of their own.
- Employers' names that differ only in case, spacing, punctuation, trademark signs, invisible characters or the width of their letters are one employer, as are those with Greek or Cyrillic letters whose capitals look Latin. Such a name is saved as colleagues already have it, and the form suggests the names in use. A name with nothing but what's ignored is refused.
- An open proposal shows the smaller of its two counts of employers, and names everyone on its roll who has moved. A decided one shows the roll's count, whoever moves later.
- A name is accepted with characters that set the direction of text, and is shown without them or any control character. One that has nothing else is shown as "?". A name that mixes Hebrew or Arabic with other letters is laid out from the left.
- When someone changes their name, old rolls, discussions and decisions show the new one. An entry in the log keeps the names that people had then.
- ADMIN_EMAIL is never refused for its name, so it can add a second "Chair".
- A former chair who was never a maintainer is a newcomer again, and can take any name. A discussion marks them as "former chair".
- An admitted invitee is listed as invited until they accept, and their invitation can't be deleted. One who is retired is listed as retired, whether or not they accept.

### What's written

- What people write can have headings, bold, lists, code and links. A text with far more formatting than anyone would write, such as a comment with 50 code blocks, is shown plain.
- Only an http or https address makes a link, and not one with a user name or a backtick. Any other is shown as typed.
- A bare address is one link, up to the next white space, `<`, `>` or `"`, or the end of the bold that it's in. The link leaves out any of `.,;:!?` at its end, and quotation marks, straight or curly, and closing brackets with no partner in the address. So an address that really ends in one of those needs a label, as in `[the FAQ](https://example.org/why?)`.
- A bare address with a `[`, or an unclosed `(`, is a link, as `https://example.org/?a[]=1` is. It can't be given a label, which uses those marks itself.
- A block of code opens at a line that starts, after any spaces, with three backticks and has no others. It closes at a line of just three backticks, or at the end of the text. Each of its lines loses up to as many leading spaces as the opening line has, and is otherwise as typed.
- A correction replaces words with words, within the same limits, so an optional note can't be corrected to nothing, or added afterward. A refusal says why, and keeps what was typed. The entry keeps its place and its date, shows its newest words and is marked "corrected", and the discussion gets a line that says who made a correction and when.
- A discussion, an entry's earlier words and the log are each shown 50 at a time. A discussion opens at its newest entries, earlier words have the oldest first, each with its time, and the log has the newest first, with an entry for each limit that changes.

### Who is mailed

- Anyone can turn their mail off. An invitee gets none of what follows until they accept, and someone whose account is disabled gets no news of proposals.
- Every maintainer who could object, even one who is away, is mailed when someone else posts, reopens or revises a proposal, when its comment period begins and when it passes or lapses.
- Seven days before a term ends, unless a period is running then, one reminder goes to the author, to anyone with a live concern, and to anyone who has the proposal in "For you". If the server was down, it goes late, unless the proposal has been decided.
- An author is mailed when someone else raises a concern. If that lapses the proposal, they're mailed about both, since the concern is still live and would carry over. A concern's author, even a retired one, is mailed when someone else clears it.
- A maintainer gets one mail each time that they're retired or disabled, even if they can't sign in, and it says who did it and when. The one about a disabling says that they can't sign in, and stands for the retirement that it causes. Enabling sends none.
