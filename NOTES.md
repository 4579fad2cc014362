# Notes

## Open questions about the spec

Each has an answer for now, which the owner may want to change.

1. **Is disabling a chair who isn't a maintainer logged, or mailed about?** No. The ticket only names maintainers and newcomers, and such a chair has no seat or vote.
2. **Is a bare address with a `[`, or an unclosed `(`, a link?** Yes, though it can't be given a label, which uses those marks itself. The ticket keeps a closing bracket that has a partner, so `https://example.org/?a[]=1` is one link.

## Rules that must always hold

### Who may see and do what

- A **visitor** can only sign in or create an account. A **newcomer**, who has an account, sees nothing of the project until the chair admits them.
- A **maintainer** sees every proposal and every maintainer. They can post proposals, reopen lapsed ones, comment and raise concerns on any that's open, and endorse the proposals whose roll they're on.
- A **retired** maintainer can still read everything, but only takes part in proposals whose roll they're already on. They can always clear a concern of their own.
- Only a **chair** admits, retires or reinstates a maintainer, records an employer, or changes the three time limits or the allowance. Only a chair sees email addresses. Being chair gives no vote, but a chair can also be a maintainer.
- A maintainer's or chair's rename, or an admission, is refused if another maintainer (even a retired one) or chair has that name. Names are compared as employers are. A newcomer's own choice is never refused for this, and names already shared stay.
- However a person's or employer's name is typed, it can't reorder its own letters or the words around it, on a screen or in a mail. That includes names that are already saved. Hebrew and Arabic still read from right to left.

### The roll

- A proposal's roll is its author and every other maintainer who joined or took part within the activity window, apart from those who have retired, and invitees who haven't accepted.
- The roll, its employers, the term and the length of the comment period are fixed when the proposal opens.
- Joining, and every way of taking part, is recorded as activity. Accepting an invitation counts as joining, and an ordinary password reset doesn't.
- Nobody can make someone else look active, except that the chair's admitting or reinstating them counts as joining.

### Endorsements and concerns

- Only someone on the roll can endorse, once, and only for themselves.
- Nobody is counted as endorsing words that they haven't seen. Only the author can revise a proposal, and that clears every endorsement.
- Only a concern's author or the chair can clear it. It's never deleted or reworded, and never raised from someone else's account, though a reopening carries it over.

### Passing

- The final comment period runs only while more than half of the roll endorses and no concern is live. If either stops being true, it starts again from the beginning.
- A proposal passes only at the end of a full, unopposed comment period, with a majority of its roll that then spans two employers, both by the roll and by the chair's records. A change of record at or after the deadline is too late to stop a pass.
- A majority starts the period. If that runs out short of two employers, whatever later supplies the second, an endorsement or a changed record, starts a fresh, full period. A second employer that comes during a period restarts nothing.
- Until it lapses, nothing else holds a proposal up. Its period begins as soon as it may, and it passes as soon as a period ends with all that it needs.
- Only its author or the chair can withdraw a proposal.
- A proposal that has passed, lapsed or been withdrawn never changes, and none is ever deleted. Nor is anything in its history.

### Lapsing and reopening

- An open proposal lapses at the first moment, at or after the end of its term, when no comment period is running. It never lapses before that, and once lapsed it never passes.
- Whatever is done or recorded from that moment is too late, even if the server was down.
- Only a current maintainer reopens a proposal, and only one that has lapsed. No proposal is reopened twice.
- Reopening makes a new proposal with the same final words, the reopener as author, that day's roll and limits, and no endorsements.
- Each concern that was live at the lapse is live on the new proposal, once, with its author, words and date. No other is.

### The record

- A proposal's history has all that was done to it, each start, reset and end of its comment period, and its passing or lapse. It has nothing else, and nothing twice.
- Every opening, concern, decision and entry is dated when it happened. A pass is dated by the end of its period, and a lapse by when it was due.

### Corrections

- Only its writer corrects an entry, and only within 24 hours of first writing it. A correction doesn't extend that, and at exactly 24 it's too late.
- A corrected entry's earlier words can always be read, by anyone who can read the entry.
- A correction leaves the endorsements, the comment period and the term alone.

### The log

- Every maintainer and chair can read the log. It has each admission, retirement (also by disabling) and reinstatement, each disabling and enabling of a maintainer's account, retired or not, and each change to an employer, a limit, or a maintainer's or chair's name. Each is in it once, and a request that changes nothing adds nothing.
- Nobody stops a maintainer from signing in, by disabling them, without an entry in the log.
- An entry says who did it, to whom and when, with the old and new values, and no email address. None is ever altered or removed.

### Mail

- No mail outage loses a notice that's still true and wanted. However long it lasts, held-up mail about proposals, retirements and disablings goes out once, within an hour of the relay's return.

### The allowance

- Each account has a daily allowance. Each accepted proposal, reopening, revision, comment, correction, concern, endorsement and rename uses one, and once it's spent those are refused. Taking back, clearing and withdrawing are free.
- The allowance never stops anyone's first concern on a proposal. One that was carried over uses none of theirs, and isn't their first.
- It renews at midnight UTC, and not on a restart.

## Other rules that a user would notice

- The activity window starts at 90 days and the comment period at 10. A day is 24 hours. Someone whose last activity was exactly one window ago is away.
- The term starts at 60 days, and a chair can set it from 14 to 365. A proposal that was open before there were terms has 60 days from when this version first started.
- The allowance starts at 100. A chair can set it for everyone, from 20 to 100,000, and that applies at once. A refusal says when it renews, and keeps what was typed.
- A first concern uses one too, even if it goes over. Saving the same words or name uses none. A chair who invites someone again under another name uses one of their own.
- Taking part means posting, reopening, revising or withdrawing a proposal, endorsing or taking that back, raising or clearing a concern, commenting, or making a correction. Reading and signing in don't count, and nor does having a concern carried over.
- A maintainer who is away can also press "I'm back", which counts as joining again. It puts them on later rolls only.
- Posting a proposal doesn't endorse it.
- The chair records an unaffiliated volunteer as independent, and each independent counts as an employer of their own.
- A comment period runs even while the server or its mail is down.
- A concern that arrives at or after the end of the comment period is too late, if the proposal had all else that it needed. That's so even if the server was down at the time.
- After the term, a concern, a revision or a taken-back endorsement that stops the period is accepted, and the proposal lapses with it. Its history shows the period's reset or end, and then the lapse.
- Reopening shows the roll first, and is stopped once if that has changed since it was shown. A second reopening is refused with the new proposal's number.
- A proposal whose roll has only one employer can be posted and discussed, but can't pass. The form and the proposal both say so.
- Employers' names that differ only in case, spacing, punctuation, trademark signs, invisible characters or the width of their letters are one employer, as are those with Greek or Cyrillic letters whose capitals look Latin. Such a name is saved as colleagues already have it. "Acme" and "Acme Inc." are two, so the form suggests the names in use. A name with nothing but what's ignored is refused.
- A chair has to give a reason for clearing someone else's concern, and anyone has to for withdrawing a proposal.
- "For you" lists the proposals to which your endorsement would add something that's missing: a vote toward the majority, or a second employer by the roll or by the records. Nobody is asked for an employer while the whole roll has only one, by either count.
- An open proposal shows the smaller of its two counts of employers, and names everyone on its roll who has moved. A decided one shows the roll's count, whoever moves later.
- A name is accepted with characters that set the direction of text, and is shown without them or any control character. One that has nothing else is shown as "?". Saving a name or an employer that differs only by those changes nothing. A name that mixes Hebrew or Arabic with other letters is laid out from the left.
- When someone changes their name, old rolls and discussions show the new one.
- A newcomer can't be made a chair under a name that's taken. ADMIN_EMAIL is never refused, so it can add a second "Chair".
- A former chair who was never a maintainer is a newcomer again, and can take any name. A discussion marks them as "former chair".
- What people write can have headings, bold, lists, code and links. Only an http or https address makes a link, and any other is shown as typed.
- A block of code opens at a line that starts, after any spaces, with three backticks and has no others. It closes at a line of just three backticks, or at the end of the text. Each of its lines loses up to as many leading spaces as the opening line has, and is otherwise as typed.
- A discussion is shown 50 entries at a time, and opens at the newest. A text with far more formatting than anyone would write, such as a comment with 50 code blocks, is shown plain.
- A comment can be corrected, and so can the note or reason given for clearing a concern. A concern can't, but its author can raise another and withdraw the first.
- No entry can be corrected once its proposal is decided, even within the 24 hours. So the reason for withdrawing one never can.
- Someone who has retired can only correct their words where they could still comment. That's on a proposal whose roll they're on, or as a chair.
- A correction replaces words with words. So an optional note can't be corrected to nothing, or added afterward.
- A corrected entry keeps its place and its date, shows its newest words and is marked "corrected". Its earlier words open 50 at a time, oldest first, each with the time at which they were written.
- Each correction adds a line to the discussion, with who made it and when, and sends no mail. The new words have the same limits as the first. Saving them unchanged adds no line, and isn't taking part. A refusal says why, and keeps what was typed.
- The log is shown 50 entries at a time, newest first. An entry keeps the names that people had then, and each limit that changes gets its own. Changes from before there was a log aren't in it, and nor are disablings and enablings from before it had those.
- Whoever is retired is mailed, even if they've been disabled, or reinstated before it's sent. That's unless their mail is off, or they're an invitee.
- A maintainer who is disabled, retired or not, gets one mail on the same terms, even if they're enabled before it's sent. It says who did it, when, and that they can't sign in. It replaces the mail about the retirement that the disabling causes, but not about an earlier one.
- A decided proposal takes no more comments.
- Every maintainer who could object, even one who is away, is emailed when someone else posts, reopens or revises a proposal, when its comment period begins and when it passes or lapses.
- Seven days before a term ends, unless a period is running then, one reminder goes to the author, to anyone with a live concern, and to anyone who has the proposal in "For you". If the server was down, it goes late, unless the proposal has been decided.
- An author is mailed when someone else raises a concern. If that lapses the proposal, they're mailed about both, since the concern is still live and would carry over.
- A concern's author, even a retired one, is mailed when someone else clears it. One whose account is disabled isn't, since they get no news of proposals.
- Anyone can turn their mail off. A mail that's held up is dropped if it's unwanted or out of date by then, as is one about a concern that has been cleared, or a comment period that has ended. So is a reminder once a comment period has begun, or if its reader has since endorsed or cleared their concern, and has no other reason to get it.
- A mail is given up if the relay refuses its address or its contents for good. A refusal that could mean a spent quota or a wrong setting, such as a bare 554, counts as an outage.
- An admitted invitee is listed as invited, and gets no news, until they accept. One who already has a seat keeps it, since rolls are fixed. One who is retired is listed as retired, and accepting doesn't undo that.
- An invitation can't be deleted once the invitee has been admitted as a maintainer.
- Disabling an account also retires its maintainer. Their seats, endorsements and concerns stay, and comment periods run on. Enabling sends no mail and reinstates nobody. A newcomer's account is neither logged nor mailed about.
