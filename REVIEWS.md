# Reviews

## 2027-01-08, of f65ff18

I ran the built server with a mail relay and Chromium, and used scenes for anything that takes days. Below, Ann and Bo work for Acme, Cy for Birch, and Di and Ed are independent.

I found nothing wrong with a roll, a count or a decision, or with corrections. I tried correcting with eight callers at once, from a stale form, after Escape, after a withdrawal and after the session ended. I also tried double clicks, a revision while someone reads, a restart, odd titles in mail, extreme numbers as arguments, one failing mailbox, an expired invitation, hostile formatting, and 100 maintainers with 700 proposals (the board answered in 0.1 s).

### Bugs, worst first

1. **One maintainer can speak as another.**
   - Input: Ed renames himself to the five characters U+202E, `n`, `n`, `A`, U+202C. He then comments on Ann's proposal and endorses it.
   - Right: he can't appear as Ann. NOTES.md refuses a name that another maintainer has, and his rename to plain "Ann" is refused with "or one that looks like it".
   - Seen: the rename is taken. In Chromium, Di reads "Ann commented" and "Ann endorsed it", drawn just like Ann's own entries. The roll has a second "Ann", with a tick.
2. **A mail outage of over three days loses the notice of a comment period, though the period is still running.**
   - Input: the relay goes down, and Ann, Bo and Cy endorse, which starts ten days. The relay comes back 73 hours later.
   - Right: everyone is mailed then, with nearly a week left to object. NOTES.md says that they're all mailed, and drops held-up mail only if it's unwanted or out of date.
   - Seen: nobody gets it, where after 71 hours all five do. After 96, a restart doesn't send it either, and the next that Di hears is "Proposal #1 has passed." The mail to someone who was retired during the outage is lost in the same way.
3. **A full server refuses a concern of ordinary length, and the comment period runs on.**
   - Input: with STET_MEMORY=128M, Ann posts "Everywhere." and a majority endorses it. Bo comments until even "+1" is refused. Di raises a concern of 675 characters.
   - Right: it stops the period. README.md promised that for a proposal of up to 8,000 characters.
   - Seen: after retrying for about half a minute, her page says "This site has no room to save that. Please try again later.", and still shows "Final comment". While the server stays full, 500 characters are refused too, and sometimes 400. 300 are taken, but nothing tells her to shorten it. The proposal's own length made no difference, up to the longest. README.md now gives these figures.
4. **Some ordinary addresses become links to the wrong place.**
   - Input: a proposal that cites `https://web.archive.org/web/2020/https://example.org/policy`.
   - Right: one link, to that address.
   - Seen: it looks like one link, but is two, to `https://web.archive.org/web/2020/` and `https://example.org/policy`. So a reader who clicks the second half gets today's page in place of the archived one. `https://example.org/login?next=https://example.org/docs` is split too. And `(see https://en.wikipedia.org/wiki/Go_(game))`, `'https://example.org/a'` and `“https://example.org/a”` each take the closing mark into the address.
5. **A held-up notice is sent after its deadline.**
   - Input: only Ann, Bo and Cy are maintainers, and the comment period is one day. The relay goes down, and Ann and Bo endorse at 09:01 on 1 March. The period runs out short of two employers, and the relay comes back at 15:01 on 2 March.
   - Right: the notice is dropped, as NOTES.md says of mail that's out of date.
   - Seen: Cy is mailed "If you have a concern, raise it before Tue, 02 Mar 2027 09:01:00 GMT", which is six hours past. It tells Cy that it's too late, though a concern would still be taken.

### Known gaps, for the owner to decide

I tried each of these. README.md or NOTES.md names them, and they could hurt a user.

- **A proposal can pass while nobody can object.** With the server down from a minute into the period until day 11, Di's concern is refused with "This proposal has already passed."
- **A concern can't be corrected,** so a wrong link or a missing "not" stays in the one entry that blocks a proposal. Nor can anything once its proposal is decided, even within the 24 hours.
- **One company can count as two.** With Bo recorded at "Acme(R)", "Acme℠" or "Acme Inc.", his and Ann's endorsements are two employers. The first two may surprise a chair who has read that trademark signs are ignored.
- **A flood still works,** with the allowance raised to stand in for weeks of it. At 1,700 of the longest open proposals, the board fails for everyone. One proposal refused its 2,665th longest concern, though it still took a short one and could be withdrawn.

## 2027-01-08, a second review, of eaaf35f

The code is as it was above, so those bugs stand. I looked elsewhere, with the same people and tools.

I found nothing wrong with these:
- **Accounts:** two chairs disabling each other at once, ADMIN_EMAIL naming a demoted chair or a maintainer, addresses that aren't ASCII, a stranger asking to reset an invitee's password, and two people sharing a browser.
- **The server:** upgrading the data of 5ad1b95 and 74f1241, signing in to a full server, a second server on the same data, a journal that's cut short (the log warns), mail outages of 1 to 21 hours, and 160 maintainers (each call that I timed took under 0.1 s).
- **The page:** reloading while a concern is being sent, revising from two places, nine tabs at once, pages left open as people become away or a term ends, reopening as the roll changes, 100 long concerns, and comparing the longest revisions.

### Bugs, worst first

All four are in what the page shows. None changes what's saved or counted.

1. **Code that's indented under a list item is shown as different code.**
   - Input: this proposal.
     ````
     - Change it to:
       ```python
       import math

       c = a**2 + b**2
       ```
     ````
   - Right: the code as it was typed. The form offers lists, and "blocks between lines of" three backticks, and people endorse what they read.
   - Seen: the last line of code reads "c = a2 + b2", with "2 + b" in bold. There's no code block, and each fence is one stray backtick. The form has no preview.
2. **A line that starts with a command in three backticks turns the rest of the text into code.**
   - Input: this proposal.
     ````
     ```make release``` must be run by two people.

     ## Why

     See [the benchmark](https://example.org/bench).
     ````
   - Right: a sentence, a heading and a link. The backticks are closed, and the same ones in the middle of a line are shown as code within the sentence.
   - Seen: the first sentence, with three of its backticks, is the gray caption of a code block that holds all the rest. There's no heading or link, and a long paragraph is one line that has to be scrolled sideways.
3. **Searching Decisions for a proposal's number, as it's shown, finds nothing.**
   - Input: #3 is withdrawn, and its row reads "Use tabs #3". Di searches for `#3`.
   - Right: that row. Pages and mails all write the number that way.
   - Seen: "No results". A number is found without its `#`.
4. **A large roll's seat meter is blank.**
   - Input: a roll of 160, of whom 81 endorse.
   - Right: a bar that's about half filled.
   - Seen: the card and the page have only the majority's mark, in empty space. On the page, a seat is half a pixel wide with a roll of 100, and has no width from 125. The count beside it is right.

### For the owner to decide

I tried each of these. They follow the rules as written, or could be meant, but they could hurt a user.

- **A chair can shut out an objector unseen.** Di is retired, but has a seat on #1, so she may still object. The chair disables her account, Ann, Bo and Cy endorse, and the chair enables it once #1 has passed. Di gets no mail at all, and the log has nothing about it. Disabling a current maintainer is logged only as a retirement. Their mail says "You keep the seats that you have", and not that they can't sign in.
- **Withdrawing and posting again still sheds a concern.** Di blocks #1, and Ann withdraws it and posts the same words as #2. That passes ten days after its majority, with Di's concern never cleared.
- **Anyone can use up a lapsed proposal's one reopening.** Ed reopens Ann's, which makes him the author, and withdraws it. Ann can then only type it again.
- **"Raise as a blocking concern" is ignored while a comment is being sent.** Di presses Comment by mistake on a slow line, and then that button, which is still enabled. The box empties with no message, only the comment is saved, and the period runs on.
- **A shared employer's spelling can't be mended.** With Ann and Bo at "redhat", saving either as "Red Hat" is accepted, and changes nothing.
- **A mistyped invitation keeps its name.** The chair invites and admits Flo at the wrong address, and disables that account, as the refusal to delete it advises. Flo's real account then can't be admitted as "Flo". It works if the chair first invites the wrong address again under another name, but nothing says so.
- **A bare `http://` address isn't a link,** though a labeled one is, and so is a bare `https://` one.
