# Reviews

## 2027-01-08, after the ticket about passing a question on

There are two small bugs. Neither is in the figures, the approval or passing a question on.

### What was tried

These ran on the built server, with Chromium for the page, or as scenes that weren't committed.

- 45 random papers with ties, groups, and short or empty sections, against trying every choice and every move. The chart, the dodge, the banner, 82 suggested swaps, applying the best, and the Preview's tally all agreed.
- 60 races of three passes of one question, each with one winner. A pass sent again after the question had come back and the server had been killed, which changed nothing. Calls from a stranger and an admin.
- A form or dialog left open while a topic was added or removed, the question was passed away and back, a colleague left, the session ended, the server restarted or replies were lost.
- Double clicks on Apply, Approve, Withdraw, Move up and Pass it on. Odd marks, addresses and text, including control characters, which the page and the server fingerprint alike.
- 200 questions with 40 topics and 20 groups, half of them spare. Each screen opened in under a second.

### Bugs

**1. A stranger's invitation can look exactly like the leader's.**

- *Input:* A student calls `account/join` directly, with the name `ann` and the address `ann@ex\u0430mple.com`, whose domain has a Cyrillic "а". The code is mailed to `ann@xn--exmple-4nf.com`, so they need to get that domain's mail, and joining has to be open. They and the real `ann@example.com` each start Physics, May, and invite Bo.
- *Right answer:* Bo can tell the two apart. NOTES.md relies on the address for that, since names aren't checked. An accented domain that's typed in the join form is kept in its `xn--` spelling, and `team/invite` refuses addresses like this one.
- *What it did:* Bo's two cards look the same, and both read "ann@example.com (ann) leads Physics, May." He accepted the student's and wrote a question there, which the student read.

**2. A group's dialog can't be saved once a topic that was ticked in it is removed.** This one is minor.

- *Input:* The topics are Heat, Waves and an unused Optics, and group G has the first two. The leader opens Edit G, ticks Optics and changes the minimum. In another tab she removes Optics. She then presses Save.
- *Right answer:* It saves the two topics that it shows as ticked, or lets her untick the one that's gone, as a question's form does with "A removed topic".
- *What it did:* It lists only Heat and Waves, and refuses every Save with "One of those topics isn't on this paper." She has to cancel and type her changes again.

### For the owner to decide

The program does these as README.md or NOTES.md says, but each could hurt someone.

- **A question is stranded if its author is disabled or leaves before passing it on.** With Bo disabled, Ann could neither edit Engines nor pass it on. That's the ticket's own case of a lecturer on leave, and the confirmations for leaving and removing don't suggest passing questions on first.
- **The Preview counts a change as read that it doesn't show.** Bo changed Engines from (20, 0) to (10, 10). The sheet gives only a question's total, so it read just as before, yet opening it took Engines off Approve's list of unread questions.
- **The history can't say which of two namesakes was passed a question.** With two lecturers called cy, the dialog gives their addresses, but the entry says only "passed “…” on to cy".
- **A colleague can seem to have just written what they've never seen.** If Bo edits Engines and passes it to Cy, its screen says "by cy, now". Only the history says otherwise, and Cy isn't told.
- **There are no quotas.** One new account added 5,000 comments in 5 seconds, and the server's memory grew by 22 MB. Joining is open by default.
