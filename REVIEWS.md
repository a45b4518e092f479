# Reviews

## 2027-01-08, after the ticket about passing a question on

There are two small bugs. Neither is in the figures, the approval or passing a question on.

### What was tried

These ran on the built server, with Chromium for the page, or as scenes that weren't committed.

- 45 random papers with ties, groups, and short or empty sections, against trying every choice and every move. The chart, the dodge, the banner, 82 suggested swaps, applying the best, and the Preview's tally all agreed.
- 60 races of three passes of one question, each with one winner. A pass sent again after the question had come back and the server had been killed, which changed nothing. Calls from a stranger and an admin.
- A form or dialog left open while a topic was added or removed, the question was passed away and back, a colleague left, the session ended, the server restarted or replies were lost.
- Double clicks on Apply, Approve, Withdraw, Move up and Pass it on. Odd marks, addresses and text, including control characters, which the page and the server fingerprint alike.
- 200 questions with 40 topics and 20 groups, half of them spare. Each screen opened in under a second.

### Bugs

**1. A stranger's invitation can look exactly like the leader's.**

- *Input:* A student calls `account/join` directly, with the name `ann` and the address `ann@ex\u0430mple.com`, whose domain has a Cyrillic "а". The code is mailed to `ann@xn--exmple-4nf.com`, so they need to get that domain's mail, and joining has to be open. They and the real `ann@example.com` each start Physics, May, and invite Bo.
- *Right answer:* Bo can tell the two apart. NOTES.md relies on the address for that, since names aren't checked. An accented domain that's typed in the join form is kept in its `xn--` spelling, and `team/invite` refuses addresses like this one.
- *What it did:* Bo's two cards look the same, and both read "ann@example.com (ann) leads Physics, May." He accepted the student's and wrote a question there, which the student read.

**2. A group's dialog can't be saved once a topic that was ticked in it is removed.** This one is minor.

- *Input:* The topics are Heat, Waves and an unused Optics, and group G has the first two. The leader opens Edit G, ticks Optics and changes the minimum. In another tab she removes Optics. She then presses Save.
- *Right answer:* It saves the two topics that it shows as ticked, or lets her untick the one that's gone, as a question's form does with "A removed topic".
- *What it did:* It lists only Heat and Waves, and refuses every Save with "One of those topics isn't on this paper." She has to cancel and type her changes again.

### For the owner to decide

The program does these as README.md or NOTES.md says, but each could hurt someone.

- **A question is stranded if its author is disabled or leaves before passing it on.** With Bo disabled, Ann could neither edit Engines nor pass it on. That's the ticket's own case of a lecturer on leave, and the confirmations for leaving and removing don't suggest passing questions on first.
- **The Preview counts a change as read that it doesn't show.** Bo changed Engines from (20, 0) to (10, 10). The sheet gives only a question's total, so it read just as before, yet opening it took Engines off Approve's list of unread questions.
- **The history can't say which of two namesakes was passed a question.** With two lecturers called cy, the dialog gives their addresses, but the entry says only "passed “…” on to cy".
- **A colleague can seem to have just written what they've never seen.** If Bo edits Engines and passes it to Cy, its screen says "by cy, now". Only the history says otherwise, and Cy isn't told.
- **There are no quotas.** One new account added 5,000 comments in 5 seconds, and the server's memory grew by 22 MB. Joining is open by default.

## 2027-01-08, a second look, where the review above didn't go

There are two more bugs, both with Hebrew or Arabic text. What's saved is right in both, and so are the figures. No code has changed, so the two above are still open.

### What was tried

These ran on the built server, with Chromium for the page. Most began from the paper in TICKET.md.

- Upgrades from two earlier releases, with tabs open and an edit half typed. The paper, its approval, team, comments and history all lasted. Going back to either release was refused, and lost nothing.
- A journal that was cut short, emptied or had a bit flipped, a missing data folder, and two servers on one folder. Each was refused or reported in the log.
- Staff invitations, reset links, a staff member acting on an invited admin, and odd addresses. An open tab got no more of the paper once its account was disabled or its password reset.
- About 100 drags by mouse, some on a slow network. The board and the server agreed, and in the 40 where the gap was checked, each question landed there. Also moving a section, removing the question and handing over in mid-drag.
- An open Preview through an outage, a restart and a new sign-in, after each of which an edit stayed unread. Back, or a colleague's edit, during a confirmation.
- Two tabs editing one question or group, typing during a slow save, marks in a German browser, markup in a wording, and paging through a growing history.
- Printing in dark mode, over several pages, and with a notice showing. Screens 320 pixels wide. Typing, ticking and dragging on a paper with 200 questions, 40 topics and 20 groups.

Backups weren't tried, since this copy of Stet lacks the tool for out/backup.

### Bugs

**1. The history shows a change of marks backwards if the topic's name is written right to left.**

- *Input:* Ann renames Heat to `חום`. Bo lowers Engines' marks on it from 20 to 15, and Ann opens History.
- *Right answer:* The arrow points from 20 to 15, as in "Heat 20 → 15". This is where the leader sees what the edit that cleared her approval did.
- *What it did:* The screen shows `15 → 20` and then the name, so a cut reads as a rise. An Arabic name does the same, and so does a browser that's set to Hebrew. The server's text is in the right order, so it takes a picture to see this.

**2. A Hebrew or Arabic question that has a Latin symbol in it is shown and printed out of order.**

- *Input:* Bo words Engines as `חשבו את x אם y שווה 3`, which is "Find x if y equals 3".
- *Right answer:* It reads in that order from the right. Any text is accepted as a wording, and the printout is what students get.
- *What it did:* The question's screen and the Preview lay out its pieces from the left, so it reads "equals 3 y if x Find". A longer wording was printed to PDF, and was out of order there too. If papers in those languages aren't meant to work, README.md should say so.

### For the owner to decide

The program does these as README.md or NOTES.md allows, but each could hurt someone.

- **A tab that's never shown counts as reading.** Ann middle-clicked Preview, and closed that tab without looking at it. Her four unread questions became read, and Approve then took one press, with no warning.
- **Questions with one title can't be told apart in a swap.** "Write one like it" copies the title. With two such copies, Coverage offered "Swap “Organs” for “Organs”" twice, with no author or link. The history then said "took out “Organs” and put in “Organs”".
- **Marks that are typed before the page's script has loaded are undone.** On a very slow network, a question's form kept the new title and wording, and put Heat back from 6 to 20. A notice quoted “6” without naming the field.
- **An account with an accented address can't be invited at that address.** `account/join` accepts `josé@example.com` and `m@münchen.de`, and `team/invite` refuses both. Inviting the `xn--` spelling doesn't reach such an account. Chromium's form refuses the first and respells the second, so this was seen only by direct calls, like the look-alike invitation above.
