# Notes

## Open questions about the spec

There are none.

## Rules that must always hold

Who may see and do what:

| Who | Sees | Does |
|-|-|-|
| A visitor | Nothing | Joins with a confirmed email address, and signs in |
| Anyone signed in | Their own papers, and the course, sitting, and leader's name and address of any that they're invited to | Starts a paper, and accepts or declines their invitations |
| A lecturer on a paper's team | All of that paper | Writes, edits, removes and passes on their own questions, comments on any, tries topics together, and leaves. Takes over as leader while the leader's account is disabled |
| The paper's leader | The same | All that but leaving and taking over. Also sets the heading, topics, groups, minimums and sections, approves, invites and removes lecturers, hands over, and deletes the paper |
| Staff and admins | The list of accounts, and no more of any paper than anyone else | Invite and disable accounts. Admins give those two roles |

The figures:

1. A topic's fewest marks add up, section by section, the required number of questions that carry the least of it. Its most marks do the same with those that carry the most. A set of topics is worked out in the same way, and a question's marks on it are the sum of what it gives each.
2. No student who follows the instructions faces fewer marks on a topic, or on a set of topics, than the fewest shown, or more than the most.
3. The choice that's shown for dodging a topic or a set of topics is one that a student may make, and gives exactly the fewest marks.
4. Every mark of a question belongs to one of its paper's topics. Every group has at least two different topics, and all of them are on its paper.
5. No question is on a paper twice, and every question in a section exists.

The people:

6. Nobody outside a paper's team can read its instructions, topics, groups, sections, questions, comments or history.
7. Only a question's author can edit it, and only while they're on the team. Not even the leader can.
8. Only its author can remove a question, or the leader once the author has left the team.
9. Only the leader changes the heading, topics, groups, minimums and sections. A leader changes only by their own handover, or by a lecturer on the team taking over while the leader's account is disabled.
10. Nobody joins a team without the leader's invitation, and the leader is always on the team. A paper is never handed to a disabled account. No invitation survives a change of leader.
11. Only the team comments, each in their own name, and a comment stays as written for as long as its question does. Each edit, decision, comment, new invitation and change of team goes in the history, in the name of whoever made it, and the history is never rewritten.

The approval:

12. Only the leader approves a paper, and only as they last saw it. Every edit, handover and decision raises its revision, which never goes back.
13. A paper is approved only if it has topics and sections, each section has enough questions, and no topic's or group's fewest marks are below its minimum. So on an approved paper, every choice that a student may make meets all of those minimums.
14. Any change to a question, a topic, a group, a section, the heading or who leads clears the approval of the whole paper.
15. The Approve button never approves a question that the leader hasn't read as it stands without naming it first.
16. Each person's reading is their own. Reading isn't an edit, and leaves the approval, revision and history alone.

Passing a question on:

17. A question changes hands only by its author's own act, while they're on the team, and only to someone else on its paper's team whose account isn't disabled.
18. Passing a question on changes no question's title, wording, marks, place or comments, and no figure.

What can be trusted on a screen:

19. Nobody can join, or be invited by staff, at an address that a leader couldn't invite.
20. Opening a screen reads a question only if that screen was visible, and showed its title, wording and division of marks.
21. A name or a title leaves the words and figures around it in order. It's saved just as it was typed.

## Other rules that a user would notice

### Topics and groups

- A topic's *minimum* is the figure that the leader sets, and its *fewest* marks are the figure that's added up from the sections. The brief calls both a minimum.
- A paper has up to 40 topics, 20 groups, 26 sections and 200 questions. A group's name and minimum have a topic's limits.
- No two of a paper's topics or groups share a name. Case and the white space at a name's ends don't count, and any other run of white space is one space. Each can always keep the exact name that it has, so a pair from an earlier release still works.
- Groups may overlap, or have just the same topics. A group's topics are named in the paper's order, whatever order they were ticked in, and one that's sent twice counts once. Wherever topics are listed with their figures, the groups follow, in the order that they were added.
- A topic can't be removed while any question gives it marks, or while it's in a group. The refusal names its groups.

### Questions and sections

- Marks are whole numbers, and a question's total is the sum of what it gives to each topic.
- Anyone on the team can start a question of their own from a copy of another's.
- Leaving a half-written question by a link, Back or a reload asks first, and none of it comes back. Its Cancel button doesn't ask.
- A question that's in a section can't be removed until the leader takes it out, or removes the section, which makes its questions spare. A question's comments are removed with it.
- A section with too few questions counts as if a student answered all that it has. One whose questions differ in worth gets a warning, and can still be approved.
- An author passes a question on from its screen, whether it's spare or in a section. They pick from everyone else on the team, by name and address, so someone who is alone on it isn't offered this. The colleague needn't accept, and is then its author in every way. A colleague whose account is disabled is listed, and refused, and so is a pass of a question that has changed since the screen showed it. The confirmation says that it clears the approval, and the history says who passed which question to whom.

### Coverage and the Preview

- Coverage opens on the topic or group that's furthest below its minimum, or else nearest to it. On a narrow screen it has the chart, the dodge, the swaps and the forms, in that order.
- In the chart, the topics share one axis and the groups another. A narrow screen labels only the groups' axis.
- When several choices dodge equally well, the one with the earliest questions is shown. The dodge's sentences say "this topic" or "these topics", and never "it" or "them".
- Ticking two or more topics, or opening a group, shows their fewest and most marks together, their best dodge, and the most that a student could earn on all the other topics, which may take another choice. Ticking saves nothing, but the ticks are in the address, so they last through a reload or Back.
- A suggested swap uses a spare that's worth the same marks. Every such swap is tried, as is taking one question out, and the best three are shown. The best leave the least shortfall, adding the groups' to the topics'.
- A paper's card counts its short topics and its short groups apart.
- With each question, the Preview shows the topics that it gives marks to, and how many, in the paper's order. That's for the team, and isn't printed. The Preview and its printout say "Draft, not approved" unless the paper is approved.

### Reading and approving

- A question is *read* by someone if they wrote or edited it last, or if its title, wording and marks are as they last read them. So an edit that's undone needs no rereading. Passing a question on makes it neither read nor unread for anyone, even if it's passed to the leader.
- Opening the Preview reads the questions in sections, and opening a question reads that one. A screen reads just the versions that it shows when it's first visible. A later change is unread, even on a screen that's still open. A hidden tab gets no news, so an edit that's made while it waits to be shown is unread too.
- What someone has read lasts through reloads, other devices and restarts, and counts from before they led. If it can't be saved, they're told. Papers that were saved before readings were kept start with nothing read, and keep any approval.
- When Approve names unread questions, cancelling changes nothing, and going ahead counts them as read. With none unread, one press approves.
- The leader can withdraw an approval. Adding, changing or removing a spare question clears it too, but comments, invitations and lecturers coming or going don't. Saving something without changing it leaves both the approval and the history alone.

### The team

- An invitation doesn't expire. It begins with the confirmed address of the paper's leader, since names aren't checked or unique. The leader isn't told that one was declined: it just leaves the Team screen, with no entry in the history.
- A lecturer's questions stay when they leave a team, and are theirs to edit or pass on if they join again.
- While the leader's account is disabled, the Team screen says so and offers "Take over as leader". The first lecturer to confirm leads, and the old leader stays on as a lecturer, even if their account is enabled again. A paper whose disabled leader is alone on its team waits until then. The owner accepts that staff who are on a team could use this to take its paper.
- When a change of leader withdraws open invitations, the confirmation and the history say how many, and the new leader can send them again. One that outlasted a handover under an earlier release stays open until it's withdrawn or the leader next changes.
- A paper can be deleted only when its leader is the last one on the team. Its questions, comments, history and invitations go with it.

### Addresses and text

- An address outside ASCII is refused before any mail is sent, so an accented domain takes its `xn--` spelling. An account that already has such an address keeps working. ADMIN_EMAIL is the operator's own choice, and is only spelled out.
- A paragraph of a wording, of the instructions or of a comment starts at the side that it runs from, in forms, on screens and in print, though the instructions stay centered on the paper. So does a title or a name that's a heading or in a field. The app's own words run from the left.
- Long names and titles wrap on every screen. Only the course in a phone's top bar is cut short, to keep that to one line.
