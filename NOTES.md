# Notes

## Open questions about the spec

There are none.

## Rules that must always hold

Who may see and do what:

| Who | Sees | Does |
|-|-|-|
| A visitor | Nothing | Joins with a confirmed email address, and signs in |
| Anyone signed in | Their own papers, and the course, sitting, and leader's name and address of any that they're invited to | Starts a paper, and accepts or declines their invitations |
| A lecturer on a paper's team | All of that paper | Writes, edits, removes and passes on their own questions, comments on any, tries topics together, and leaves. Takes over as leader while the leader's account is disabled |
| The paper's leader | The same | All that but leaving and taking over. Also sets the heading, topics, groups, minimums and sections, approves, invites and removes lecturers, hands over, and deletes the paper |
| Staff and admins | The list of accounts, and no more of any paper than anyone else | Invite and disable accounts. Admins give those two roles |

The figures:

1. A topic's fewest marks add up, section by section, the required number of questions that carry the least of it. Its most marks do the same with those that carry the most. A set of topics is worked out in the same way, and a question's marks on it are the sum of what it gives each.
2. No student who follows the instructions faces fewer marks on a topic, or on a set of topics, than the fewest shown, or more than the most.
3. The choice that's shown for dodging a topic or a set of topics is one that a student may make, and gives exactly the fewest marks.
4. Every mark of a question belongs to one of its paper's topics. Every group has at least two different topics, and all of them are on its paper.
5. No question is on a paper twice, and every question in a section exists.

The people:

6. Nobody outside a paper's team can read its instructions, topics, groups, sections, questions, comments or history.
7. Only a question's author can edit it, and only while they're on the team. Not even the leader can.
8. Only its author can remove a question, or the leader once the author has left the team.
9. Only the leader changes the heading, topics, groups, minimums and sections. A leader changes only by their own handover, or by a lecturer on the team taking over while the leader's account is disabled.
10. Nobody joins a team without the leader's invitation, and the leader is always on the team. A paper is never handed to a disabled account. No invitation survives a change of leader.
11. Only the team comments, each in their own name, and a comment stays as written for as long as its question does. Each edit, decision, comment, new invitation and change of team goes in the history, in the name of whoever made it, and the history is never rewritten.

The approval:

12. Only the leader approves a paper, and only as they last saw it. Every edit, handover and decision raises its revision, which never goes back.
13. A paper is approved only if it has topics and sections, each section has enough questions, and no topic's or group's fewest marks are below its minimum. So on an approved paper, every choice that a student may make meets all of those minimums.
14. Any change to a question, a topic, a group, a section, the heading or who leads clears the approval of the whole paper.
15. The Approve button never approves a question that the leader hasn't read as it stands without naming it first.
16. Each person's reading is their own. Reading isn't an edit, and leaves the approval, revision and history alone.

Passing a question on:

17. A question changes hands only by its author's own act, while they're on the team, and only to someone else on its paper's team whose account isn't disabled.
18. Passing a question on changes no question's title, wording, marks, place or comments, and no figure.

What can be trusted on a screen:

19. Nobody can join, or be invited by staff, at an address that a leader couldn't invite.
20. Opening a screen reads a question only if that screen was visible, and showed its title, wording and division of marks.
21. A name or a title leaves the words and figures around it in order. It's saved just as it was typed.

## Other rules that a user would notice

- A topic's *minimum* is the figure that the leader sets, and its *fewest* marks are the figure that's added up from the sections. The brief calls both a minimum.
- A paper on which a topic or a group falls short can't be approved. The leader can lower the minimum, which the team then sees.
- Adding, changing or removing a spare question, which is in no section, clears the approval too.
- A section's questions needn't carry equal marks. The app warns of it, and still lets the paper be approved.
- When several choices dodge a topic or a set of topics equally well, the one with the earliest questions is shown.
- Whoever starts a paper leads it, so one person can lead one paper and write for another.
- Someone who is invited can't read the paper's instructions until they accept.
- The leader isn't told that an invitation was declined. It just leaves the Team screen, with no entry in the history.
- Marks are whole numbers. A question's total is the sum of what it gives to each topic.
- Saving something without changing it leaves the approval and the history alone. The order in which a group's topics were ticked isn't a change.
- A question that's in a section can't be removed until the leader takes it out.
- A topic can't be removed while any question gives it marks, or while it's in a group. The refusal names its groups.
- Removing a section makes its questions spare.
- A section with too few questions counts as if a student answered all that it has.
- A lecturer's questions stay when they leave a team. Nobody can pass those on unless their author joins again.
- An author passes a question on from its screen, whether it's spare or in a section, and the colleague needn't accept. The colleague is then its author in every way. It clears the approval, which the confirmation says, and the history says who passed which question to whom. The time beside its author is still that of its last edit.
- The author picks from everyone else on the team, by name and address, and someone who is alone on it isn't offered this. A colleague whose account is disabled is listed, and refused. So is a pass of a question that has changed since the screen showed it.
- A paper can be deleted only when its leader is the last one on the team. Its questions, comments, history and invitations go with it.
- A paper has up to 40 topics, 20 groups, 26 sections and 200 questions, and no two of its topics or groups share a name. A group's name and minimum have a topic's limits.
- When those names are compared, case and the white space at their ends don't count, and any other run of white space is one space. A topic or group can always keep the exact name that it has, so a pair from an earlier release still works.
- Ticking two or more topics on Coverage shows their fewest and most marks together, their best dodge, and the most that a student could earn on all the other topics, which may take another choice. Opening a group shows the same. Trying saves nothing. The ticks are in the address, so they last through a reload or Back.
- The leader saves the ticked topics as a group. Groups may overlap, or have just the same topics. A group's topics are named in the paper's order, and one that's sent twice counts once.
- Groups come after the topics, in the order that they were added: in the chart, the banner, the panel of fewest marks and the Preview's tally. Coverage opens on the topic or group that's furthest below its minimum, or else nearest to it.
- In Coverage's chart, the topics share one axis and the groups another, so a group never changes a topic's bar. A narrow screen labels only the groups' axis.
- The dodge's sentences say "this topic" or "these topics", and never "it" or "them".
- A paper's card counts its short topics and its short groups apart. Its small bars are of topics alone.
- Groups add nothing to what a question or a paper is worth, aren't on the printed paper, and make no question unread. The sample has none.
- On a narrow screen, Coverage has the chart, the dodge, the swaps and the forms, in that order.
- Opening the preview reads the questions in sections, and opening a question reads that one. A screen counts as opened when it's first visible, and reads just the versions that it then shows. A change that arrives afterwards is unread, even on a screen that's still open, or in a tab that someone comes back to. A hidden tab gets no news, so an edit that's made while it waits to be shown is unread too. Writing or editing a question counts as reading it.
- Passing a question on makes it neither read nor unread, for anyone. So by rule 15, Approve still names one that was passed to the leader, until they've read or edited it.
- A question is read if its title, wording and marks are as that person last read them, so an edit that's undone needs no rereading.
- What someone has read lasts through reloads, other devices and restarts, and counts from before they led. If it can't be saved, they're told. Papers that were saved before readings were kept start with nothing read, and keep any approval.
- Approve names every unread question in a section, and asks first. Cancelling changes nothing, and going ahead counts them as read. With none unread, one press approves.
- The leader can withdraw an approval. Comments, invitations and lecturers coming or going leave it alone.
- An invitation to a paper sends no email and doesn't expire. It shows when that address signs in.
- A change of leader withdraws the paper's open invitations, and the new leader can send them again. The confirmation and the history say how many, if any. One that outlasted a handover under an earlier release stays open until it's withdrawn or the leader next changes.
- While the leader's account is disabled, the Team screen says so and offers "Take over as leader". The first lecturer to confirm leads. The old leader stays on the team as a lecturer, even if their account is enabled again.
- Staff who are on a team could disable its leader and take over, which the owner accepts. A paper whose disabled leader is alone on its team waits until that account is enabled.
- Names aren't checked or unique, so an invitation begins with the confirmed address of the paper's leader.
- An address has to be in ASCII, so an accented domain takes its `xn--` spelling. One that isn't is refused before any mail is sent. An account that already has one keeps working, and wherever it's shown, each character outside ASCII appears as its code, as in `ann@ex[U+0430]mple.com`. ADMIN_EMAIL is the operator's own choice, and is only spelled out.
- Anyone on the team can start a question of their own from a copy of another's.
- A question's comments are removed with it.
- Leaving a half-written question by a link, Back or a reload asks first, and none of it comes back. Its Cancel button doesn't ask.
- Each paragraph of a wording, of the instructions or of a comment takes its direction from its first letter, and starts at that side, in forms, on screens and in print. The instructions stay centered on the paper.
- A title or a name also runs the way of its first letter. As a heading or in a field it starts at that side, and among other words it keeps its place. The app's own words run from the left. History entries that an earlier release saved may still be out of order.
- Long names and titles wrap on every screen. Only the course in a phone's top bar is cut short, to keep that to one line.
- A short topic or group gets suggested swaps. One uses a spare that's worth the same marks, and never leaves any topic or group further short. Every such swap is tried, as is taking one question out, and the best three are shown. The best leave the least shortfall, adding the groups' to the topics', and "every minimum is met" includes the groups.
- With each question, the preview shows the topics that it gives marks to, and how many, in the paper's order. That's for the team, and isn't printed.
- The preview and its printout say "Draft, not approved" unless the paper is approved.
