# Notes

## Open questions about the spec

These could hurt someone, so please decide them before a release:

- **Should an invitation outlast the leader who sent it?** Today it does. So a leader who invites a second address of their own can get back in after handing over and being removed, unless the new leader withdraws it on the Team screen. A handover could cancel them all instead.
- **Should the leader have to read each question's latest wording before approving?** Today Approve asks only about questions that they've opened in that tab since it was loaded. If they read the paper one day and approve it the next, an edit in between brings no warning. The server could record what they've read, or Approve could move to the preview.
- **Should one account be limited in what it saves or sends?** Today anyone can join, and add papers, comments and invitations without limit. A script can fill the server's memory, or someone's first screen with invitations. We could set quotas, or close joining in share/joining.stet.
- **What if a leader goes without handing over, or their account is disabled?** Nobody else can take the paper over, not even an admin, since that would let them read it. It then can't be rearranged or approved. An admin could be allowed to pick a leader from its team.
- **Should a half-written question be kept on the device?** Today a reload or a link empties the form, and quotes what was typed in a notice. Back restores the wording but not the marks. A saved draft would restore it all, but leave exam text on what may be a shared computer for months.

These are choices that we've made:

- **"Minimum" has two meanings in the brief:** the figure that the leader sets, and the figure that's added up from the sections. The app calls the first a topic's *minimum* and the second its *fewest* marks, and compares them.
- **May the leader approve a paper on which a topic falls short?** We say no. The leader can lower the minimum, which the team then sees.
- **Does a change to a spare question, which is in no section, clear the approval?** We say yes, since the brief makes no exception. So does adding or removing one.
- **Must a section's questions carry equal marks?** We say no. The app warns of it, and still lets the paper be approved.
- **Which choice is shown when several dodge a topic equally well?** The one with the earliest questions.
- **Who is the course leader?** Whoever starts a paper leads it, so one person can lead one paper and write for another.
- **May someone who is invited read the paper's instructions before they accept?** We say no, since those could give away what's on it.
- **Should the leader be told that an invitation was declined?** We say no. It just leaves the Team screen.

## Rules that must always hold

Who may see and do what:

| Who | Sees | Does |
|-|-|-|
| A visitor | Nothing | Joins with a confirmed email address, and signs in |
| Anyone signed in | Their own papers, and the course, sitting, and leader's name and address of any that they're invited to | Starts a paper, and accepts or declines their invitations |
| A lecturer on a paper's team | All of that paper | Writes, edits and removes their own questions, comments on any, and leaves |
| The paper's leader | The same | All that but leaving. Also sets the heading, topics, minimums and sections, approves, invites and removes lecturers, hands over, and deletes the paper |
| Staff and admins | The list of accounts, and no more of any paper than anyone else | Invite and disable accounts. Admins give those two roles |

The figures:

1. A topic's fewest marks add up, section by section, the required number of questions that carry the least of it. Its most marks do the same with those that carry the most.
2. No student who follows the instructions faces fewer marks on a topic than the fewest shown, or more than the most.
3. The choice that's shown for dodging a topic is one that a student may make, and gives exactly the fewest marks.
4. Every mark of a question belongs to one of its paper's topics.
5. No question is on a paper twice, and every question in a section exists.

The people:

6. Nobody outside a paper's team can read its instructions, topics, sections, questions, comments or history.
7. Only a question's author can edit it, and only while they're on the team. Not even the leader can.
8. Only its author can remove a question, or the leader once the author has left the team.
9. Only the leader changes the heading, topics, minimums and sections, or who leads.
10. Nobody joins a team without the leader's invitation, and the leader is always on the team. A paper is never handed to a disabled account.
11. Only the team comments, each in their own name, and a comment stays as written for as long as its question does. Each edit, decision, comment, new invitation and change of team goes in the history, in the name of whoever made it, and the history is never rewritten.

The approval:

12. Only the leader approves a paper, and only as they last saw it. Every edit, handover and decision raises its revision, which never goes back.
13. A paper is approved only if it has topics and sections, each section has enough questions, and no topic's fewest marks are below its minimum.
14. Any change to a question, a topic, a section, the heading or who leads clears the approval of the whole paper.

## Other rules that a user would notice

- Marks are whole numbers. A question's total is the sum of what it gives to each topic.
- Saving something without changing it leaves the approval alone.
- A question that's in a section can't be removed until the leader takes it out.
- A topic can't be removed while any question gives it marks.
- Removing a section makes its questions spare.
- A section with too few questions counts as if a student answered all that it has.
- A lecturer's questions stay when they leave a team.
- A paper can be deleted only when its leader is the last one on the team. Its questions, comments, history and invitations go with it.
- A paper has up to 40 topics, 26 sections and 200 questions, and no two of its topics share a name.
- If a question on the paper has changed since the leader last opened it or the preview, Approve names it and asks first. A reload forgets what they've opened.
- The leader can withdraw an approval. Comments, invitations and lecturers coming or going leave it alone.
- An invitation to a paper sends no email and doesn't expire. It shows when that address signs in. Declining it leaves no entry in the history.
- Names aren't checked or unique, so an invitation begins with the confirmed address of the paper's leader.
- Anyone on the team can start a question of their own from a copy of another's.
- A question's comments are removed with it.
- A suggested swap uses a spare that's worth the same marks, and never leaves any topic further short. Every such swap is tried, as is taking one question out, and the best three are shown.
- The preview and its printout say "Draft, not approved" unless the paper is approved.
