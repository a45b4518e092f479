# The Topics Students Can Skip

Lecturers write an exam together, and see how much of each topic a student could avoid by choosing questions cleverly. Each divides their own questions' marks among the topics, and can pass a question on to a colleague. The course leader arranges the questions into sections, sets a minimum for each topic, and approves the paper once none falls short.

The app charts each topic's fewest and most marks, shows the choice that dodges it best, and suggests swaps that would close a gap. Anyone on the team can tick several topics to see how far they can be dodged together. The leader can save those as a group with its own minimum, which then counts wherever a topic does. A paper also has comments, a history, and a preview to try choices on or to print.

    stet run --watch    # serves it at http://127.0.0.1:8081, and needs Node 22.15 or later
    stet test           # with --scripts, it also runs the built server, which needs Python 3 and Chromium
    stet prove

Create an account with the code that `stet run` prints, and press **Try a sample**. Whoever starts a paper leads it, and invites the others from its Team screen. If the leader's account is disabled, any lecturer on the team can take over there.

## Known limits

Two are by design:

- **There are no quotas.** One account can add papers, comments and invitations until the server's memory is full. So on a public server, close joining, as [Putting it online](#putting-it-online) describes.
- **No draft of a question is kept on the device for later.** The page asks before a half-written one is left, but it's lost if the browser closes or a phone discards the tab.

Some text can still mislead:

- **An address can look like another.** New ones have to be in ASCII, and an older one is spelled out, as in `ann@ex[U+0430]mple.com`. But `examp1e.com` still takes a careful reader. An account whose address is outside ASCII can't be invited to a paper.
- **A paragraph, a title or a name runs the way of its first letter,** so a Hebrew paragraph that begins with "x" runs from the left.
- History entries that an earlier release saved can be out of order after a Hebrew or Arabic name. So can a notice that quotes a form's text, if that has Unicode's invisible controls of direction in it.
- Two topics' names can look alike by another alphabet's letters, or by an invisible character.

[REVIEWS.md](REVIEWS.md) has more about these:

- A question is stranded if its author is disabled or leaves before passing it on.
- The history can't say which of two namesakes was passed a question.
- A question that was passed on shows its new author beside the time of its last edit, as if they had just written it. They aren't told of it.
- Questions with one title can't be told apart in a suggested swap, or in its history entry.
- A group's dialog can't be saved once a topic that was ticked in it is removed. Cancel, and open it again.
- Marks that are typed before the page's script has loaded are undone, with a notice that doesn't name the field.

## What's proved

[NOTES.md](NOTES.md) has the rules in full. Below, a *choice* is the questions that one student answers, and a paper's *revision* is a number that says which version of it someone saw.

**The figures,** for any paper that the server can save:

- They're worked out from just that paper's saved questions, in the leader's sections, with as many answers as each section requires. A section with too few questions counts as if all were answered.
- No student who follows the instructions faces fewer marks on a topic, or on any set of topics, than its fewest, or more than its most. A question's marks on a set are the sum of what it gives each topic.
- The best dodge is a choice that a student may make, and gives exactly the fewest marks. Some choice gives exactly the most.
- The most that a student could earn on the other topics is exact: some choice earns that much, and none earns more.
- The chart's figures are the fewest and most marks of each topic and group, and exactly how far it falls short.
- A paper is ready just when it has topics and sections, each section has enough questions, and no topic or group falls short. A reason is given whenever it isn't ready, and only then.
- On a paper that's ready, every choice meets every topic's minimum, and every group's.
- Moving a question puts it in just the place that's asked for, and moves no other. That the board and the server ask for the right place is only tested.
- Applying a suggested swap raises the fewest marks of its topic or group to the figure that was promised, and leaves no topic or group further short. It promises that every minimum is met, including the groups', just when that's so.

**Every change that the server can save,** including those of a mutation that's added later:

- Only a question's author edits it, while they're on the team. Only they remove it, or the leader once they've left.
- A question changes hands only by its author's own act, while they're on the team, and only to someone on that team whose account isn't disabled. It keeps its title, wording, marks and place, and its new author doesn't count as having written it.
- Only the leader changes the heading, topics, groups and sections, or deletes the paper.
- The leader changes only by their own handover, or by a lecturer on the team taking over while the leader's account is disabled. A paper is never handed to a disabled account, and no invitation survives a change of leader.
- Every mark belongs to one of its paper's topics. A section's questions exist, and none is on the paper twice.
- Every group has at least two different topics, and all of them are on its paper.
- Only the leader approves a paper, and only if it's ready. Each question in its sections then counts as read by them, though they may only have been warned that it was unread.
- Only someone on the team can mark a question as read, and only for themselves. That record is removed just when its question is.
- Any change to a question, a topic, a group, a section, the heading or the leader leaves the paper unapproved. Each of those raises its revision, as does giving or withdrawing an approval, and a revision never goes back.
- Only the leader invites. Joining an existing team takes an invitation. The leader stays on the team.
- Only the team comments, each in their own name. A comment is never changed, and is removed just when its question is.
- Each edit, decision, comment, new invitation and change of team adds an entry to the history, with the time and the name of the team member who made it. No entry is changed or removed while its paper exists.
- A deleted paper leaves no row in any of the app's tables.

**The calls that there are today:**

- Approving works just when the leader sends the latest revision of a paper that's ready, and lists any questions in its sections that they haven't read. The page always gets a paper together with its revision.
- The list that Approve warns of has just the questions in sections that the leader hasn't read.
- Marking a question as read changes nothing else, and counts only if the question is still as the page showed it.
- Taking over works just for a lecturer on the team, while the leader's account is disabled and their own isn't. They then lead, and the team is as it was.
- Passing a question on works just when its author is on the team, has seen its latest version, and picks someone else on the team whose account isn't disabled. That person is then its author, and no other question changes hands.
- Passing a question on changes no title, wording, mark, place or comment, and leaves the fewest and most marks on every set of topics as they were. It makes no question on that paper read or unread, for anyone.
- An invitation can be accepted only by the account with its address.
- Joining and an invitation from staff go ahead only for a valid address, by the same test as a paper's invitation. That a refusal mails nothing, and that valid addresses do get in, is only tested.
- Each call about one paper gives anyone outside its team the same refusal, whatever the paper says and whether or not it exists. That leaves out accepting and declining an invitation. Someone's list of papers has only those whose teams they're on.

A paper's text and marks are saved in private rows. Apart from the store's own rules, two functions can open those. One is proved to let in just the team, and the other to give just the course and sitting, for an address that's invited.

### Where the proofs stop

- They end at the values that the page is given, and say nothing of what it draws or sends back.
- They're about accounts, and not the names that are shown for them. Showing the right name for an author, a comment or a history entry is only tested. Two people can have the same name, and two addresses can look alike.
- They trust Stet's store and sign-in, and cover only calls that don't panic.
- The proof about outsiders covers the calls that src/privacy.stet lists, and says nothing of how long a reply takes. For the query about a disabled leader, it covers the function that the query passes the saved rows to.
- An approval is for the revision that the page sends, and a new mutation that approves has to check that too.
- "Read" doesn't prove that anyone looked. A question counts as read if the page says that it showed or warned of that version, or if the person wrote that version. The proofs take the page's word, and trust a fingerprint to tell versions apart.
- The claims about addresses cover the two calls into Stet's accounts that joining and staff use. They leave out ADMIN_EMAIL, and any other way in that's added later.
- The rules about changes don't cover rows that an earlier release saved.

## What's checked as it runs

The rules about changes are also checked at each save, and so is one that isn't proved: only staff can set someone else's name. A release won't start on saved rows with a stray mark, a missing or repeated question, a group with too few topics or a missing one, or a leader who isn't on their team. The address of an account is checked to be all ASCII each time that it's sent to the page.

## What's only tested

- All that the page draws, that it works out a trial from the topics that are ticked, and that it sends back the revision and the swap that it showed.
- That the preview or a question's screen records a reading just when it's first visible, and shows the title, wording and division of marks of all that it reads.
- That paragraphs and names run the way of their first letter, and leave the words around them in order. test/text_order.py and test/name_order.py measure that, in Chromium alone.
- That any edit changes its fingerprint, and that Approve shows the unread titles and waits for a yes.
- That the Team screen offers a takeover just while the leader is disabled, and how many invitations a confirmation says will be withdrawn.
- Who is offered to pass a question on and to whom, and that the page asks first and sends the person who was picked.
- That a form comes back with all that was typed, or asks first and comes back with none, and that long names wrap.
- That an invitation begins with the confirmed address of the paper's leader, spelled out if it's outside ASCII, and can be used only once.
- That what's allowed does work, and saves what was sent. src/model.tests compares the server with a plain model.
- That no two topics or groups share a name, whatever its white space, that saving a group unchanged keeps the approval, and that the refusal to remove a topic names its groups.
- That no other route, such as the list of invitations, gives away a paper's instructions, topics, groups, sections, questions, comments or history, or whether it has any.
- What a history entry says was done, and who may withdraw an invitation.
- That the three swaps which are shown are the best there are. share/remedies.tests compares them with trying every move.
- Which dodge is shown in a tie, what a question or a paper is worth in all, and the figures on a paper's card in the list of papers.
- Races, lost replies, crashes, and the limits on a paper's size.

## Where things are

- share/ has the arithmetic, which both sides use. Start at coverage.stet.
- src/ is the server. state.stet, rules.stet and soundness.stet have the data and its rules, and access.stet says who may do what. Most tests begin from the paper in physics.tests, and those about groups from the sample, in statistics.tests. earlier_disk/ has what an earlier release saved, for the tests of old addresses and names.
- site/ is the page, which starts in site/src/app.stet.

The page uses Stet's look, data table, sortable board, dialogs, menus, toasts and tooltips. It leaves out tabs, since a paper's screens are links with their own addresses, and the combobox, since every topic has its own field and addresses mustn't be suggested. A group's topics are ticked in the chart or a list that shows them all, so they need no MultiSelect. A question's new author is picked from a list of the team, which is short enough to need no SearchableSelect. The chart isn't a data table, since its rows are buttons that share an axis, one for the topics and one for the groups. There's no diff view, since earlier wordings aren't kept, and no shortcuts, since nothing is done often enough to need one.

## Putting it online
Stet's pages are experimental, and `stet doc KNOWN.pages` lists their known bugs.

Anyone can create an account, unless share/joining.stet says otherwise, but sees only the papers that they start or are invited to. **On a public server, set `anyone_may_join` to false in that file before you release,** since there are no quotas. Staff then invite everyone.

Staff can invite and disable accounts, so one who is on a paper's team could disable its leader and take over. Admins give roles, and can demote or disable each other. Neither role opens anyone's paper, but whoever runs the server can read its files.

For a hosting service, run `stet release --verify --target x86_64-linux-gnu` and then `stet deploy docker`, which adds a Dockerfile and out/backup. Ship everything in out/, and give it these settings. `stet doc DEPLOY BACKUPS` has the rest.
- HOST=0.0.0.0 serves other machines, and PORT is 8080 by default. HOSTS lists the names that people call it by, separated by commas, such as notes.example.com or a router's nas.lan or nas.fritz.box. The server refuses any other, apart from an address or a local name such as localhost.
- STET_BEHIND_PROXY=https says that a proxy in front of it handles TLS. With no proxy, as on a local network, set it to `none`. Passwords and cookies then travel unencrypted.
- DATA is the folder that it saves in, which has to be on a disk that lasts. After the first start, set DATA_THERE=1, so that it won't start empty if that disk is missing. Back it up with `out/backup --from FOLDER --to NEW_FOLDER`, and never with cp.
- ADMIN_EMAIL and ADMIN_PASSWORD add an admin. Use an address that's yours, since its mail can reset the password. If no admin can sign in, a new address adds another.
- SMTP is the mail relay's HOST:PORT, and SMTP_LOGIN is user:password@HOST if it needs a login. MAIL_FROM is the sender's address, and SITE_URL is where a mail's links lead.
