# The Topics Students Can Skip

An exam that says "answer any two of five" can let a student avoid a whole topic. This web app is for lecturers who write such an exam together. It shows the fewest and the most marks that a student could face on each topic, and the choice of questions that dodges it best.

Each lecturer divides their own questions' marks among the topics. The course leader arranges the questions into sections, sets a minimum for each topic, and can approve the paper once no topic falls short. Any later edit clears that approval.

## Try it

You need Stet, and Node 22.15 or later. Run this in the project's folder:

    stet run --watch

1. Open http://127.0.0.1:8081, press **Create an account**, fill in the form and press **Join**. No mail is sent from your machine, so copy the code from the terminal, and press **Join** again.
2. Press **Try a sample**. A statistics paper opens on its Coverage screen, which says "Probability is 2 marks short. Hypothesis tests is 4 marks short."
3. Look at **Dodging Hypothesis tests**. A student who picks "Screening for a disease", "House prices" and "Bicycle hire" faces only 8 marks on that topic, and its minimum is 12.
4. Under **Ways to raise Hypothesis tests**, press **Apply** beside "Swap “House prices” for “Rainfall and yield”". Both topics' fewest marks become 12, and the screen says "Ready for approval".
5. Press **Approve the paper**. It's now approved in your name, and **Preview** shows it as a student would get it, ready to print.

## Write your own paper

Press **New paper**. Whoever starts a paper leads it, and can still write for other people's.

1. List the topics and their minimums on **Coverage**. Anyone on the team can tick several topics there, to see how far they can be dodged together. The leader can save those as a *group* with its own minimum, which then counts wherever a topic's does.
2. Invite your colleagues on **Team**. No email is sent, and they find the invitation when they sign in with that address.
3. Everyone writes on **Questions**, and can comment on a colleague's question or pass on their own. A question is *spare* until you put it in a section.
4. Arrange the questions on **Sections**, and say how many a student answers in each.
5. Back on **Coverage**, mend any shortfall, or lower the minimum. Then read the paper on **Preview**, and approve it. You're first warned of any question on it that you haven't read. **History** says who changed what.

## What's proved, and what's only tested

`stet prove` checks the proofs, and `stet test` runs the tests. With `--scripts` it also tries the built server, which needs Python 3 and Chromium. [NOTES.md](NOTES.md) has the rules in full.

**The figures are proved,** for any paper that the server can save:

- No student who follows the instructions faces fewer marks than the fewest, or more than the most, on any topic or set of topics. The best dodge is an allowed choice that gives exactly the fewest. The most, and the most on the other topics, can be reached too.
- A paper is ready just when it has topics and sections, each section has enough questions, and no topic or group falls short. Every allowed choice then meets every minimum.
- A suggested swap gives the fewest marks that it promises, and leaves no topic or group further short. It says that every minimum is met just when that's so.

**These are proved of every change that the server can save,** even by code that's added later:

- Only a question's author edits it or passes it on, and only while they're on the team. Only they remove it, or the leader once they've left. Passing it on keeps its words, marks and place.
- Only the leader changes the heading, topics, groups and sections, invites, or deletes the paper. Joining a team takes an invitation.
- The leader is always on the team. They change only by their own handover, or by a lecturer taking over while their account is disabled.
- Only the leader approves, and only a paper that's ready. Any change to a question, a topic, a group, a section, the heading or the leader leaves it unapproved.
- Comments, readings and history entries are in the name of the team member who made them. Edits, decisions, comments, new invitations and changes of team all go in the history, which is never rewritten.
- Every mark and every group refers to the paper's own topics, and no question is on a paper twice. A deleted paper leaves no row in the app's tables.

**These are proved of today's calls:**

- Approving works just when the leader sends the latest version of a paper that's ready, and has read or been warned of each question in its sections. The list for that warning has just the unread ones.
- Passing a question on changes no figure, and makes nothing read or unread.
- Each call about one paper gives anyone outside its team the same refusal, whether or not the paper exists. That leaves out accepting and declining an invitation, and an invitation can be accepted only by the account with its address.
- Joining, and an invitation from staff, go ahead only for an address that a leader could invite. That doesn't cover ADMIN_EMAIL.

**The proofs stop at the values that the page is given.** They trust Stet's store and sign-in, and cover only calls that don't panic. They're about accounts, and two accounts can have one name. They take the page's word for which version it showed and what it warned of, and trust a fingerprint to tell a question's versions apart, so "read" doesn't prove that anyone looked. The one about outsiders covers the functions that src/privacy.stet lists, and not how long a reply takes. For the query about a disabled leader, that's the function which the query passes the saved rows to. The rules about changes don't cover rows that an earlier release saved.

**Some rules are checked as it runs.** Each save is checked against the rules about changes, and that only staff set someone else's name. A release won't start on saved rows with a stray mark, a missing or repeated question, a broken group, or a leader who isn't on their team. An account's address is checked to be ASCII, once it's spelled out, each time that it's sent to the page.

**The rest is only tested.** That includes:

- All that the page draws, asks and sends back, including when a screen counts as read. The order of Hebrew and Arabic text is measured in Chromium alone.
- That most allowed calls do work, and save what was sent. src/model.tests compares the server with a plain model.
- That the three swaps which are shown are the best, which dodge is shown in a tie, and what a paper is worth in all.
- That no other call, such as the list of invitations, gives away what's in a paper.
- The history's words, the names that are shown for people, and that no two topics or groups share a name.
- Races, lost replies, crashes, and the limits on a paper's size.

## Known limits

Two are by design:

- **There are no quotas.** One account can add papers, comments and invitations until the server's memory is full. So on a public server, close joining, as [Putting it online](#putting-it-online) describes.
- **No draft of a question is kept on the device for later.** The page asks before a half-written one is left, but it's lost if the browser closes or a phone discards the tab.

Some text can mislead:

- An address can look like another. New ones have to be in ASCII, and an older one is spelled out wherever it's shown, as in `ann@ex[U+0430]mple.com`. But `examp1e.com` still takes a careful reader. An account whose address is outside ASCII can't be invited to a paper.
- Two topics' names can look alike by another alphabet's letters, or by an invisible character.
- A paragraph, a title or a name runs the way of its first letter, so a Hebrew paragraph that begins with "x" runs from the left.
- History entries that an earlier release saved can be out of order after a Hebrew or Arabic name. So can a notice that quotes a form's text, if that has Unicode's invisible controls of direction in it.
- A suggested swap and its history entry give only titles, so two questions with one title can't be told apart there. "Write one like it" copies the title, so change it.

Passing a question on has gaps:

- If an author leaves or is disabled before passing a question on, nobody can edit it or pass it on until they're back. A colleague can still start from a copy of it.
- The history gives only the name of whoever was passed a question, so it can't tell two namesakes apart.
- The new author isn't told. They're shown beside the time of the question's last edit, as if they had written it then.

Two forms have small faults:

- If a topic is ticked in a group's dialog and then removed in another tab, every Save is refused. Cancel, and open the dialog again.
- On a very slow network, marks that are typed before the page's script has loaded are undone, with a notice that doesn't name the field.

## Putting it online

Stet's pages are experimental. This copy of Stet leaves out its list of their known bugs, and its guides to deploying and backups. It also lacks the tool behind out/backup, so backups haven't been tried.

Anyone can create an account, but sees only the papers that they start or are invited to. **On a public server, set `anyone_may_join` to false in share/joining.stet before you release,** since there are no quotas. Staff then invite everyone.

Staff can invite and disable accounts. Any lecturer can take over a paper whose leader is disabled, so staff who are on a team could take its paper. Admins give roles, and can demote or disable each other. Neither role opens anyone's paper, but whoever runs the server can read its files.

For a hosting service, run `stet release --verify --target x86_64-linux-gnu` and then `stet deploy docker`, which adds a Dockerfile and out/backup. `stet help deploy` lists the other targets. Ship everything in out/, and give it these settings:

- HOST=0.0.0.0 serves other machines, and PORT is 8080 by default. HOSTS lists the names that people call it by, separated by commas, such as notes.example.com or a router's nas.lan or nas.fritz.box. The server refuses any other, apart from an address or a local name such as localhost.
- STET_BEHIND_PROXY=https says that a proxy in front of it handles TLS. With no proxy, as on a local network, set it to `none`. Passwords and cookies then travel unencrypted.
- DATA is the folder that it saves in, which has to be on a disk that lasts. After the first start, set DATA_THERE=1, so that it won't start empty if that disk is missing. Back it up with `out/backup --from FOLDER --to NEW_FOLDER`, and never with cp.
- ADMIN_EMAIL and ADMIN_PASSWORD add an admin. Use an address that's yours, since its mail can reset the password. If no admin can sign in, a new address adds another.
- SMTP is the mail relay's HOST:PORT, and SMTP_LOGIN is user:password@HOST if it needs a login. MAIL_FROM is the sender's address, and SITE_URL is where a mail's links lead.

## Where things are

The arithmetic is in share/, starting at coverage.stet. The server is in src/, and the page starts in site/src/app.stet. [AGENTS.md](AGENTS.md) says how to work on them.

The page uses Stet's look, data table, sortable board, dialogs, menus, toasts and tooltips. It leaves out tabs, since a paper's screens are links with their own addresses, and the combobox, since every topic has its own field and addresses mustn't be suggested. A group's topics are ticked in the chart or a list that shows them all, so they need no MultiSelect. A question's new author is picked from a list of the team, which is short enough to need no SearchableSelect. The chart isn't a data table, since its rows are buttons that share an axis, one for the topics and one for the groups. There's no diff view, since earlier wordings aren't kept, and no shortcuts, since nothing is done often enough to need one.
