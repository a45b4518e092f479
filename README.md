# The Topics Students Can Skip

Lecturers write an exam together, and see how much of each topic a student could avoid by choosing questions cleverly. Each divides their own questions' marks among the topics. The course leader arranges the questions into sections, sets a minimum for each topic, and approves the paper once none falls short.

The app charts each topic's fewest and most marks, shows the choice that dodges it best, and suggests swaps that would close a gap. A paper also has comments, a history, and a preview to try choices on or to print.

    stet run --watch    # serves it at http://127.0.0.1:8081, and needs Node 22.15 or later
    stet test           # with --scripts, it also runs the built server, which needs Python 3
    stet prove

Create an account with the code that `stet run` prints, and press **Try a sample**. Whoever starts a paper leads it, and invites the others from its Team screen.

## What's proved

[NOTES.md](NOTES.md) has the rules in full. For any sections and any marks:

- No student who follows the instructions faces fewer marks on a topic than its fewest, or more than its most.
- The best dodge is a choice that a student may make, and gives exactly the fewest marks. Another gives exactly the most.
- On a paper that counts as ready, every choice meets every topic's minimum.

For every change that the server can save:

- Only a question's author edits it, while they're on the team. Only they remove it, or the leader once they've left.
- Only the leader changes the heading, topics and sections, hands the paper over, or deletes it.
- Only the leader approves a paper, and only if it's ready.
- Any change to a question, a topic, a section, the heading or the leader leaves the paper unapproved.
- Only the leader invites. Joining an existing team takes an invitation, and the leader stays on it.
- Nobody comments in another's name, and a paper's history isn't rewritten while the paper exists.

A paper's text and marks are saved in private rows. Apart from the store's own rules, two functions can open those. One is proved to let in just the team, and the other gives only the heading, for an address that's invited.

## What's only tested

- Gathering the saved questions into the sections that those proofs start from, and all that the page draws.
- That an invitation works only for the account with its address, and that no reply gives a paper away by some other route.
- That an approval is for the revision that the leader saw, and that what's allowed does work.
- The suggested swaps, and what a paper is worth in all.
- Races, lost replies, crashes, and the largest paper that's allowed.

Two rules are checked on every save, and not proved: each mark belongs to one of its paper's topics, and a section's questions exist and appear once.

## Where things are

- share/ has the arithmetic, which both sides use. Start at coverage.stet.
- src/ is the server. state.stet and rules.stet have the data and its rules, and access.stet says who may do what. Most tests begin from the paper in physics.tests.
- site/ is the page, which starts in site/src/app.stet.

The page uses Stet's look, data table, sortable board, dialogs, menus, toasts and tooltips. It leaves out tabs, since a paper's screens are links with their own addresses, and the combobox, since every topic has its own field and addresses mustn't be suggested. The chart isn't a data table, since its rows are buttons on one shared axis. There's no diff view, since earlier wordings aren't kept, and no shortcuts, since nothing is done often enough to need one.

## Putting it online
Stet's pages are experimental, and `stet doc KNOWN.pages` lists their known bugs.

Anyone can create an account, unless share/joining.stet says otherwise, but sees only the papers that they start or are invited to. Staff can invite and disable accounts. Admins give roles, and can demote or disable each other. Neither role opens anyone's paper, but whoever runs the server can read its files.

For a hosting service, run `stet release --verify --target x86_64-linux-gnu` and then `stet deploy docker`, which adds a Dockerfile and out/backup. Ship everything in out/, and give it these settings. `stet doc DEPLOY BACKUPS` has the rest.
- HOST=0.0.0.0 serves other machines, and PORT is 8080 by default. HOSTS lists the names that people call it by, separated by commas, such as notes.example.com or a router's nas.lan or nas.fritz.box. The server refuses any other, apart from an address or a local name such as localhost.
- STET_BEHIND_PROXY=https says that a proxy in front of it handles TLS. With no proxy, as on a local network, set it to `none`. Passwords and cookies then travel unencrypted.
- DATA is the folder that it saves in, which has to be on a disk that lasts. After the first start, set DATA_THERE=1, so that it won't start empty if that disk is missing. Back it up with `out/backup --from FOLDER --to NEW_FOLDER`, and never with cp.
- ADMIN_EMAIL and ADMIN_PASSWORD add an admin. Use an address that's yours, since its mail can reset the password. If no admin can sign in, a new address adds another.
- SMTP is the mail relay's HOST:PORT, and SMTP_LOGIN is user:password@HOST if it needs a login. MAIL_FROM is the sender's address, and SITE_URL is where a mail's links lead.
