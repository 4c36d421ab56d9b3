# Anonymous staff survey

A staff survey that reports ratings down an organization chart. It withholds small teams, and any figure that would expose them by subtraction.

- **Administrators** arrange the teams, invite people into them and write the questions. Before they open a survey, they see which teams would be withheld.
- **Employees** get a link, and rate each statement once, from 1 to 5.
- **Managers** see their own branch once it has closed: each team's averages, a heat map, the change since last time, and a spreadsheet.

[NOTES.md](NOTES.md) has the rules, and the questions that the spec left open.

## Starting it

    ADMIN_EMAIL=you@example.com ADMIN_PASSWORD=a-long-password stet run --watch

Open http://127.0.0.1:8081 and sign in, and the home screen leads you through the rest. `stet run` prints the mail that it would send, with each invitation's link. It needs Node 22.15 or later.

To check a change, run `stet prove --thorough` and `stet test --thorough --scripts`. The tests also need Chromium and Python 3.

## What's proved, and what's tested

**Proved**
- Given a tree of teams and how many replied in each, the choice of what to publish never includes a team below the minimum. Subtracting any selection of a published team's published subgroups leaves nobody, or at least the minimum. The top team is published whenever it has enough replies.
- Only four functions can look inside a tally or a report: the rules, adding a reply, counting at closing, and fetching a branch. Each row that the last gives is for a team that the person named manages, or one that the report has under it. It gives nothing until there's a report.
- A report is written only as its survey closes, and is never edited. A survey never goes back a stage, and its questions, minimum and chart are fixed once it's open.
- A person is marked as having replied only by themselves, while the survey takes replies, and the mark stays until the survey is deleted.
- Only an administrator changes the teams, who is in them, or a survey, apart from its closing at its deadline. Nobody is left in a team that doesn't exist.

**Checked on every change,** which is refused if it fails
- A finished report passes the spec's subtraction, by code that's separate from the code that wrote it.
- A tally grows only as its sender is marked as having replied, in their own team, by at most one rating for each question.
- The teams form one tree, and only an administrator names people.

**Only tested**
- Building the tree from the chart, and the averages themselves. test/large.sh checks every figure of a survey of 1,000 people.
- That no withheld neighbor could be published safely, with the other figures left as they are.
- That each query asks for the person who is signed in, and that a manager gets all of their branch.
- That no reply from the server gives away a rating, or how another branch rated. Scenes are played twice with different secrets, and the replies compared.
- Accounts, mail, deadlines, crashes, and everything on the page.

**What it doesn't hide.** Replies are anonymous to the app's users, and not to whoever runs its server. The app keeps only teams' totals, and drops those at closing, but the store's files and backups record who made each change. Keep them away from managers. A count of replies can show who took part, and NOTES.md has the limits of averages.

## Reading the code

Start with src/withholding.stet, which decides what's published. src/state.stet has the saved data and its rules, and src/access.stet says who sees what. The screens are in site/src/.

The page uses Stet's data table, tree view, sortable list, dialogs, menus, tabs, toasts and MultiSelect. It leaves out tooltips, since the reason for withholding a figure should show without a pointer. Stet has no part for charts, so the bars are drawn by hand.

## Putting it online
Stet's pages are experimental, and `stet doc KNOWN.pages` lists their known bugs.

For a hosting service, run `stet release --verify --target x86_64-linux-gnu` and then `stet deploy docker`, which adds a Dockerfile and out/backup. Ship everything in out/, and give it these settings. `stet doc DEPLOY BACKUPS` has the rest.
- HOST=0.0.0.0 serves other machines, and PORT is 8080 by default. HOSTS lists the names that people call it by, separated by commas, such as notes.example.com or a router's nas.lan or nas.fritz.box. The server refuses any other, apart from an address or a local name such as localhost.
- STET_BEHIND_PROXY=https says that a proxy in front of it handles TLS. With no proxy, as on a local network, set it to `none`. Passwords and cookies then travel unencrypted.
- DATA is the folder that it saves in, which has to be on a disk that lasts. After the first start, set DATA_THERE=1, so that it won't start empty if that disk is missing. Back it up with `out/backup --from FOLDER --to NEW_FOLDER`, and never with cp.
- ADMIN_EMAIL and ADMIN_PASSWORD add an admin. Use an address that's yours, since its mail can reset the password. If no admin can sign in, a new address adds another. Admins can demote or disable each other.
- SMTP is the mail relay's HOST:PORT, and SMTP_LOGIN is user:password@HOST if it needs a login. MAIL_FROM is the sender's address, and SITE_URL is where a mail's links lead.
