# Anonymous staff survey

A staff survey that reports ratings down an organization chart. It withholds small teams, and any figure that would expose them by subtraction.

- **Administrators** arrange the teams and invite people into them, by hand or from HR's sheet, and write the questions. Before they open a survey, they see which teams would be withheld.
- **Employees** get a link, and rate each statement once, from 1 to 5.
- **Managers** see their own branch once it has closed: each team's averages, a heat map, the change since last time, and a spreadsheet. Under each department, an "Everyone else" row pools the replies that no figure further down covers.

[NOTES.md](NOTES.md) has the rules, and the owner's decisions on what the spec left open.

## Starting it

    ADMIN_EMAIL=you@example.com ADMIN_PASSWORD=a-long-password stet run --watch

Open http://127.0.0.1:8081 and sign in, and the home screen leads you through the rest. `stet run` prints the mail that it would send, with each invitation's link. It needs Node 22.15 or later.

To check a change, run `stet prove --thorough` and `stet test --thorough --scripts`. The tests also need Chromium and Python 3. If you change how a survey is counted, run `stet build` and slow/huge_charts.sh too, or slow/longest_sheets.sh if you change how a sheet is loaded.

## Loading HR's sheet

Choose **Load an HR sheet** on the Chart screen or in the first steps. The sheet is a CSV file in UTF-8 that lists the whole organization, up to 10,000 people and 10,000 teams:

    Name,Email,Team,Manages
    Ann,ann@example.com,Acme,Acme
    Bo,bo@example.com,Acme / Tech,Acme / Tech
    Cy,cy@example.com,Acme / Tech / Web,Acme / Tech / Web
    Di,di@example.com,Acme / Tech / Web,
    "Fox, Flo",flo@example.com,Acme / Sales,Acme / Sales; Acme / Sales / UI/UX
    Gus,gus@example.com,Acme / Sales / UI/UX,

Team is a path from the top, or blank for no team, and only a slash with a space on each side divides it. Blank levels at its end are ignored, so `Acme / Tech / ` is Tech. Manages is blank, or paths divided by semicolons. The headings can come in any order, and other columns are ignored.

You see every change before you apply it. New addresses are invited, and anyone who isn't listed loses their access, unless they're an administrator. The teams become just those on the Team paths.

**A team that's renamed in the sheet starts afresh.** It's deleted and another is added, so its managers lose its past results, and its next figures aren't compared with them. To keep those, rename it on the chart first. A team that moves keeps them, unless another of the same name is moved, added or deleted by the same sheet. In that case, drag it on the chart first.

**Leave changes of address until a survey has closed.** A new address is a new account, so its owner could reply twice. To stop that, a newcomer is held back from an open survey if someone of the same name was asked it and is now in no team, whether by sheet or by hand. That goes by name alone. It holds back a real namesake too, and misses someone whose name also changes, or whose old account is still in a team.

## What's proved, and what's tested

A team's *branch* is that team and all those under it. A *tally* is one team's running total for a question, and a *report* is the figures that are saved when a survey closes. A *shield* is a team that has enough replies, but is withheld so that a smaller group can't be worked out.

**Proved about the figures,** however a survey closes, and for each question by itself
- A team's published count and average are those of its whole branch, from that survey's tallies, rounded half up to a tenth.
- No published figure covers fewer people than the survey's minimum. Taking any selection of published teams out of a published team leaves nobody, or at least the minimum.
- A team's figure says that it had too few replies just when it did. The top team is published whenever it has enough.
- The report's teams are those of the survey's saved chart, in the same places, less the branches in which nobody was asked.
- A team is chosen as a shield only if publishing it would uncover fewer people than the minimum. That the saved report has no other shields isn't proved, but is checked at each closing.

**Proved about "Everyone else",** in the same way
- The report has the row for just the teams that have a team under them.
- A published count and average are those of just the replies in that branch that no figure further down covers, and there are at least the minimum.
- A published team's cell is a figure, or "Nobody" if it pools no replies. A withheld team's cell is never a figure, and one with too few replies doesn't show whether it had any.
- No adding or subtracting of published figures, this row's included, singles out fewer people than the minimum.
- Working out the row changes no team's own figure.

**Proved about who sees them**
- A manager gets a team's figures only if they manage it, or it was under a team of theirs when the survey opened. They get none for a team that has since moved out of their branch. That holds for a survey's results, the home screen's list and the comparison with last time. That they get every team that they should is only tested.
- The figures that they get are the report's. A team comes with its "Everyone else" just when they also get a team under it.
- What those three views return or refuse depends only on the surveys' wording, settings and stages, and on the manager's own part of each report.
- Nothing else can read a tally or a report, apart from adding a reply, closing a survey and the checks on saved data. Other code could still see who replied, or test a guess at a tally. That none gives those away is only tested.

**Proved about replies**
- A reply is accepted just when its sender's account was asked and hasn't replied, the survey takes replies, and it has a place for each question and at least one rating. Exactly those ratings are added to their team's tallies.
- No route or job marks someone as having replied without counting a rating, or adds to a tally without marking the sender. Only they can make the mark, and it stays until the survey is deleted.
- No route or job adds someone to a survey that asked someone of their name who is now in no team. That letter case makes no difference to a name is only tested.
- Who is held back in that way doesn't depend on who has replied.
- The step that asks people leaves out nobody else who is in a team. Each counts toward a team on the survey's chart, which is their own if it's there, and that never changes. That opening a survey or adding newcomers takes this step is only tested.

**Proved about loading a sheet**
- Applying one changes no survey, saved chart, tally or report. It asks nobody, and whoever has replied stays marked. The most that it does is stop asking someone who hasn't replied to an open survey. That it does so only for a withdrawn invitation is tested.
- It sets no role. Anyone whom it plans to disable, or whose invitation it plans to withdraw, is an employee who was matched with no row. The matching is only tested.
- It goes ahead only if its changes have the same fingerprint as the preview's. That different changes get different fingerprints is only tested. That it then makes just those changes is tested, and partly checked as below.
- What a sheet is compared with depends only on the accounts, the names and the chart, and not on any survey or reply.

**Proved about saved data,** for every route and job, and also checked on every change
- A survey never goes back a stage. It opens with the chart as it is then, which is within the limits on its size, and from then on its questions, minimum and chart are fixed.
- It has a report just when it's closed, and that's never edited. It has tallies only while it's open, and people are only asked then. Deleting it leaves none of its chart, report or list of who was asked.
- Only an administrator changes the teams, who is in them, or a survey, apart from its closing at its deadline. Nobody is left in a team that doesn't exist.

The proofs take Stet's word for its store, and for who is signed in. They end at what a query returns, and don't show that a call never panics.

**Checked as the server runs,** and the change is refused if one fails
- Each report is audited, by code that's separate from the code that wrote it. It has to pass the spec's subtraction, with and without "Everyone else", match the saved chart and the tallies, leave no tally out, and need each of its shields.
- At closing, the saved chart lists each team once, after its parent, and each tally fits the questions. The proofs about the figures start from there.
- The teams form one tree, and only an administrator names people.
- Once a sheet is applied, loading it again would change nothing, and no administrator has been added, removed, enabled or disabled.

**Only tested**
- That a fair report passes the audit, so that a survey can close. That's tried on every chart of five teams with up to three replies in each, and on generated ones. test/large.sh checks every published figure of a survey of 1,000 people, and slow/huge_charts.sh that the largest chart, with no replies, can be counted in a request's memory.
- That a shield's "Everyone else" is only withheld when it has to be, which the audit checks too. Generated charts are compared with a plain model that publishes each row unless it would set a few apart.
- That data from before that row still opens, and its closed surveys go without it. test/support/earlier_data is such a store.
- Which earlier survey and question are compared, which older team a newer one counts toward, whose branch a deleted team is still in, and the forecast's headcounts.
- That no other route gives away a rating, who replied, or how another branch rated. Scenes are played twice with different secrets, and the replies compared. They include two closed surveys, a reorganization and former managers.
- Reading a sheet, finding its faults, matching its people and teams, and that only an administrator can preview one. Paths and other columns are generated in many spellings, generated sheets are compared with a plain model, and test/large_sheets.sh loads 10,000 people and teams.
- Races, in every order of sending, and crashes during a reply, a closing or the applying of a sheet.
- Accounts, mail, deadlines, and everything on the page, such as the order of the rows, the spreadsheet and the count of those held back. "Compare teams" is measured in Chromium, 390 and 1,280 wide, with the longest names and questions on up to 30 levels.

**What it doesn't hide.** Replies are anonymous to the app's users, and not to whoever runs its server. The app keeps only teams' totals, and drops those at closing, but the store's files and backups record who made each change, and the server's log says who replied and when. Keep them away from managers. A count of replies or a shield can show who took part.

The proofs are about one survey at a time, and an average can still give away a rating in three ways. The owner has decided to allow each.
- **Everyone agrees.** An average of 1.0 or 5.0 says what everyone who replied said, even someone whose own small team is withheld.
- **An insider knows the other ratings.** A manager can take their own out of an average, and an administrator those of accounts that they made up. With two such accounts that rate 3, an average of 2.3 shows that the third person said 1.
- **Two surveys differ by one person.** If three people average 5.0 in one survey and rate the same in another, an average of 4.3 there shows that a fourth said 2. That only takes someone joining, leaving or skipping the question, and an administrator can arrange it by opening two copies at once.

## Reading the code

Start with src/withholding.stet, which decides what's published, and src/report.stet, which turns that into figures. src/report_pools.stet then adds "Everyone else". src/state.stet has the saved data and its rules, and src/access.stet says who sees what. HR's sheet goes through src/sheet.stet, src/roster.stet, src/changes.stet and src/loading.stet, in that order. A file's claims are defined at its end, and src/proofs/ has only the steps between them. The screens are in site/src/.

The page uses Stet's data table, tree view, sortable list, dialogs, menus, tabs, toasts, MultiSelect, file button and drop zone. It leaves out tooltips, since the reason for withholding a figure should show without a pointer, and the upload queue, since a sheet is read on the page and isn't kept. Stet has no part for charts, so the bars are drawn by hand.

## Putting it online
Stet's pages are experimental, and `stet doc KNOWN.pages` lists their known bugs.

For a hosting service, run `stet release --verify --target x86_64-linux-gnu` and then `stet deploy docker`, which adds a Dockerfile and out/backup. Ship everything in out/, and give it these settings. `stet doc DEPLOY BACKUPS` has the rest.
- HOST=0.0.0.0 serves other machines, and PORT is 8080 by default. HOSTS lists the names that people call it by, separated by commas, such as notes.example.com or a router's nas.lan or nas.fritz.box. The server refuses any other, apart from an address or a local name such as localhost.
- STET_BEHIND_PROXY=https says that a proxy in front of it handles TLS. With no proxy, as on a local network, set it to `none`. Passwords and cookies then travel unencrypted.
- DATA is the folder that it saves in, which has to be on a disk that lasts. After the first start, set DATA_THERE=1, so that it won't start empty if that disk is missing. Back it up with `out/backup --from FOLDER --to NEW_FOLDER`, and never with cp.
- Take a backup before you upgrade from a release without "Everyone else". Once a survey has closed with that row, such a release refuses the data.
- ADMIN_EMAIL and ADMIN_PASSWORD add an admin. Use an address that's yours, since its mail can reset the password. If no admin can sign in, a new address adds another. Admins can demote or disable each other.
- SMTP is the mail relay's HOST:PORT, and SMTP_LOGIN is user:password@HOST if it needs a login. MAIL_FROM is the sender's address, and SITE_URL is where a mail's links lead.
