# Anonymous staff survey

This web app runs a staff survey in which a manager can't tell who said what. An administrator arranges the teams and writes a few statements, and each employee rates them once, from 1 to 5. When the survey closes, each manager sees the averages of their own *branch*, which is their team and all those under it. They can compare those with last time, and download them as a spreadsheet.

A team with fewer replies than the survey's minimum is withheld. If subtracting one figure from another would uncover that team, a larger one is withheld too, and is called a *shield*. A row called "Everyone else" pools the replies that no figure further down covers. [NOTES.md](NOTES.md) has the detailed rules.

## A first survey

You need Stet, and Node 22.15 or later. Start the app from this folder. It saves its data in data/, and prints its mail instead of sending it.

    ADMIN_EMAIL=you@example.com ADMIN_PASSWORD=a-long-password stet run

Save this sheet as staff.csv.

    Name,Email,Team,Manages
    Ann,ann@example.com,Acme,Acme
    Bo,bo@example.com,Acme,
    Cy,cy@example.com,Acme / Lab,
    Di,di@example.com,Acme / Web,
    Ed,ed@example.com,Acme / Web,
    Flo,flo@example.com,Acme / Web,

1. Open http://127.0.0.1:8080, and sign in with the address and password above.
2. Follow **load an HR sheet**, choose staff.csv, and press **Apply 10 changes**. The terminal prints an invitation to each of the six people.
3. Go to **Surveys**, and then **New survey**. Enter the title "Spring", the question "I feel heard." and a minimum group size of 3. Press **Save draft**, then **Open to 6 people**, and confirm.
4. Now play each person in turn. Open the link in their invitation, set a password, sign in with it, and answer the survey. Ann, Ed and Flo choose Agree (4), Bo Neutral (3), Cy Strongly disagree (1) and Di Strongly agree (5).
5. Sign in as the administrator again, and choose Spring under **Surveys**. Press **Close now**, and confirm.
6. Sign in as Ann, who manages Acme, and choose Spring under **Results for your teams**.

Under "Compare teams", Ann sees each average with its number of replies.

| Team | I feel heard. |
|-|-|
| Acme | 3.5 (6) |
| Lab | Too few |
| Web | 4.3 (3) |
| Everyone else in Acme | 2.7 (3) |

Lab is withheld, and Cy's rating is pooled with Ann's and Bo's. If those two hadn't replied, Acme less Web would be Cy alone, so Web would say "Shield".

## Loading your own sheet

The sheet is a CSV file in UTF-8 that lists the whole organization, up to 10,000 people and 10,000 teams. Its four headings can come in any order, and other columns are ignored. Team is blank, or a path from the top that's divided by slashes with a space on each side. Manages is blank, or paths divided by semicolons. You can also arrange teams and invite people by hand. Near those limits some screens take many seconds, and the largest spreadsheet of results can fail to download.

You see every change before you apply it, and there are three to watch for.
- **Anyone who isn't listed loses their access,** unless they're an administrator.
- **A renamed team starts afresh,** without its past results. To keep them, rename it on the chart first. Do the same for a move, if another team of that name is also moved, added or deleted.
- **A new address is a new account,** so leave changes of address until a survey has closed. The app guards against a second reply by name alone, so it misses someone whose name changes too, or whose old account is still in a team.

## What's proved, and what's only tested

**These are proved.** The proofs about figures take one survey and one question at a time.
- **The figures are true.** Each published count and rounded average is that of just the replies that it covers, on the chart as it was when the survey opened. "Everyone else" changes no team's own figure.
- **No figure singles out a few people.** None covers fewer than the minimum, and no adding or subtracting of published figures does either. A team says "Too few" just when it had too few, and the top team is otherwise published. A team is only chosen as a shield if publishing it would uncover a few, but that the saved report has no other shields is only checked, as below.
- **Managers see only their own branch.** They get a team's figures only if they manage it, or it was under a team of theirs when the survey opened and hasn't left their branch. Their results depend on no other part of a report. Only those queries, replying, closing and the checks on saved data can read a total or a report.
- **Each account replies once.** A valid reply from someone who was asked is accepted while the survey is open, and exactly its ratings are added to their team's totals. The step that asks people asks everyone in a team, except the namesakes of someone who was asked and is now in no team. No route or job adds one of those, and who they are doesn't depend on who replied.
- **A sheet leaves the surveys alone,** except that it may stop asking someone who hasn't replied. It sets no role, plans to take access only from employees who matched no row, and is applied only if its changes have the preview's fingerprint. What it's compared with has nothing from a survey.
- **Saved data keeps its rules.** A survey never goes back a stage, its questions, minimum and chart are fixed once it opens, and its report is never edited. Closing drops its totals, and deleting it drops the rest. Only an administrator changes the chart or a survey, apart from its closing at its deadline. These are also checked on every change.

The proofs take Stet's word for its store, and for who is signed in. They end at what a query returns, and don't show that a call never panics.

**These are checked as the server runs,** and a change that fails is refused.
- Separate code audits each report against its chart and totals, tries the subtractions, and checks that nothing was withheld without need.
- At closing, the saved chart and totals are well formed, which the proofs about figures assume.
- The teams form one tree, and only an administrator names people.
- An applied sheet has nothing left to change, and has changed no administrator's role or sign-in.

**Everything else is only tested,** including these.
- A fair report passes the audit, so that its survey can close, and the largest chart can be counted when it has no replies.
- No other route gives away a rating or who replied. The proofs don't stop other code from seeing who replied, or from testing a guess at a total.
- Managers get every team that they should, a deleted team stays in the right branch, and the right earlier survey and question are compared.
- Opening a survey and adding newcomers do take the step that asks people. Namesakes match in any letter case, and a newer team counts toward the right older one.
- Only an administrator can preview a sheet. It's read and matched rightly, different changes get different fingerprints, and applying it makes just those changes. It only stops asking those whose invitations it withdraws.
- Races, crashes, older data, accounts, mail, deadlines, the forecast and everything on the page work as they should.

## What it doesn't hide

Replies are anonymous to the app's users, but not to whoever runs its server. The store's files, its backups and the server's log record who made each change, so keep them away from managers. A count of replies or a shield can show who took part.

The owner has also accepted three ways in which an average, even that of "Everyone else", can give away a rating.
- **Everyone agrees.** An average of 1.0 or 5.0 says what each person said, even someone whose own team is withheld.
- **An insider knows the other ratings.** A manager can take their own out of an average, and an administrator those of accounts that they made up.
- **Two surveys differ by one person.** If everyone else rates the same in both, the change shows that person's rating. An administrator could arrange that by opening two copies at once.

## Putting it online

Stet's web pages are still experimental. Run `stet release --verify --target x86_64-linux-gnu` and then `stet deploy docker`, and ship everything in out/ with these settings.
- HOST=0.0.0.0 serves other machines, and PORT is 8080 by default. HOSTS lists the names that people reach it by, separated by commas, such as survey.example.com.
- STET_BEHIND_PROXY=https says that a proxy in front of it handles TLS. With no proxy, set it to `none`, and passwords and cookies then travel unencrypted.
- DATA is the folder that it saves in, on a disk that lasts. After the first start, set DATA_THERE=1, so that it won't start empty if that disk is missing.
- ADMIN_EMAIL and ADMIN_PASSWORD add an administrator. Use an address that's yours, since its mail can reset the password. If no administrator can sign in, a new address adds another.
- SMTP is the mail relay's HOST:PORT, and SMTP_LOGIN is user:password@HOST if it needs a login. MAIL_FROM is the sender's address, and SITE_URL is where a mail's links lead.

Back up with `out/backup --from FOLDER --to NEW_FOLDER`, and never with cp. Do that before you upgrade from a release without "Everyone else", since such a release refuses data that has the row.

## Changing it

Start with src/withholding.stet, which decides what's published, and src/report.stet, which turns that into figures and claims that no subtraction uncovers a few. [AGENTS.md](AGENTS.md) leads you through the rest.

To check a change, run `stet prove --thorough` and `stet test --thorough --scripts`. The tests also need Chromium and Python 3. If you change how a survey is counted, run `stet build` and then slow/huge_charts.sh, which takes about 15 minutes. If you change how a sheet is loaded, run slow/longest_sheets.sh.

The page leaves out two of Stet's parts. It has no tooltips, since the reason for withholding a figure should show without a pointer, and no upload queue, since a sheet isn't kept.
