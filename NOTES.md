# Notes

## Open questions about the spec

None.

## Rules that must always hold

**Who may do what**
- A visitor can only sign in or reset a password. Everyone joins by invitation.
- An employee can answer the open surveys that they were asked, and see whether they have.
- A manager is an employee who is named on a team. They see closed surveys' figures for that team and those under it, and nothing outside that branch.
- Only an administrator changes the chart, the people or the surveys. They're shown how many people have replied in all, and no names.

**The chart**
- The teams form one tree. No team is under itself.
- Each person is in at most one team, and that team exists.

**HR's sheet**
- Only an administrator can preview or apply a sheet, and a preview changes nothing.
- Applying makes exactly the previewed changes or none, and loading the same sheet again then changes nothing.
- No sheet gives or takes away an administrator's role or sign-in.
- No sheet changes a figure or a reply, or shows who has replied. Loading asks nobody.

**Surveys and replies**
- A survey goes from draft to open to closed, and never back.
- Once it's open, its questions, its minimum and its copy of the chart don't change.
- Each person replies at most once, for themselves, while the survey is open. A reply can't be changed or taken back.
- No newcomer is added to a survey that asked someone of their name who is now in no team. Holding someone back never shows who has replied.
- A reply adds at most one rating to each question, in its author's own team. Every reply that's accepted is counted.
- A closed survey has a report, and the totals behind it are gone.

**Results**
- No screen shows one person's ratings, not even to that person.
- Nobody sees a figure before the survey closes, and no figure changes afterward.
- A team's published count and average are those of its branch, for that question. No figure is withheld without need.
- An "Everyone else" figure is the true count and average of just the replies that it pools: those in its team's branch that no published figure further down covers.
- Every team's own figure, published or withheld, is what it would have been without that row.
- Counting each question separately, no published figure covers fewer people than the minimum.
- What remains of a published figure, after subtracting its published subgroups, covers nobody or at least the minimum. An "Everyone else" figure counts as a subgroup.
- The same figures are withheld from every manager, so comparing screens uncovers nothing.

## Other rules that a user would notice

**Decided by the owner**
1. **Subtracting may leave nobody.** That exposes nobody, so a department that is exactly its two large teams shows all three figures.
2. **A unanimous average is published,** since withholding a figure for its value would give that value away too.
3. **The minimum doesn't allow for insiders.** It's never below 3, and the administrator is trusted to list real people.
4. **An administrator sees only the results of branches that they manage.** They may appoint themselves, look, and step down, and no screen shows that they did.
5. **After a reorganization, figures follow the chart as it was when the survey opened, and go to today's managers.** They see a team only if it was in their branch then and still is, and a deleted team goes with the nearest one that it was under. A team that has left still counts in its old parent's figure, so subtraction may give its average, though never one of fewer than the minimum.
6. **Each survey is judged by itself.** One survey's figures aren't guarded against another's.
7. **Counts of replies are exact,** though the turnout or a shield can then show that someone took part.
8. **Teams that share a name start afresh if one sheet moves them both.** If Tech and Sales each have an Ops, and a sheet moves both departments, each Ops is deleted and added again. The preview shows it, and dragging the departments first avoids it.
9. **A shield's "Everyone else" is withheld,** since it would rebuild the shield. Its replies are pooled in the row above.
10. **A branch in which nobody rated a question says "Too few",** like the team itself. "Nobody" would give away a withheld count.
11. **Decisions 2 and 3 cover "Everyone else" too,** though it can average just a department's head and its smallest teams.
12. **Two teams of one name look alike to someone who manages just those.** Their parents are outside that manager's branch, and aren't named.
13. **"Everyone else" can still say "Nobody" after a team has left the branch,** and the page doesn't say that one is missing.
14. **Some screens may be slow near the limits.** With 10,000 teams, some take many seconds, and the largest spreadsheet of results can fail to download.
15. **Results are compared with one earlier survey.** A short one in between leaves the other questions with no comparison.
16. **Backspace in a team's empty Members box takes someone out of the team,** with no question or undo.
17. **An expired invitation is listed like any other.**

**Everyone else**
- A team has this row if the results that a manager sees have a team under it. So it has none if nobody was asked in those teams, or if they've all left that manager's branch.
- Its figures are fixed at closing, and are the same for every manager. A team that leaves the branch later still counts as it did.
- It comes after its team's whole branch, in "Compare teams" and in the spreadsheet. The first names it as in "Everyone else in Tech", and the second by the team's path and " (everyone else)".
- A published team's cell is a figure, or "Nobody" if the figures further down cover all of its replies.
- A withheld team's cell is withheld too. It says "Too few" if it pools fewer than the minimum, and otherwise "Shield". Its replies go on to be pooled in the row above.
- It isn't in "Your teams", the home screen or the forecast, and isn't compared with last time.
- A survey that closed before the row was introduced doesn't have it.

**Loading a sheet**
- Everyone listed gets just the name, team and managed teams of their row. Addresses match in any letter case, as at sign-in.
- A new address is invited, and nobody else is mailed. A listed person who is disabled is enabled. If they had never accepted, their invitation has to be sent again by hand.
- Someone who isn't listed is disabled, or has their invitation withdrawn if they haven't accepted it, even if they're disabled already. An unlisted administrator only leaves the chart, even one who hasn't accepted.
- The teams become just those on the Team column's paths. One whose path is there stays the same team, and keeps its spelling. A new one takes its first spelling in that column.
- Of the rest, a team has moved if its name belongs to exactly one that would go and exactly one that would be added. It keeps its spelling and its past results. Any other is deleted or added.
- The preview counts and names each kind of change, with those who lose access first. A team that only goes along with its parent isn't listed as moved.
- Applying is refused if the changes would now be different, and the new preview is shown. Other changes in the meantime don't matter.
- A faulty sheet is refused whole, with each faulty row's number and reasons. A row is faulty for a name, team name or address that the app refuses, an address that's on an earlier row, a path over 30 levels or from another top team, a managed team that's on nobody's Team path, or a disabled administrator.
- A file is also refused if it's unreadable, lacks or repeats a heading, places nobody, or has over 10,000 people or teams.
- In Team and Manages, blank levels at the end of a path are ignored, so a path of only blank levels is blank. A blank level before a named one is a fault, even at the top. A hard space beside a slash counts as a space.
- A row is blank if it has no name, address or path, and a short row's missing cells are blank. A blank or repeated path in Manages is ignored.
- A file may have semicolons or tabs between its cells, as some spreadsheets write. What another column's heading holds makes no difference.
- The server takes a file of up to 200 MB. The largest sheet, with the longest path in each Team and Manages cell, is 150 MB.
- A sheet can't name a team whose name has a slash standing alone, as in "R / D" or "Tech /", or a hard space beside a slash. Nor can Manages name one that has a semicolon.
- A sheet that invites someone is refused if the site can't send email.
- Surveys are affected just as by the same changes made by hand.

**The rest**
- Ratings run from 1 (strongly disagree) to 5 (strongly agree). Any question can be skipped, but not all of them.
- When subtraction would uncover a small group, the neighbor with the fewest replies to that question is withheld too, and the first by name if there's a tie. If its own teams would add up to it, one of them is withheld in turn.
- Teams under one parent have different names, and are listed by name. Only a team with no people or teams in it can be deleted.
- A team can have several managers, and they can be members of any team or of none.
- Disabling someone takes them off the chart, as a member and as a manager. Enabling them by hand doesn't put them back.
- A pasted list of people is invited whole or not at all. One that repeats an address is refused.
- Inviting an address again before it's accepted sends a new link, and replaces the name, and the team if one is chosen. It never takes away the administrator's role.
- A survey has 1 to 20 different questions. Its minimum is from 3 to 1,000, and starts at 5.
- A survey can't be opened while the chart has over 10,000 teams or 30 levels, since a much larger one couldn't be closed.
- Opening a survey asks everyone who is in a team, even if they haven't accepted their invitation yet. Moving someone afterward doesn't change which team they count toward.
- An administrator can add newcomers to an open survey. If their team is newer than the survey, they count toward the nearest older team above it.
- A newcomer is held back while someone of the same name, in any letter case, was asked that survey and is in no team. It goes by today's names, and a withdrawn invitation doesn't count. The survey's screen counts them apart from the other newcomers, and names nobody.
- Someone who is disabled still counts as asked, since dropping them would show whether they had replied. Someone whose invitation is withdrawn doesn't.
- A team's figure covers everyone in it and under it, each with the same weight. It's an average, rounded half up to one decimal, and a count of replies. The spread of ratings is never shown.
- A survey closes when an administrator closes it, or at its deadline if it has one. The deadline can be moved until then.
- A draft or a closed survey can be deleted, with its results. An open one can't.
- Each row of "Compare teams" shows its whole name, on several lines if need be, with at least one column of figures beside it, in a window from 390 wide. A deep chart has smaller indents, and a question that would fill over half the window's height scrolls within its heading.
- A branch in which nobody was asked is left out of the results, and its manager doesn't see that survey.
- A deadline is 23:59 on the chosen day, in the time zone of the administrator who set it.
- A figure is compared with the same team's in the last survey that closed earlier and shares a question. Questions match just when one survey would refuse them as the same, which ignores letter case and spaces at either end. That goes for surveys that have already closed too.
- Each person is emailed a link when they're asked. There are no reminders, since those would show who hadn't replied.
- A withheld figure says whether it had too few replies or shields another group, even one outside the manager's branch. It never says which group, or gives a count.
