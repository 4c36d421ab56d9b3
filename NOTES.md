# Notes

## Open questions about the spec

None.

## Rules that must always hold

**Who may do what**
- A visitor can only sign in or reset a password. Everyone joins by invitation.
- An employee can answer the open surveys that they were asked, and see whether they have.
- A manager is anyone who is named on a team. They see closed surveys' figures for their branch, and nothing outside it.
- Only an administrator changes the chart, the people or the surveys, or previews or applies a sheet. They're shown how many people have replied in all, and no names.

**The chart and HR's sheet**
- The teams form one tree. Each person is in at most one team, and that team exists.
- A preview changes nothing. Applying makes exactly the previewed changes or none, and loading the same sheet again then changes nothing.
- No sheet gives or takes away an administrator's role or sign-in, changes a figure or a reply, asks anyone, or shows who has replied.

**Surveys and replies**
- A survey goes from draft to open to closed, and never back. Once it's open, its questions, its minimum and its copy of the chart don't change.
- Each person replies at most once, for themselves, while the survey is open. A reply can't be changed or taken back.
- Someone is held back from a survey while anyone of the same name was asked it and is now in no team. That goes by today's names, in any letter case. The survey's screen counts them apart from the newcomers, names nobody, and never shows who has replied.
- Every reply that's accepted is counted. It adds at most one rating to each question, in its author's own team.
- A closed survey has a report, and the totals behind it are gone.

**Results**
- No screen shows one person's ratings, not even to that person.
- Nobody sees a figure before the survey closes, and no figure changes afterward. The same ones are withheld from every manager, so comparing screens uncovers nothing.
- A team's figure is the true count and average of its branch, for that question. An "Everyone else" figure is that of the replies in the branch that no published figure further down covers, and it changes no team's own.
- For each question, no published figure covers fewer people than the minimum. What remains after subtracting its published subgroups, "Everyone else" among them, covers nobody or at least the minimum.
- No figure is withheld without need.

## Other rules that a user would notice

**Teams and people**
- Teams under one parent have different names, in any letter case, and are listed by name. Only a team with no people or teams in it can be deleted.
- A team can have several managers, who can be members of any team or of none. Backspace in its empty Members box takes someone out of it at once.
- Disabling someone takes them off the chart, as a member and as a manager. Enabling them by hand doesn't put them back. Administrators can demote or disable each other.
- A pasted list of people is invited whole or not at all. One that repeats an address is refused.
- Someone is listed as invited until they accept, even once their link has expired. Inviting them again sends a new link, and replaces the name, and the team if one is chosen. It never takes away the administrator's role.

**Reading a sheet**
- A file may be up to 200 MB, and may have semicolons or tabs between its cells. It's refused if it's unreadable, lacks or repeats a heading, or places nobody.
- A row is skipped if it has no name, address or path, and a short row's missing cells are blank.
- Blank levels at the end of a path are ignored, and so is a blank or repeated path in Manages. A hard space beside a slash counts as a space. So a sheet can't name a team such as "R / D" or "Tech /", or one with such a space, and Manages can't name one that has a semicolon.
- A faulty sheet is refused whole, with each faulty row's number and reasons. A row is faulty for a name, team name or address that the app refuses, an address that's on an earlier row, or a disabled administrator. So is a path that has a blank level before a named one, has over 30 levels or starts at another top team, and a managed team that's on nobody's Team path.

**Applying a sheet**
- Everyone listed gets just the name, team and managed teams of their row. Addresses match in any letter case, as at sign-in.
- A new address is invited, and nobody else is mailed. A sheet that invites someone is refused if the site can't send email.
- A listed person who is disabled is enabled. If they had never accepted, their invitation has to be sent again by hand.
- Someone who isn't listed is disabled, or has their invitation withdrawn if they haven't accepted it, even if they're disabled already. An unlisted administrator only leaves the chart, even one who hasn't accepted.
- The teams become just those on the Team column's paths. One whose path is there stays the same team. One has moved if its name belongs to exactly one that would go and exactly one that would be added. Both keep their spelling and their past results. Any other is deleted, or added with its first spelling in that column.
- The preview counts and names each kind of change, with those who lose access first. A team that only goes along with its parent isn't listed as moved.
- Applying is refused if the changes would now be different, and the new preview is shown. Other changes in the meantime don't matter.

**Running a survey**
- A survey has a title of up to 80 characters, a message of up to 1,000, and 1 to 20 different questions of up to 200 each. Two questions are the same if they differ only in letter case or in spaces at either end. Its minimum is from 3 to 1,000, and starts at 5.
- A draft shows which teams would be withheld if everyone replied. It can't be opened while the chart has over 10,000 teams or 30 levels, since a much larger one couldn't be closed.
- Opening a survey asks everyone who is in a team, even if they haven't accepted their invitation yet. Moving someone afterward doesn't change which team they count toward.
- An administrator can add newcomers to an open survey. If their team is newer than the survey, they count toward the nearest older team above it.
- Each person is emailed a link when they're asked. There are no reminders, since those would show who hadn't replied.
- Someone who is disabled, by hand or by a sheet, still counts as asked, since dropping them would show whether they had replied. Someone whose invitation is withdrawn doesn't, and so holds nobody back.
- Any question can be skipped, but not all of them.
- A survey closes when an administrator closes it, or at its deadline if it has one. That's 23:59 on the chosen day, in the time zone of the administrator who set it, and it can be moved until then.
- A draft or a closed survey can be deleted, with its results. An open one can't.

**What's withheld**
- A figure is an average in which everyone has the same weight, rounded half up to one decimal, and an exact count of replies. The spread of ratings is never shown.
- When subtraction would uncover a small group, the neighbor with the fewest replies to that question is its shield, and the first by name if there's a tie. If its own teams would add up to it, one of them is withheld in turn.
- A withheld figure says whether it had too few replies or is a shield, even for a group outside the manager's branch. It never says which group, or gives a count.
- "Everyone else" is withheld just when its team is, since it could rebuild that team's figure, and its replies are then pooled in the row above. It says "Too few" if it pools fewer than the minimum, even none, and otherwise "Shield". Under a published team it's a figure, or "Nobody" if the figures further down cover every reply.

**What a manager sees**
- An administrator sees only the results of branches that they manage. They may appoint themselves, look, and step down, and no screen shows that they did.
- A branch in which nobody was asked is left out of the results, and its manager doesn't see that survey.
- Figures follow the chart as it was when the survey opened, and go to today's managers. They see a team only if it was in their branch then and still is, and a deleted team goes with the nearest one that it was under.
- A team that has left a branch still counts as it did in the figures there, and in "Everyone else", and the page doesn't say that it's missing. Subtraction may give its average, though never one of fewer than the minimum.
- No team above a manager's branch is named, so two branches of one name look alike.
- A team has an "Everyone else" row if that manager sees a team under it, unless the survey closed before there were such rows. The row follows its team's whole branch, and only appears in "Compare teams", as in "Everyone else in Tech", and in the spreadsheet, as the team's path and " (everyone else)".
- A team's figure is compared with its own in one earlier survey, the last to close that has any of the same questions. A question that isn't in that one has no comparison.
- Each row of "Compare teams" shows its whole name, on several lines if need be, with at least one column of figures beside it, in a window from 390 wide. A deep chart has smaller indents, and a question that would fill over half the window's height scrolls within its heading.
