# Notes

## Open questions about the spec

**Please decide 2, 3 and 6 before a real survey.** Each can give away one person's rating while every rule below holds.

1. **May nothing remain after subtracting?** Read to the letter, a remainder of nobody is "fewer people than the minimum". It exposes nobody, so it's allowed: a department that is exactly its two large teams shows all three figures.
2. **Should a unanimous average be withheld?** An average of 1.0 says what everyone who replied said, however many they are, even someone whose own small team is withheld. It's published, because withholding a figure for its value would give that value away too. The alternative is to show the ends of the scale as bands, such as "under 2".
3. **Should the minimum allow for insiders?** Whoever knows some of a group's ratings can take them out: a manager their own, or an administrator those of accounts that they made up. With two such accounts that rate 3, an average of 2.3 shows that the third person said 1. The app counts replies and can't tell. So the minimum is never below 3, and the administrator is trusted to list real people. The alternative is to have a second administrator approve each opening.
4. **May an administrator see results?** The spec gives them to managers, so an administrator sees only the branches that they manage. But they can appoint themselves, look, and step down, and no screen shows that they did. The alternative is to bar administrators from managing.
5. **Whose branch is it after a reorganization?** Figures follow the chart as it was when the survey opened, and go to today's managers. They see a team only if it was in their branch then and still is, and a deleted team goes with the nearest one that it was under. A team that has left still counts in its old parent's figure, so subtraction may give its average, though never one of fewer than the minimum. The alternative is to hide the parent's figure too.
6. **Should one survey's figures be guarded against another's?** If three people average 5.0 in one survey and rate the same in another, an average of 4.3 there shows that a fourth said 2. That only takes someone joining, leaving or skipping the question, and an administrator can arrange it by opening two copies at once. The spec only subtracts subgroups, so each survey is judged by itself. The alternative is to withhold a figure whose people differ from last time's by fewer than the minimum, which would hide many, and means saving who rated each question.
7. **Is it a secret whether someone replied?** The spec only guards what they said, so counts are exact. An administrator who asks one newcomer can watch the turnout rise. A manager whose team is a shield learns that a few people outside their branch rated that question, and there may be only one who could have. Rounded counts would blur the first, and the second comes with withholding a neighbor at all.

## Rules that must always hold

**Who may do what**
- A visitor can only sign in or reset a password. Everyone joins by invitation.
- An employee can answer the open surveys that they were asked, and see whether they have.
- A manager is an employee who is named on a team. They see closed surveys' figures for that team and those under it, and nothing outside that branch.
- Only an administrator changes the chart, the people or the surveys. They're shown how many people have replied in all, and no names.

**The chart**
- The teams form one tree. No team is under itself.
- Each person is in at most one team, and that team exists.

**Surveys and replies**
- A survey goes from draft to open to closed, and never back.
- Once it's open, its questions, its minimum and its copy of the chart don't change.
- Each person replies at most once, for themselves, while the survey is open. A reply can't be changed or taken back.
- A reply adds at most one rating to each question, in its author's own team. Every reply that's accepted is counted.
- A closed survey has a report, and the totals behind it are gone.

**Results**
- No screen shows one person's ratings, not even to that person.
- Nobody sees a figure before the survey closes, and no figure changes afterward.
- A published count and average are those of that team's branch, for that question. No figure is withheld without need.
- Counting each question separately, no published figure covers fewer people than the minimum.
- What remains of a published figure, after subtracting its published subgroups, covers nobody or at least the minimum.
- The same figures are withheld from every manager, so comparing screens uncovers nothing.

## Other rules that a user would notice

- Ratings run from 1 (strongly disagree) to 5 (strongly agree). Any question can be skipped, but not all of them.
- When subtraction would uncover a small group, the neighbor with the fewest replies to that question is withheld too, and the first by name if there's a tie. If its own teams would add up to it, one of them is withheld in turn.
- Teams under one parent have different names, and are listed by name. Only a team with no people or teams in it can be deleted.
- A team can have several managers, and they can be members of any team or of none.
- Disabling someone takes them off the chart, as a member and as a manager. Enabling them doesn't put them back.
- A pasted list of people is invited whole or not at all. One that repeats an address is refused.
- Inviting an address again before it's accepted sends a new link, and replaces the name, and the team if one is chosen. It never takes away the administrator's role.
- A survey has 1 to 20 different questions. Its minimum is from 3 to 1,000, and starts at 5.
- A survey can't be opened while the chart has over 10,000 teams or 30 levels, since a much larger one couldn't be closed.
- Opening a survey asks everyone who is in a team, even if they haven't accepted their invitation yet. Moving someone afterward doesn't change which team they count toward.
- An administrator can add newcomers to an open survey. If their team is newer than the survey, they count toward the nearest older team above it.
- Someone who is disabled still counts as asked, since dropping them would show whether they had replied. Someone whose invitation is withdrawn doesn't.
- A team's figure covers everyone in it and under it, each with the same weight. It's an average, rounded half up to one decimal, and a count of replies. The spread of ratings is never shown.
- A survey closes when an administrator closes it, or at its deadline if it has one. The deadline can be moved until then.
- A draft or a closed survey can be deleted, with its results. An open one can't.
- A branch in which nobody was asked is left out of the results, and its manager doesn't see that survey.
- A deadline is 23:59 on the chosen day, in the time zone of the administrator who set it.
- A figure is compared with the same team's in the last survey that closed earlier and shares a question. Questions match by their exact words.
- Each person is emailed a link when they're asked. There are no reminders, since those would show who hadn't replied.
- A withheld figure says whether it had too few replies or shields another group, even one outside the manager's branch. It never says which group, or gives a count.
