# Reviews

Nothing below is still open. The three bugs, the stray team and the second reply have been fixed. The owner has decided that the rest stay as built, and NOTES.md lists those decisions.

## 2027-01-08, at 3969d9b

**No bug found.** Six things are for the owner to decide.

### What was tried

All of it ran against the built server, and the page in Chromium.
- **Figures:** 300 random surveys of 45 people, with skips, newcomers, and sheets that reorganized the chart before and after closing. Every figure, every "Everyone else" cell and ten people's views matched a separate model, and no subtraction set a few apart.
- **Callers:** a stranger, an employee, each person replying eight times at once, two administrators on one draft, and another person signing in under an open form.
- **Restarts and mail:** a kill across a deadline, a relay that refuses some addresses, and an outage and two kills with 30,000 mails queued. All arrived.
- **Sheets:** about 30 odd ones, in other encodings, cut short, doubled, or with odd names and addresses.
- **The page:** formulas and markup in names, far and impossible deadlines, and teams moved or the survey deleted while its results were open.
- **Size:** 9,995 teams on 30 levels, with 8,970 replies to 20 questions. It closed by hand in 2 s, and at its deadline.

### For the owner to decide

1. **"Everyone else" can show what each person in a withheld team said.** With a minimum of 3, Bo manages Tech and is its only own member. Lab and Ops have one person each, and Web has three. If Bo, Lab and Ops rate 1, Tech is 2.7 (6), Lab and Ops say "Too few", and Everyone else is 1.0 (3). If Bo rates 4 instead, it's 2.0 (3), and he still knows that both said 1. Decisions 2 and 3 allow this, but they were made before this row, which prints an average of the head and the smallest teams. Do they still stand?
2. **A path that ends in " / " makes a stray team.** A spreadsheet that joins its level columns writes `Acme / Tech / ` for Tech's own members. The cell is trimmed, so they go in a new team called "Tech /", beside Tech and not in it. With three of them rating 1 and Web's three rating 5, Tech's manager saw 5.0 (3), where the whole department is 3.0 (6). That follows the rules to the letter, and the preview lists the team. But `Acme /  / Web` is refused for its blank name. Should this be too?
3. **A manager of two teams with one name can't tell them apart.** Someone who manages just `Acme / Tech / Ops` and `Acme / Sales / Ops` gets "Ops" 4.7 and "Ops" 1.3, on every screen and in the spreadsheet. The parents' names would settle it, but they're outside that manager's branch. May they be shown?
4. **"Nobody" can look wrong after a team leaves.** Tech has Web (4, 4, 5) and Ops (1, 1, 2), and Ops moves out after closing. Tech's manager then sees Tech 2.8 (6), Web 4.3 (3) and Everyone else "Nobody", which the legend explains as "those figures cover them all". NOTES.md chooses this, but nothing on the page says that a team is missing.
5. **Two surveys gave away one rating,** as decision 6 allows. Web's three rated the same in both, and Ann joined in the second. Acme went from 4.3 (3) to 3.8 (4), so she said 2.
6. **Some screens are slow, or fail, near the limits.** No real chart is likely to be like these.
   - With 10,000 people in 10,000 teams, the People screen and a draft's screen each take 9 s to draw, and "Invite people" 15 s. With 1,500 teams, none takes over 3 s.
   - If those 10,000 people all manage the top team of 10,000, the home screen's list of results takes 3 s for one survey and 23 s for twelve.
   - With 9,995 teams on 30 levels, names of 60 Chinese characters and 20 questions, "Download CSV" says "Something went wrong." With ASCII names it gives 430 MB in 17 s.

## 2027-01-08, a second review, at 33c56c5

**Three bugs found.** None gives away a rating or changes a figure. Four more things are for the owner to decide.

### Bugs, worst first

1. **"Compare teams" cuts the teams' names so short that its rows can't be told apart.**
   - **Input:** a survey of 8 questions, seen by Acme's manager in a window 1,280 or 1,920 pixels wide. `Acme / Operations / Europe / Germany` has Customer Support, Customer Success, and `Logistics / Warehouse` with Day shift and Night shift. Each of those four has three people. Support's rate 5, and Success's rate 1.
   - **Right answer:** the manager can read which team has 1.0 and which has 5.0, since that's what the table is for.
   - **What it did:** the rows read "Cust…" 1.0 (3), "Cust…" 5.0 (3), "Logis…", "W…", "D…" and "N…", and the first two "Everyone else" rows read "E…" and "Ev…". Pointing at a name shows no more, and the column can't be widened. It's about 120 pixels wide from 8 questions up, and on a phone even with 2. With 20 questions and just four levels, every name on the lowest level was cut to about six letters. The spreadsheet and "Your teams" are the only ways around it.
2. **A sound sheet is refused because of the heading of a column that should be ignored.**
   - **Input:** a file with semicolons or tabs, in which any other column's heading is on two lines, as a spreadsheet saves one with a line break in it:

         Name;Email;Team;Manages;"Start
         date"
         Ann;ann@example.com;Acme;Acme;2020

   - **Right answer:** a preview. README.md says that other columns are ignored, and NOTES.md allows semicolons and tabs. The same sheet loads with commas, or with that heading on one line.
   - **What it did:** "The file can't be read as CSV: on line 1, an unquoted cell contains a quote." The file is valid, and that cell is quoted.
   - Two more headings get "The sheet lacks the heading Name", though it's there: `Name;Email;Team;Manages;Contract (full, part, temp, intern, agency, other)`, and `Name,Email,Team,Manages,Contract (full|part|temp|intern|agency|other)`.
3. **A space at the end of a question loses the comparison with last time.**
   - **Input:** three surveys are written in the form, and closed in turn. Spring and Winter ask "I feel safe.", and Autumn, between them, asks it with a space at the end, as a pasted statement often has. Everyone rates 2 in Spring, and 4 in the other two.
   - **Right answer:** Autumn says "Up 2.0 since Spring", and Winter "No change since Autumn". NOTES.md says that questions match by their exact words, and these have the same words and look the same. In one survey, the app refuses the pair with "Two of the questions are the same."
   - **What it did:** Autumn has no comparison, and Winter says "Up 2.0 since Spring". Nothing says why, and an opened survey's questions can't be mended. If "exact words" was meant to include spaces, this is a decision and not a bug.

### For the owner to decide

1. **Someone whose address changes in HR's sheet can reply twice.** Web has just Di and Ed, the minimum is 3, and they rate 1 and 5. While the survey is open, a sheet gives Di a new address, so she's disabled and invited afresh. The survey says that one person has joined, and after "Ask them too" she rates 1 again. Web is published as 2.3 (3), from two people. Each step follows the rules, but the app has no way to change an address. Should it, or should the preview warn of one name that both leaves and joins?
2. **A short survey in between hides most of the yearly comparison.** 2026 and 2027 ask A and B, and a pulse survey between them asks only A. In 2027, A is compared with the pulse, and B with nothing. NOTES.md chooses this. Should each question go back to the last survey that asked it?
3. **Backspace in a team's empty Members box takes someone off the chart.** Three taps emptied Web, each saved at once with no question or undo, so the next survey wouldn't ask them. Holding the key down is safe.
4. **An expired invitation looks like any other.** After a week its link is dead and "Get a new link" mails nothing, as intended. But the list of people still has them as just invited, so an administrator can't see who is unable to reply.

### What was tried

The first review looked at the figures, races, restarts and size, so this one looked mostly at the page and at what people type. It used the built server and Chromium, and one scene for the week's wait. Apart from the above, all of it held.
- **Editing by hand:** dragging teams and questions, the pickers on a slow line, moving selected people, pasted lists, double clicks, odd minimums, half-typed dates, and deadlines on the days that the clocks change.
- **Replying and signing out:** a reply sent while the server was down, nine tabs at once, Back after signing out, signing out offline, what the browser stores, and a manager removed or disabled with results open.
- **Reading results:** 2 to 20 questions and up to seven levels, on a phone and a wide screen.
- **Sheets:** 37 odd addresses, each applied if its preview was sound, and nine extra headings with each separator. Rows were numbered rightly after blank rows and cells of several lines.
- **The server:** each of the store's files cut short or removed, a second server on the same data, a changed ADMIN_EMAIL, and a relay that keeps putting off a tenth of the addresses. With 3,000 people and 1,000 simulated tabs following changes, each of 150 replies took under 10 ms.
