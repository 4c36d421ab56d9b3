# Reviews

## 2027-01-08, at 3969d9b

**No bug found.** Six things are for the owner to decide.

### What was tried

All of it ran against the built server, and the page in Chromium.
- **Figures:** 300 random surveys of 45 people, with skips, newcomers, and sheets that reorganized the chart before and after closing. Every figure, every "Everyone else" cell and ten people's views matched a separate model, and no subtraction set a few apart.
- **Callers:** a stranger, an employee, each person replying eight times at once, two administrators on one draft, and another person signing in under an open form.
- **Restarts and mail:** a kill across a deadline, a relay that refuses some addresses, and an outage and two kills with 30,000 mails queued. All arrived.
- **Sheets:** about 30 odd ones, in other encodings, cut short, doubled, or with odd names and addresses.
- **The page:** formulas and markup in names, far and impossible deadlines, and teams moved or the survey deleted while its results were open.
- **Size:** 9,995 teams on 30 levels, with 8,970 replies to 20 questions. It closed by hand in 2 s, and at its deadline.

### For the owner to decide

1. **"Everyone else" can show what each person in a withheld team said.** With a minimum of 3, Bo manages Tech and is its only own member. Lab and Ops have one person each, and Web has three. If Bo, Lab and Ops rate 1, Tech is 2.7 (6), Lab and Ops say "Too few", and Everyone else is 1.0 (3). If Bo rates 4 instead, it's 2.0 (3), and he still knows that both said 1. Decisions 2 and 3 allow this, but they were made before this row, which prints an average of the head and the smallest teams. Do they still stand?
2. **A path that ends in " / " makes a stray team.** A spreadsheet that joins its level columns writes `Acme / Tech / ` for Tech's own members. The cell is trimmed, so they go in a new team called "Tech /", beside Tech and not in it. With three of them rating 1 and Web's three rating 5, Tech's manager saw 5.0 (3), where the whole department is 3.0 (6). That follows the rules to the letter, and the preview lists the team. But `Acme /  / Web` is refused for its blank name. Should this be too?
3. **A manager of two teams with one name can't tell them apart.** Someone who manages just `Acme / Tech / Ops` and `Acme / Sales / Ops` gets "Ops" 4.7 and "Ops" 1.3, on every screen and in the spreadsheet. The parents' names would settle it, but they're outside that manager's branch. May they be shown?
4. **"Nobody" can look wrong after a team leaves.** Tech has Web (4, 4, 5) and Ops (1, 1, 2), and Ops moves out after closing. Tech's manager then sees Tech 2.8 (6), Web 4.3 (3) and Everyone else "Nobody", which the legend explains as "those figures cover them all". NOTES.md chooses this, but nothing on the page says that a team is missing.
5. **Two surveys gave away one rating,** as decision 6 allows. Web's three rated the same in both, and Ann joined in the second. Acme went from 4.3 (3) to 3.8 (4), so she said 2.
6. **Some screens are slow, or fail, near the limits.** No real chart is likely to be like these.
   - With 10,000 people in 10,000 teams, the People screen and a draft's screen each take 9 s to draw, and "Invite people" 15 s. With 1,500 teams, none takes over 3 s.
   - If those 10,000 people all manage the top team of 10,000, the home screen's list of results takes 3 s for one survey and 23 s for twelve.
   - With 9,995 teams on 30 levels, names of 60 Chinese characters and 20 questions, "Download CSV" says "Something went wrong." With ASCII names it gives 430 MB in 17 s.
