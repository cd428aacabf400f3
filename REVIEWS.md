# Reviews

## 2027-01-09, of eda0335
One bug was found. In the examples it's 2026, and Ann lives in France, which has a limit of 34. Unless they say otherwise, her usual week is Luxembourg with Wednesdays off.

### What was tried
- In Chromium: ranges over blank, answered and partly answered days, from both sides; shortening and moving a line; a range across New Year; Back with a form open; a lost reply; going offline; changes from elsewhere while a form or a question was open; a phone, print and the team's spreadsheet.
- 70 random ranges over Easter, May's holidays and a change of usual week. Each time the Save button had the right number, every working day got the answer, and nothing outside the range changed.
- On the built server: a stranger and an employee calling a clerk's exports, a repeated save, eight saves at once, and a kill and restart. With 2,000 people who each had 365 records, the team's overview took 0.07 s.
- Not tried: data from an earlier version, a real mail relay, and a browser in another language or time zone.

### Bug: a range over days that all have one answer adds work or leave on her day off, unasked
**Input.** The clerk records Sick for 2 to 13 March, and ticks "Include 2 usual days off". It turns out that Ann worked from home in the second week. So the clerk drags over 9 to 13 March on the calendar, and chooses France.

**Right answer.** The form offers "Include 1 usual day off" and "Save 4 days", and France is 4 of 34. The ticket and NOTES.md say that a range adds no work or leave on her day off unless it's asked to. NOTES.md gives three ways to ask: ticking the box, choosing that date by itself, and opening a line that has it. The clerk did none of them for France.

**What it did.** The form has no box, and says "Save 5 days". Wednesday 11 March becomes France, which is 5 of 34. A drag that's one day longer, to 16 March, does offer the box and skip that Wednesday.

The same happens in two other ways:
- Ann has Sick for 1 to 12 June, with its Wednesdays. She drags over 8 to 12 June and chooses Leave, which saves 5 days and not 4.
- Ann has the exception "Day off" on 4 March. She clicks that square, types 2 to 13 March, and chooses France. The form offers "Include 1 usual day off", which she leaves unticked, and saves 9 days and not 8. One of them is 4 March.

### For the owner to decide
Each of these was seen, and could hurt someone, but is allowed by NOTES.md or may be intended.
1. **Payroll's ranges still cover her days off if they're entered before her usual week.** That's the order in SPEC.md, so it may be the common case. The clerk records France for 1 September to 23 October, and Ann then enters her week. She's told "39 of 34" and that the limit is crossed on 19 October, though only 31 are her working days. A fortnight's leave stays at 10. Nothing points out the Wednesdays to either of them. Should entries on a day off be listed?
2. **A record can take her under a limit with no review.** Her usual week gives 37 Fridays in France. The clerk records Luxembourg on three of them, and the warning goes, with "34 of 34" and no disagreement. Should a record of work that contradicts her usual week be reviewed?
3. **The team's spreadsheet can say "Within" when it doesn't know.** With 50 days in Germany and a home in France only from 1 December, her row has "Complete", "Within" and "Lives in: France". The screen's "Home missing" isn't in it. It also says "Within" for someone who lives in Belgium and worked 101 days there, if only France has a limit. Should it mark those?
4. **A confirmed year's totals can change without her being asked.** After she confirms six exceptions in Luxembourg, the clerk records France for them and counts that. Her year says "Complete" and "There's nothing left to do", with France at 6. Likewise, a home that was added while she was being asked to confirm took France from 0 to 50 of 34, and the question didn't mention France. Should she be told?
5. **Changing a line's dates doesn't move it.** She opens France for 2 to 13 March, types 16 to 27 March and saves, and France is 16. Typing an earlier last day leaves all 8. Should the days that are left out be cleared, or the form say that they stay?
6. **Opening the other side's line leaves out its day off.** Payroll has the United Kingdom for 2 to 6 March, with the Wednesday. Ann opens that line and answers Luxembourg, which saves 4 days unless she ticks the box. The Wednesday isn't disputed, and counts against France. The ticket says that opening a line edits the days that it has. Does that go for the other side's lines?
7. **A day off that she worked can become leave with no box.** She has France for 2 to 6 March, with the Wednesday, and drags Leave over those days. That offers only "Save 5 days". Over 2 to 13 March it saves 8, and leaves the Wednesday as France. Should the box always be offered?
8. **A removed admin's promotion stands.** A clerk invites Zoe as an employee, and an admin makes her an admin and is then disabled. Zoe accepts, and is an admin. Should that invitation end?
9. **A clerk can review a year that isn't confirmed,** by disabling the employee, reviewing it and enabling her again. The review stays. Should enabling her reopen it?
