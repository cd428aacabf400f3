# Reviews

## 2027-01-09, of eda0335
One bug was found. In the examples it's 2026, and Ann lives in France, which has a limit of 34. Unless they say otherwise, her usual week is Luxembourg with Wednesdays off.

### What was tried
- In Chromium: ranges over blank, answered and partly answered days, from both sides; shortening and moving a line; a range across New Year; Back with a form open; a lost reply; going offline; changes from elsewhere while a form or a question was open; a phone, print and the team's spreadsheet.
- 70 random ranges over Easter, May's holidays and a change of usual week. Each time the Save button had the right number, every working day got the answer, and nothing outside the range changed.
- On the built server: a stranger and an employee calling a clerk's exports, a repeated save, eight saves at once, and a kill and restart. With 2,000 people who each had 365 records, the team's overview took 0.07 s.
- Not tried: data from an earlier version, a real mail relay, and a browser in another language or time zone.

### Bug: a range over days that all have one answer adds work or leave on her day off, unasked
**Input.** The clerk records Sick for 2 to 13 March, and ticks "Include 2 usual days off". It turns out that Ann worked from home in the second week. So the clerk drags over 9 to 13 March on the calendar, and chooses France.

**Right answer.** The form offers "Include 1 usual day off" and "Save 4 days", and France is 4 of 34. The ticket and NOTES.md say that a range adds no work or leave on her day off unless it's asked to. NOTES.md gives three ways to ask: ticking the box, choosing that date by itself, and opening a line that has it. The clerk did none of them for France.

**What it did.** The form has no box, and says "Save 5 days". Wednesday 11 March becomes France, which is 5 of 34. A drag that's one day longer, to 16 March, does offer the box and skip that Wednesday.

The same happens in two other ways:
- Ann has Sick for 1 to 12 June, with its Wednesdays. She drags over 8 to 12 June and chooses Leave, which saves 5 days and not 4.
- Ann has the exception "Day off" on 4 March. She clicks that square, types 2 to 13 March, and chooses France. The form offers "Include 1 usual day off", which she leaves unticked, and saves 9 days and not 8. One of them is 4 March.

### For the owner to decide
Each of these was seen, and could hurt someone, but is allowed by NOTES.md or may be intended.
1. **Payroll's ranges still cover her days off if they're entered before her usual week.** That's the order in SPEC.md, so it may be the common case. The clerk records France for 1 September to 23 October, and Ann then enters her week. She's told "39 of 34" and that the limit is crossed on 19 October, though only 31 are her working days. A fortnight's leave stays at 10. Nothing points out the Wednesdays to either of them. Should entries on a day off be listed?
2. **A record can take her under a limit with no review.** Her usual week gives 37 Fridays in France. The clerk records Luxembourg on three of them, and the warning goes, with "34 of 34" and no disagreement. Should a record of work that contradicts her usual week be reviewed?
3. **The team's spreadsheet can say "Within" when it doesn't know.** With 50 days in Germany and a home in France only from 1 December, her row has "Complete", "Within" and "Lives in: France". The screen's "Home missing" isn't in it. It also says "Within" for someone who lives in Belgium and worked 101 days there, if only France has a limit. Should it mark those?
4. **A confirmed year's totals can change without her being asked.** After she confirms six exceptions in Luxembourg, the clerk records France for them and counts that. Her year says "Complete" and "There's nothing left to do", with France at 6. Likewise, a home that was added while she was being asked to confirm took France from 0 to 50 of 34, and the question didn't mention France. Should she be told?
5. **Changing a line's dates doesn't move it.** She opens France for 2 to 13 March, types 16 to 27 March and saves, and France is 16. Typing an earlier last day leaves all 8. Should the days that are left out be cleared, or the form say that they stay?
6. **Opening the other side's line leaves out its day off.** Payroll has the United Kingdom for 2 to 6 March, with the Wednesday. Ann opens that line and answers Luxembourg, which saves 4 days unless she ticks the box. The Wednesday isn't disputed, and counts against France. The ticket says that opening a line edits the days that it has. Does that go for the other side's lines?
7. **A day off that she worked can become leave with no box.** She has France for 2 to 6 March, with the Wednesday, and drags Leave over those days. That offers only "Save 5 days". Over 2 to 13 March it saves 8, and leaves the Wednesday as France. Should the box always be offered?
8. **A removed admin's promotion stands.** A clerk invites Zoe as an employee, and an admin makes her an admin and is then disabled. Zoe accepts, and is an admin. Should that invitation end?
9. **A clerk can review a year that isn't confirmed,** by disabling the employee, reviewing it and enabling her again. The review stays. Should enabling her reopen it?

## 2027-01-09, a second review, of 27ca07d
Three more bugs were found, by looking where the review above didn't. The code is the same, so its bug is still open too. Ann is as she is there.

### What was tried
- In Chromium, with a mouse that moves at a person's pace: drags, pauses and double clicks. Also the arrow keys, dates typed key by key, seven languages, time zones from Samoa to Kiribati, printing in dark mode, and the holidays of six other years.
- Forms that were left open while another tab or person made a change, or another account took over the browser. A clerk who's demoted with a year open, and Back after signing out. Odd limits, and a review that's objected to and then put back.
- A team of 43 with accents and a shared name: its search, order, filter and spreadsheet.
- Data saved by the first version (fcb19bb) and by the one before homes (16303b8). Both opened with the same days and totals, and going back was refused without harm. A saved file that was cut short, and a second server on the same data, were refused.
- Mail through a local SMTP relay, with odd addresses. All of 150 invitations arrived after the relay had put them off and the server was killed, though nine took five minutes. Restarts with ADMIN_EMAIL set to a demoted admin, an employee or an invitee promoted nobody.
- Not tried: a relay with TLS or a login, restoring a backup, and any browser but Chromium.

### Bug 1: saving an edit of one usual week can delete another
**Input.** Ann has her year open in two tabs.
1. In the first, she edits her week for 1 January to 31 December, and sets its first day to 1 July and Friday to France. She doesn't save yet.
2. In the second, she adds a week for 1 January to 31 March, with Mondays and Tuesdays in France and Wednesdays off. Both tabs now list that, and her old week from 1 April. France is 26 of 34.
3. In the first, she presses "Save week", and is told to check it and try again. The form's only notice is "This takes over Jul 1 – Dec 31 from another usual week." She presses it again.

**Right answer.** The week for January to March stays, and France is 51 of 34, with a warning. She never opened that week, and the dates that she saved don't touch it. NOTES.md says that a week takes over its own dates, and that an earlier one keeps the rest.

**What it did.** It deleted the week for January to March without saying so, and kept April to June of the one that she was editing. France is 25 of 34, and 63 days are unexplained.

### Bug 2: a drag is lost if she pauses and then moves down a row
**Input.** With a mouse, Ann presses on 2 March and drags along the row to 6 March. She rests there for a third of a second or more, moves down to 13 March, and lets go.

**Right answer.** The form opens for 2 to 13 March, with "Save 8 days", as it does with no pause. The screen tells her to "drag over several", and the pointer never left the calendar.

**What it did.** During the pause, the tip "Luxembourg" appears over 12 to 14 March. When the pointer reaches it, the chosen days are dropped, and letting go opens nothing. Going on to 20 March does the same, and so does a clerk's screen. It happened in all nine tries with such a pause. Nothing wrong is saved, but this is the ordinary way to enter a fortnight.

### Bug 3: a clerk can undo a confirmation with no warning
**Input.** The clerk has Ann's year open, clicks 7 April and chooses Sick. His connection drops, and his screen stops following changes. Ann confirms her year. He presses "Save 1 day", and the connection comes back.

**Right answer.** He's warned before it's saved, or the save is refused. NOTES.md says that when payroll changes a confirmed day, "The clerk is warned first, whether she's saving a record or clearing one", and that a record from a screen that's out of date is refused.

**What it did.** It saved the record with no warning, and her year went from confirmed to "To confirm again". "Clear 1 day" does the same, without its question. With a good connection, it happens if he saves within about a second of her Confirm. Both of them are shown the changed day afterwards.

### For the owner to decide
These were seen too, and follow on from the nine above.

10. **Someone who has left goes on working.** Bo lives in France, and his usual week for all of 2027 has Fridays there. He's disabled on 9 January 2027. The team's list has him as "Left" and "France 52/34 · Over", and his year says that the limit is crossed on 3 September. That stays until a clerk records "Not employed" for the rest of the year, which nothing suggests. Should the days after he left be pointed out?
11. **A line of disagreement can only be reviewed as a whole.** Ann says France for 2 to 13 March, and payroll says Luxembourg. If she's right about one week and payroll about the other, the clerk has no way to count that, short of changing payroll's records. Should he be able to review part of a line?
12. **People says "invited" when the link can't work.** That's so once the week is up, if the relay refused the address, or if the invitee was disabled and enabled again. None of them is marked "needs a new invitation". Should they be?
13. **A mistyped address can't be corrected.** The clerk invites Ann at a wrong address, and records her leave and her home. Inviting the right one gives a second Ann with neither, so they have to be entered again. Should an invitation's address be editable?
14. **Two things outlast an upgrade.** As README.md warns, an admin's invitation from the first version still works after she's disabled, and its holder became an admin. Also, a form that was open during the upgrade saved leave on Ann's day off, by the old rule. Is either worth closing?
