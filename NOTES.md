# Notes

## Open questions for the owner
None.

## Rules that always hold
### Who sees and does what
- An **employee** sees her own years, with all that payroll has recorded about them, her homes and the limits. She writes her usual weeks and exceptions, and confirms or reopens her year.
- A **clerk** sees everyone's years, sets the limits, records leave, travel and homes, reviews disagreements, and invites employees.
- An **admin** is a clerk who can also give out roles.
- Nobody joins without an invitation, and a visitor sees nothing.
- Nobody gets in by an invitation that has ended, whether by its link or by a password reset.
- No employee can see another's days or homes.
- Only a clerk adds, changes or removes a home, and nobody does so for themselves.
- Changing someone's homes changes no entry, review, confirmation or limit.
- Only a clerk sets a limit.
- A write to the limits changes nobody's year, and a write to a year changes no limit.
- A clerk has a year of her own like anyone else, but can't keep payroll's records for it or review it.

### The calendar
- An answer about a date beats a usual week, whichever was entered first.
- No date has two usual weeks.
- Saving a usual week changes only the dates that it's saved for, and those of the week that she opened.
- A range of several dates covers a usual day off only if the box is ticked, or if the writer opened one of her own lines from its list, that line has the day, and she has left its dates alone.
- The number on the Save button is the number of days that get the answer.
- The rules about days off make no difference to someone whose usual weeks have none.
- Nobody but the employee changes her usual weeks, her exceptions or her confirmation, even after she has left.
- Nobody but a clerk changes payroll's records or reviews.
- Where an exception and a record differ, both are shown, even after the review.
- A year isn't confirmed until every weekday has exactly one status in the employee's account.
- Her entries don't change while her confirmation stands.
- A confirmation holds the account that the calendar had when she gave it.
- No clerk undoes a confirmation without having been warned.
- Only a real disagreement is reviewed. Unless the employee is disabled, that's only while her confirmation is up to date.

### Homes and limits
- No two of someone's homes begin on one date.
- Each day worked outside Luxembourg counts exactly once against the limit of her home on that date, if it has one. It also counts against the limit of the country where it was worked, but never twice against one limit.
- A disagreement never hides a crossed limit: until it's reviewed, the warning allows for either version being right.
- Nobody is called over a limit unless she is, whichever side is right.
- Nobody is listed as "Within" if a day that they worked abroad has no home, or a home outside Luxembourg with no limit.

## Other rules that a user would notice
- A day has one status: worked in one country, leave, sick, day off, public holiday or not employed. There are no half days.
- Luxembourg's legal holidays are filled in. They beat a usual week, and an exception or a record beats them.
- Payroll's record on a day that only a usual week covers isn't a disagreement, even if it takes her under a limit. It wins, and she sees it before she confirms. If it's wrong, she adds an exception, and then the two disagree.
- A weekend needs no status, but one that's worked is counted.
- A drag on the calendar chooses the days from the press to the release, however long it rests, unless the pointer leaves the calendar.
- A range of dates skips weekends and holidays unless they're asked for, or it has nothing else. Editing days that are already answered keeps the weekend days and holidays that they have, and adds none unless asked.
- A usual day off is a weekday that her usual week for that date gives as "Day off". A public holiday on it goes with the holidays.
- A range also skips her usual days off, for an exception or a record of any status. If it skips any, the form has a box such as "Include 2 usual days off", which starts unticked, and is separate from the one for weekends and holidays. If a skipped day off has an entry of the writer's, the form says that it keeps it.
- A day off that's chosen by itself needs no tick. A range that has days off and no working day, such as a Friday off with its weekend, does.
- Clear removes all the writer's entries in the range, whatever the boxes say.
- In the lists of exceptions, records, disagreements and changed days, a skipped day off doesn't break a line, just as a weekend doesn't. It does break a line of unexplained days.
- A line's dates count as left alone if they're changed and put back. A day off whose entry is changed elsewhere while the line is open is no longer on it.
- A range goes by the usual weeks that its screen shows. Changing a week later changes no exception or record.
- A new usual week takes its dates over from any earlier one, which keeps the rest. Removing it doesn't give them back.
- A usual week may leave a weekday open. Those days are unexplained until they're answered one by one.
- A limit of 34 allows 34 days, and the 35th crosses it. With five days or fewer left, the app says that it's close. Crossing a limit doesn't stop a confirmation.
- Limits belong to one year. A country without one is counted, and never warned about.
- A home is any listed country, including Luxembourg but not "Another country", and a first date from 2000 to 2099. It lasts, across years, until her next one begins. Before the first, she has none.
- A clerk keeps someone's homes from any of her years, even if that's confirmed, or she's only invited or has left. A year shows the homes that she had in it, also in print, and the clerk can ask for the others.
- Limits aren't reduced for part of a year. A home in Luxembourg, or without a limit that year, adds nothing.
- A day in dispute counts against a limit straight away if both versions would. If just one would, it's in dispute for that limit.
- Everything about a limit goes by the count against it: the tile, the warnings, the crossing date, the figure by the employee's account, what she's asked to confirm, and the team's badges, filter and "Over a limit". Where the days worked in that country differ, the tile and the question before confirming give those too.
- If days that were, or may have been, worked abroad have no home, her year has a notice of how many, and the team's list marks her "Home missing". That's so even in a year with no limits, and doesn't stop a confirmation.
- The team's spreadsheet and the list's "Limits" filter and order go by the worst of someone's totals. In place of "Within" they have "Home missing" if the list marks her so, or else "No limit" if she worked abroad, or may have, while living in a country other than Luxembourg that has no limit that year. "Close" and the warnings are never replaced, and in a year with no limits everyone has "No limit".
- When every date of her year has a home, a country has no tile unless she lived there that year, or one side puts a day in it. A version that lost its review still does.
- The team's "Lives in" has that year's countries in date order, each once.
- After its columns of days worked, the team's spreadsheet has "Lives in", and then one such as "Against France's limit" for each of the year's limits. A year's spreadsheet ends with "Lives in", for that date.
- The total of all days abroad is shown, and never warned about.
- "All days abroad" and the team's "Days abroad" count a day in dispute once if both versions are work abroad, and otherwise leave it out. The days worked in a country leave out every day in dispute.
- A year can be confirmed from 1 December, by Luxembourg's clock, or sooner if it has no working day still to come, as for someone who has left.
- A year is never final. She can always reopen it, and payroll then sees it as in progress.
- If payroll later changes a day that she had no exception for, her confirmation is out of date. The clerk is warned first, whether she's saving a record or clearing one. The employee is shown those days, and confirms again or reopens the year.
- The clerk has the last word on a disagreement, and chooses which version is counted.
- A review applies to the two versions that were reviewed, so if either changes, even in its note, the day is open again. If both are put back exactly as they were, the review applies again, and nobody is asked to look.
- A clerk can change a review, or give it a new reason. That replaces the earlier one, and puts her name on it.
- A save of a usual week, an exception, a record, a review or a limit from a screen that's out of date is refused, and doesn't replace what its sender hasn't seen. On People, the last change wins.
- An edit of a usual week or a home is refused if that's no longer just as it was opened, however often Save is pressed. The form says to open it again.
- Adding, changing or removing a home is refused if its screen missed any change to her homes, even one in another year, or one that was undone.
- A clerk's save or clear is refused if it would undo a confirmation that his screen hadn't seen, even if he was warned of an earlier one. One that undoes no confirmation is saved, whatever Confirm his screen missed.
- A Confirm is refused, and changes nothing, if her account has changed since its screen saw the year, or she has confirmed or reopened it since.
- Inviting an address again, before it has accepted, replaces the name and the role, and keeps payroll's records.
- An invitation that hasn't been accepted ends when its last sender is disabled, or loses the role that it needed. That's a clerk's to invite an employee, and an admin's for the rest. Restoring the sender doesn't bring it back.
- If a sender promotes her own invitee before they accept, the invitation needs an admin's role from then on. Lowering their role doesn't undo that.
- Removing an admin doesn't undo her promotions of people whom someone else invited, even if they haven't accepted yet. An account that accepted her invitation stays too.
- Someone whose invitation has ended keeps payroll's records, and is marked on People as needing a new one. Their link, or one from a password reset, tells them to ask for it. Only an admin can invite a would-be clerk or admin again.
- The team's list and its spreadsheet have every employee and clerk. One who's disabled is in them up to and including the year in which she was last disabled, by Luxembourg's clock. Disabling someone who is disabled already doesn't move that. In later years she's listed, as an admin always is, only if the year has entries about her, which a home isn't. Anyone's year can be opened from People.
- Someone who's disabled is marked "Left" in the list, in its spreadsheet and on her year's screen. The spreadsheet has that in a last column, "Employment", which is only there if someone in it has left.
- A review of a disabled employee's year confirms nothing for her, so the year can stay "In progress" with nothing left to review. If she's enabled again, the mark goes and the reviews stay.
- Withdrawing an invitation deletes what payroll had recorded for that person, including their homes.
- About forty countries are listed. Any other goes under "Another country", which is counted as one.
- Until the end of March the app opens on last year. It has the years 2000 to 2099.
