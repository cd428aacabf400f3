# Notes

## Open questions for the owner
- Should the stop before a Confirm lapse? You want her stopped once after payroll has changed her account while her year was open. Today she isn't if she saves an exception or a usual week once her page has shown the change for ten minutes. That comes from Stet's `deciding_on`, and is left as it is, since no behavior was to change.

## Rules that always hold
### Who sees and does what
- Nobody joins without an invitation, or by one that has ended, whether through its link or a password reset. A visitor sees nothing.
- An **employee** sees the limits, her homes and her own years, with all that payroll has recorded in them, and never another's days or homes. Only she changes her usual weeks, her exceptions and her confirmation, even after she has left.
- A **clerk** sees everyone's years, and invites employees. Only a clerk changes the limits, or anyone's records, reviews and homes, and never his own. In his own year, he's an employee like any other.
- An **admin** is a clerk who can also give out roles.
- A write to a year, to the limits or to someone's homes changes neither of the other two.

### The calendar
- An answer about a date beats a usual week, whichever was entered first.
- No date has two usual weeks. Saving one changes only the dates that it's saved for, and those of the week that she opened.
- A range of several dates covers a usual day off only if its box is ticked, or if the writer opened one of her own lines from its list, that line has the day, and she has left its dates alone.
- The number on the Save button is the number of days that get the answer.
- Where an exception and a record differ, both are shown, even after the review.

### Confirming and reviewing
- A year isn't confirmed until every weekday has exactly one status in the employee's account.
- A confirmation holds the account that the calendar had when she gave it, and her entries don't change while it stands.
- No clerk undoes a confirmation without having been warned of that very one.
- Only a real disagreement is reviewed. Unless the employee is disabled, that's only while her confirmation is up to date.

### Homes and limits
- No two of someone's homes begin on one date.
- Each day worked outside Luxembourg counts exactly once against the limit of her home on that date, if it has one. It also counts against the limit of the country where it was worked, but never twice against one limit.
- A disagreement never hides a crossed limit: until it's reviewed, the warning allows for either version being right.
- Nobody is called over a limit unless she is, whichever side is right.
- Nobody is listed as "Within" if a day that they worked abroad has no home, or a home outside Luxembourg with no limit.

## Other rules that a user would notice
### Days and usual weeks
- The app has the years 2000 to 2099. Until the end of March, it opens on last year.
- A day has one status: worked in one country, leave, sick, day off, public holiday or not employed. There are no half days. A weekend needs no status, but one that's worked is counted.
- About forty countries are listed. Any other goes under "Another country", which is counted as one.
- Luxembourg's legal holidays are filled in. They beat a usual week, and an exception or a record beats them.
- Adding, changing or removing a usual week changes no exception or record, and removing one doesn't give its dates back to an earlier one.
- A usual week may leave a weekday open. Those days are unexplained until they're answered one by one.

### Ranges and lines
- A drag on the calendar chooses the days from the press to the release, however long it rests, unless the pointer leaves the calendar.
- A usual day off is a weekday that her usual week for that date gives as "Day off". A range skips those whoever enters it, and whatever its status. Their box is separate from the one for weekends and holidays, and each starts unticked and is only there if it would add a day.
- A range that has days off and no working day, such as a Friday off with its weekend, covers nothing until a box is ticked.
- If a skipped day off has an entry of the writer's, the form says that it keeps it. A line's dates count as left alone if they're changed and put back, and a day off whose entry is changed elsewhere while the line is open is no longer on it.
- Clear removes all the writer's entries in the range, whatever the boxes say.
- In the lists of exceptions, records, disagreements and changed days, a skipped day off doesn't break a line, just as a weekend doesn't. It does break a line of unexplained days.

### Confirming and reviewing
- A year can be confirmed from 1 December, by Luxembourg's clock, or sooner if it has no working day still to come, as for someone who has left. Neither a crossed limit nor a missing home stops that.
- A year is never final. She can always reopen it, and payroll then sees it as in progress.
- Saving or clearing a record undoes her confirmation if it changes a day that she had no exception for. She's shown those days, and confirms again or reopens the year.
- Payroll's record on a day that only a usual week covers isn't a disagreement, even if it takes her under a limit. It wins, and she sees it before she confirms. If it's wrong, she adds an exception, and then the two disagree.
- The clerk has the last word on a disagreement, and chooses which version is counted. Changing a review, or giving it a new reason, replaces it and puts that clerk's name on it.
- A review applies to the two versions that were reviewed, so if either changes, even in its note, the day is open again. If both are put back exactly as they were, the review applies again, and nobody is asked to look.

### Screens that are out of date
- A save from a screen that's out of date is refused, and doesn't replace what its sender hasn't seen. That goes for usual weeks, exceptions, records, reviews, limits and homes, but on People the last change wins. A screen is also out of date:
  - for a Confirm, if her account has changed since, or she has confirmed or reopened the year;
  - for a record that undoes a confirmation, if it hadn't seen that one. A record that undoes none is saved, whatever Confirm its screen missed;
  - for a home, if it missed any change to her homes, even one in another year, or one that was undone.
- Her next Confirm is also stopped, once, if her account changed while the year was open in that window, even if the page already shows the change. That goes for payroll's records, and for her own entries in another window. She isn't stopped for a change:
  - from before she reloaded the page, or left the year and came back;
  - that the page had shown for ten minutes or more when she saved an exception or a usual week there. Waiting alone doesn't end the stop;
  - that took her year from confirmed to "To confirm again".
- An edit of a usual week or a home that's no longer just as it was opened is refused however often Save is pressed, and the form says to open it again. One that's put back exactly counts as unchanged.

### Homes
- A home can be in Luxembourg, and lasts, across years, until her next one begins.
- A clerk keeps someone's homes from any of her years, even if that's confirmed, or she's only invited or has left. A year shows the homes that she had in it, also in print, and the clerk can ask for the others.
- If days that were, or may have been, worked abroad have no home, her year has a notice of how many, and the team's list marks her "Home missing". That's so even in a year with no limits.

### Limits and totals
- A limit of 34 allows 34 days, and the 35th crosses it. With five days or fewer left, the app says that it's close.
- Limits belong to one year, and aren't reduced for part of it. A country without one is counted, and never warned about, and nor is the total of all days abroad. A home in Luxembourg, or without a limit that year, adds nothing.
- Everything about a limit goes by the count against it: the tile, the warnings, the crossing date, the figure by the employee's account, what she's asked to confirm, and the team's badges, filter and "Over a limit". Where the days worked in that country differ, the tile and the question before confirming give those too.
- When every date of her year has a home, a country has no tile unless she lived there that year, or one side puts a day in it. A version that lost its review still does.

### The team's list and the spreadsheets
- The list and its spreadsheet have every employee and clerk. One who's disabled is in them up to and including the year in which she was last disabled, by Luxembourg's clock. Disabling someone who is disabled already doesn't move that. In later years she's listed, as an admin always is, only if the year has entries about her, which a home isn't. Anyone's year can be opened from People.
- "Limits" goes by the worst of someone's totals, in the spreadsheet and in the list's filter and order. In place of "Within" it has "Home missing" if the list marks her so, or else "No limit" if she worked abroad, or may have, while living in a country other than Luxembourg that has no limit that year. "Close" and the warnings are never replaced, and in a year with no limits everyone has "No limit".
- "Lives in" has that year's countries in date order, each once.
- After its columns of days worked, the team's spreadsheet has "Lives in", and then one such as "Against France's limit" for each of the year's limits. A year's spreadsheet ends with "Lives in", for that date.

### Invitations and leavers
- Inviting an address again, before it has accepted, replaces the name and the role.
- An invitation that hasn't been accepted ends when its last sender is disabled, or loses the role that it needed. That's a clerk's to invite an employee, and an admin's for the rest. Restoring the sender doesn't bring it back.
- If a sender promotes her own invitee before they accept, the invitation needs an admin's role from then on. Lowering their role doesn't undo that.
- Removing an admin doesn't undo her promotions of people whom someone else invited, even if they haven't accepted yet. An account that accepted her invitation stays too.
- Someone whose invitation has ended keeps payroll's records, and is marked on People as needing a new one. Their link, or one from a password reset, tells them to ask for it. Only an admin can invite a would-be clerk or admin again.
- Someone who's disabled is marked "Left" in the team's list, in its spreadsheet and on her year's screen. The spreadsheet has that in a last column, "Employment", which is only there if someone in it has left.
- A review of a disabled employee's year confirms nothing for her, so the year can stay "In progress" with nothing left to review. If she's enabled again, the mark goes and the reviews stay.
