# Reviews

Each review is as it was written. Since then, bugs 2 to 6 have been fixed, and so have the forecast at 800 pixels
and the correction form's hidden complaints. Bug 1 is a known limit, and a sliver stays under any hold. README.md
has those rules.

## January 9, 2027, at 7a385b1

Three bugs, each seen in the built page in Chromium. Dates are in 2027. Unless a case says otherwise, the
settings are the defaults, there's one provider with a list of 100,000, and days are clean.

**Tried, with nothing found.** 300 random warm-ups (5,210 forecast rows) agreed with a separate model of the
README's tables, on any calendar and limits, with lists of up to 100,000,000. So did the sliver's edge. Also
fine: pasted blocks with blank cells, oddly written limits and years, odd provider names in the forms and
the CSV file, backups that are whole, empty or cut short, and replacing a log and undoing that. Three years
of eight providers take about 2 seconds at most for any step.

### Bugs

**1. More complaints earn more mail, and an earlier completion.**

- Input: begin on February 24 with a starting volume of 13,500. Log 13,500 that day and 12,000 on the 25th.
  On the 26th, add 30 late complaints about the 24th. Log 6,750 on the 26th, 27th and 28th. On March 1, add
  30 more about the 24th, and then log 6,000. The plan for March 2 is Fall to 3,375, with completion on
  March 11. Now do it all again, but on March 1 also add 30 late complaints about February 25.
- Right answer: 3,375 or less. README says that with more complaints "a provider's allowance is the same
  or less". The two runs sent the same mail, and differ only in those 30 complaints.
- It did: Hold at 6,000, with completion on March 9. After a clean 3,375 on March 2 in both runs, the one
  with more complaints gets 9,000, and the other 5,063.

**2. Saving anything while the clock is behind rewrites when complaints came, and old ones cut again.**

- Input: begin on February 17 with a starting volume of 4,000, and log 4,000. On the 18th, add 10 late
  complaints about the 17th. Log each day to the 28th as planned. On March 1 the plan is Rise to 34,173.
  Open the page with the device's clock a year behind, untick Sunday in Calendar, and save. Put the clock
  right, and reload.
- Right answer: still Rise to 34,173, with the complaints arriving on February 18. README says that setting
  the weekdays "changes only that", and that a flood is paid once. These had their cut on February 18.
- It did: Log says "Arrived Feb 28", and the plan is Fall to 7,594, since "Feb 17 has just had 10 late
  complaints". The true date is lost. The page warns of the clock while it's wrong, but says nothing of
  this change. With the clock a month behind, complaints from three dates merged into one new flood.

**3. Setup erases another tab's new warm-up without asking.**

- Input: on the example, open **Start your own** in tab A and fill it in. In tab B, begin a warm-up for
  another address with two providers, and add a break. Log nothing. Choose **Begin** in tab A.
- Right answer: a refusal or a question. README says "A form won't save over what another tab has changed
  since it was opened."
- It did: B's addresses, providers and break were replaced at once, and B's Undo was disabled. Only A's
  Undo brings them back, and nothing tells A that there's anything to bring back.

### For the owner to decide

These follow README's rules, or fall in a gap that it names, but could hurt a user. "The four days" are
4,000, 6,000, 9,000 and 13,500 on February 25 to 28, from a starting volume of 4,000.

- **A provider that's over a limit can be sent far more than last time.** After the four days, log 100 with
  5 bounces. The plan is Hold at 13,500, which is 135 times the mailing that was over.
- **One message ends a silence.** After the four days, April 5 is cut to 6,750. Log a single message that
  day, and April 6 is Rise to 10,125, though nothing near that has gone for five weeks.
- **One batch of late complaints can cut twice, if its day is still judged.** From 4,000, log February 24 to
  28 as 4,000, 6,000, 9,000, 4,000 and 2,000, with 2, 0, 9, 9 and 5 complaints. On March 1, add 23 about
  the 26th. The plan falls to 4,500, and after a clean day of that, to 2,000. Without the batch it holds at 9,000.
- **Updating a list after the move rewrites its completion.** A flawless move of 21,000 ends on February 5.
  On March 1, make the list 21,001: completion is now March 1, "24 days behind a flawless run". Make it
  9,000: "Completed Wed, Feb 3". Real lists change every week.
- **"Completed" doesn't need the list to have been sent.** With a list of 21,000, log just 100 after the four
  days. The page says "Every list has moved", though 13,500 is the most that has gone.
- **"Fill in Sent as planned" may not be that morning's plan.** After the four days, send the planned 20,250
  on March 1, and add 40 complaints about February 28 that afternoon. The next morning it fills in 6,750,
  so a team that trusts it logs the wrong volume. A list that's changed before logging has a like effect: a
  planned 21,000 is marked "too many" once the list is 21,316.
- **Catching up newest first costs volume.** Log the four days from the 28th backward, and the plan is 6,000
  in place of 20,250, since each day keeps the allowance that it was logged with.
- **A sliver stays under any hold,** which is README's open question. With a list of 14,000 and 9 complaints
  on the last of the four days, which is within the limit, 500 stay on the old address.
- At 800 pixels wide, Calendar's forecast shows a Total of 151,000 as "15" until it's scrolled sideways.

## January 9, 2027, a second review, at cf52b79

Three more bugs, each seen in the built page in Chromium, and numbered on from those above. The defaults are
as above. "The six days" are the four days' volumes and then 20,250 and 30,375, on February 23 to 28, from a
starting volume of 4,000.

**Tried, with nothing found.** Real keys in the date fields, real pastes, Escape over and over, a held Enter,
and double clicks and taps on Save at phone and laptop sizes. Full storage, a saved log that's cut short, a
killed browser, and Undo in a tab that missed another's save. Counts of 100,000,000 on all of 14 judged days,
five other browser languages, Log's search, and a forecast that shrinks while its third page is open. With
the slowest rise and a late report on nearly every day, a year of 30 providers or three years of eight took
under 3 seconds a step.

### Bugs

**4. After a backup from a time zone that's ahead, a flood's cut isn't stored, and the volume goes up by half.**

- Input: the six days. At 17:00 UTC on March 1, a teammate in Sydney, where it's March 2, adds 30 late
  complaints about February 23 and saves a backup. Restore it in Los Angeles. The plan for March 1 is Fall
  to 15,187. The next morning, log a clean 15,187 for March 1.
- Right answer: March 1 is stored as allowed 15,187, and March 2 is Hold at 15,187, as happens when both
  people are in Los Angeles. README provides for such backups, and says that a day's allowance "matches that
  morning's plan" if nothing has changed since. SPEC says that volume never rises while over a limit.
- It did: the form says "45,563 allowed", and **Fill in Sent as planned** gives 45,563, three times the plan.
  Log keeps that allowance. March 2 is "Fall" to 22,781, which "drops to 50% of 45,563". That's 50% more
  than March 1, while the same flood is still the reason. Calendar forecasts the same, and nothing warns.

**5. Replace erases a different warm-up from the one that it asked about.**

- Input: the four days, in two tabs. In tab A, restore a backup, and leave "Replace the log for
  n@new.example? It has 4 days" unanswered. In tab B, begin a warm-up for another address, and log a day.
  Choose **Replace** in tab A. It's the same if A's question came from **New warm-up**.
- Right answer: a refusal or a new question. README says "A form won't save over what another tab has changed
  since it was opened", and excepts only a warm-up with nothing logged (bug 3).
- It did: B's warm-up and its logged day were replaced, while the question still named the old address. B's
  Undo was disabled. Only A's Undo brings them back, and nothing tells A so.

**6. For up to a minute after a computer wakes, late complaints get the date on which it went to sleep.**

- Input: the six days, with the page open on March 1. Move the clock on three days, which stood in for a real
  sleep. At once, add 30 late complaints about February 23. A minute later, log March 1 to 3 as 45,563,
  68,345 and 100,000.
- Right answer: "Arrived Mar 4", since the clock is right and README says that a late complaint is dated
  today. The plan is then Fall to 50,000, as it is if you wait a minute before adding them.
- It did: "Arrived Mar 1", which stays. All three days are marked "too many", and the plan is Rise to 34,172,
  since "Every rate is within its limit", on the morning that the flood came.

### For the owner to decide

- **One tiny bad mailing undoes a whole move.** With all 100,000 moved, log a test of 20 messages with 3
  bounces. The plan is Fall to 10, and completion goes from February 24 to April 4.
- **Five small mailings do too, and it's called Hold.** After the four days, log a clean 100 on five days.
  The allowance goes from 20,250 to 125, as "Hold".
- **Complaints entered as a correction to an older day do nothing.** After the six days, correct February
  23 to 400 complaints in 4,000. The plan stays Rise to 45,563, and says "Every rate is within its limit".
- **The correction form hides a day's late complaints, so they're easily counted twice.** After the four days,
  add 12 about February 28. Log shows 12, but the form shows 0 and doesn't mention them. Typing 12 there
  makes 24, and Hold at 13,500 becomes Fall to 6,750.
- **Entering complaints promptly avoids a cut.** After the six days, with mail only on Thursdays, add 9 about
  February 23 on each of March 1, 2 and 3. March 4 is Hold at 30,375. All 27 on March 3 make it Fall to 15,187.
- **Fewer weekdays can hide the days lost.** In that case the cut moves completion from March 25 to April 8,
  and the page still says "No days lost", since the flawless run takes today's weekdays for the past too.
- **A mistyped year is hard to find.** After the four days, log March 1 as 2026. It's accepted, Log shows it
  as "Sun, Mar 1" with no year, and the move is "368 days behind a flawless run".
- **Copy plan leaves out the "isn't logged" warning,** so whoever sends the mail can get a Rise that rests on
  a log that's days behind.
- A break or a total that was tried on the example stays when it's given the team's own address, though the
  form says only that the providers and limits do.
