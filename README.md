# Sender Warm-Up Log

Mail providers such as Gmail distrust a new sender, so a team that moves a newsletter to a new
address has to raise the volume gradually. This page is that team's daily log. For each provider, it
decides whether the next day's volume should rise, hold or fall, and says why. It leaves the rest of
the mail on the old address, and forecasts when the move will be complete.

The page has no server, and keeps its log in the browser. It's written in Stet, whose pages are
experimental, and it has only been tried in Chromium.

## Starting it

Run the first of these in this folder, and open the address that it prints. The first visit shows a
made-up warm-up to play with.

    stet run --watch    # serves the page
    stet test           # runs the tests, of which a few need Chromium
    stet prove          # proves the claims
    stet release        # writes the site to site/dist

## A morning's job

Each morning you log the last mailing, add any complaints that came late, and send what the plan
says. This example gives the same figures on any date.

1. Choose **Start your own**. Give news@new.example and news@old.example as the addresses, yesterday
   as the first day, and 2,000 as the starting volume. Give Gmail 20,000 messages a day and Yahoo
   10,000, and choose **Begin**.
2. Choose **Log a day**, which opens on yesterday. Type or paste these figures, and choose **Save
   day**.

   | | Sent | Delayed | Bounced | Complaints |
   |-|-|-|-|-|
   | Gmail | 2,000 | 20 | 10 | 0 |
   | Yahoo | 2,000 | 20 | 100 | 0 |

3. Read today's plan under **Allowances**. Gmail was within its limits, so it's Rise to 3,000. Yahoo
   bounced 5% against a limit of 2%, so it's Fall to 1,000. That makes 4,000 from the new address
   and 26,000 from the old, or 30,000 in all. Completion is in 10 days.
4. Choose **Late complaints**, and add 3 about yesterday's mail to Gmail. That's over the limit, but
   could be chance, so Gmail is now Hold at 2,000. The split is 3,000 and 27,000, and completion
   stays.
5. Choose **Copy plan**, which makes a message for whoever sends the mail.

**Keep logging for as long as you use the plan, even after completion.** Mail that isn't logged
looks like silence, so the page would hold, and then cut, a provider that's still getting mail.

**Change total** is for a mailing that isn't the usual size. **Calendar** says when mail goes, and
lists the forecast's days. **Trends** charts each provider, and the arrow keys go through a chart's
days. **Log** has every figure, and is where you correct one. **Settings** has the limits, the
providers, backups and a CSV export. Undo goes back 50 changes, until the page is reloaded or
another tab saves.

## How it decides

The numbers here are defaults, which the team can change.

### Rise, hold or fall

A provider's *allowance* is the most that the new address may send it in a day. It begins at the
starting volume, and is never above the provider's whole list. The page labels it Start, Rise, Hold
or Fall, or Moved once the whole list has been allowed and all is well. It rests on three ideas.

- The *judged days* are the last 5 on which that provider was sent mail, so a pause doesn't wash out
  a bad day. Any before those is an *older day*. Each provider is judged by itself, against limits
  of 0.10% for complaints, 2% for bounces and 5% for delays. A late complaint counts against the day
  its message was sent.
- The *level reached* is the last allowance, or the largest volume of a judged day if that's less. A
  hold keeps it, a rise builds on it, and a cut is never above it. A day's *volume* is what was both
  sent and allowed, though its rates and its sample count all that was sent.
- A count is *clearly over* if it's more than e + 2√e + 1, where e is what a sender right at the
  limit would expect. So a small sample can turn a cut into a hold, but never into a rise.

The first row that fits decides, except that of several cuts, the deepest is made. A cut leaves at
least one message.

| What the days show | The next allowance |
|-|-|
| A judged day is clearly over a limit. | It's half of that day's volume, so a bad day is paid for once. |
| The judged days are clearly over when added up. | It's half of the lowest volume at which the days that are no larger are clearly over by themselves. |
| There's a *flood*: the late complaints that came on one date about one older day are clearly over by themselves. | It's half of the allowance of the last day logged before that date, until a day after that date is logged. |
| A judged day is over, but it could be chance. | It holds. |
| An older day is over on complaints, and more have just come. | It holds until a day after their arrival is logged. |
| Complaints are heading over, given those still to come. | It holds. |
| All is well, in fewer than 1,000 messages. | It rises by 25%. |
| All is well. | It rises by 50%. |

The share of a day's complaints that's still to come shrinks each day, as in 40%, 16% and 6%, up to
the day before the one being planned or logged. Trends, Log and the CSV file go by the plan's day.
The 1,000 is the smallest sample in which one bad message is within the strictest limit.

### The plan and the forecast

The *plan* is for the first sending day that's after the log and isn't past, or with nothing logged,
no earlier than the warm-up's first day. So if mail goes daily and you log yesterday, the plan is
for today. A plan for later than tomorrow says to check again that morning, since late complaints
can lower it.

The *forecast* begins with the plan, and assumes a clean mailing on every sending day, so it's a
best case. *Completion* is the first day on which every whole list is allowed. The forecast foresees
what a coming break costs, but doesn't look past completion. Its figures show whole, for totals
under a million, in any window from 390 pixels wide.

The *flawless run* begins on the first day logged, and follows the weekdays and breaks, without the
special mailings. The days lost against it are days of the year, and not just sending days.

### What the log keeps

A day's allowance is worked out when it's logged, and is then kept. It goes by the earlier days, the
complaints that had come by its date, and the lists and limits as they are then. So it matches that
morning's plan unless one of those has changed.

A correction keeps the day's allowance and its late complaints. Its Complaints is the figure that
was logged, and the form says how many late ones each provider has on top. Changing a real warm-up's
new address keeps its allowances, so that a typo can be mended, and the form says that a different
sender needs a new warm-up. Giving the example another new address empties its log.

### The calendar

A *sending day* is a special mailing's date, or one of the weekdays that isn't in a break. The plan,
the forecast, completion and "It can rise again on" use only those, but mail that was sent off the
calendar can be logged, and counts like any other.

- Setup asks for at least one weekday, and has all seven by default.
- A *break* includes its first and last dates, and is at most 366 days. Breaks may overlap or be
  past.
- A *special mailing* is a date with its own total, which may be past, or up to this date next year.
  Adding another for that date replaces it. **Change total** makes one too, so that day's mail still
  goes if a break is added over it.
- If the first sending day after the log is past, a notice says that it isn't logged, and Log a day
  opens on it. Otherwise that form opens on today. Its "Next allowance" is for the sending day that
  would be planned next, and is blank for a date that's more than a year ahead.

### Finishing a list

A *sliver* is 5% or less of a provider's own usual list, whatever a special mailing's total is. If
the starting volume, a half step or a step, even from an unused allowance, would leave just a sliver
on the old address, the whole list is allowed, and the reason says how many messages were added. So
a step to 20,250 finishes a list of up to 21,315. Exactly 5% counts, nothing is rounded, and it
isn't a setting.

A hold, a cut or a silence never finishes a list, even if it leaves just one message. Everything
that shows, forecasts or stores a new allowance follows this rule.

### Silence

A provider's *gap* is the days from its own last logged mail to the day being planned or logged.
Beyond the *longest gap*, which is 14 days and may be 7 to 90, it's *silent*. It then has a ceiling,
and is never Rise or Moved. One with nothing logged isn't silent.

| The gap | The ceiling |
|-|-|
| 15 to 28 days | The level reached |
| 29 to 42 days | Half of that, rounded down |
| 43 to 56 days | Half again, and so on |

These cuts stop at the starting volume, or the level reached if that's less. The lower of the
ceiling and the first table's allowance wins, so cuts don't stack. On a tie, any trouble gives the
reason. A silence's reason gives the gap and any number that was cut. Calendar names each silent
provider on each of the forecast's days, whatever gives the reason, and whether it holds or cuts.

The longest gap is one of the team's limits, so it goes on to their next warm-up. The calendar
doesn't.

### What could trip you up

- Complaints that are typed as a correction to a day that's no longer judged bring no cut, so add
  them under Late complaints.
- Catching up newest first costs volume, since each day keeps the allowance that it was logged with.
- One small mailing doesn't lower the level reached, but five in a row do, and the page still calls
  that Hold.
- One tiny mailing that's clearly over can undo a whole move, as 3 bounces in 20 messages cut it to
  10.
- After a small mailing that's only just over, the hold can be far more than that mailing was.
- One logged message ends a silence, and the next step builds on what the silence allowed.
- Complaints about an older day that would cut if they came all at once may only hold if they're
  entered over several dates.
- "Completed" means that every whole list was allowed, and not that it was sent.
- Changing a list can move the completion date, even after the move.
- The flawless run takes today's weekdays for the past too, so choosing fewer can hide the days
  lost.
- "Fill in Sent as planned" and Log's "too many" can differ from that morning's plan, if complaints
  came that afternoon, or a list or a limit changed before the day was logged.
- A day with a mistyped past year can be accepted, and Log shows it without its year.
- Copy plan leaves out the notice that a day isn't logged.
- A break or a total that was tried on the example stays when it's given your own new address.

### Rare cases

**A flood is paid for once.** Complaints are taken to come before the mail of their date. If they
came while their day was still judged, and that date's allowance fell to that day's cut or below,
they count as paid for, even if a silence or other trouble made it fall. They then only hold the
volume once the day is no longer judged.

**No form or question erases what another tab saved after it was opened.** It changes nothing and
says why, and starting over then works as usual. Begin and Replace are refused if another tab has
saved anything at all. Any other form is refused only if it would undo or erase that tab's work, or
the new address is no longer the same. A browser can't lock its storage, so of two saves within a
few milliseconds, one can still be lost.

**Dates have limits.** Setup takes a first day within 366 days of today, and a backup's can be 367
days ahead. A day can be logged from 366 days before the first day, up to today.

**The page goes by the clock's date at the moment** that it opens a form, saves, restores, downloads
or copies the plan. Left alone, it can show the old date for up to a minute, after midnight or after
the computer wakes. A late complaint is dated today, or on its provider's last logged day if that's
later. To *redate* one is to give it that date afresh.

**A clock that was ahead** can leave days or complaints that are later than tomorrow.

- Such a day is never moved or deleted unasked, and the plan is for a day after it. A notice gives
  the earliest and how many there are, and Log shows their years.
- Such a complaint is redated on the page at once, and stored with the next change. Until then it
  moves on with each new day, so a day that's logged the next morning can be stored without the cut
  that its plan had.
- While the log has such a day, no complaint is redated, since it may be today's clock that's wrong.
  The forecast then runs on to the complaint's date, which is slow if that's decades away.
- A clock that's behind goes unnoticed if no logged day is later than its tomorrow. Saving then
  redates the complaints that are, and they can cut again.

**Restoring a backup,** like Begin, asks first only if a real warm-up has a logged day.

- It redates the complaints that are dated tomorrow, as another time zone's can be. Nothing else
  does, so one can stay dated tomorrow if a laptop moves to a zone that's behind, or if the logged
  day whose date it took is deleted. Today's plan then counts it, but today's stored allowance
  doesn't, and the volume can rise during a flood.
- It's refused if it has a complaint or a day that's later than tomorrow. The refusal gives such a
  day's date.
- Its allowances are taken on trust, since the limits that set them may have changed. An inflated
  one can soften a flood's cut. But it can't lift a provider that's over a limit above what was sent
  on a judged day, or any other more than a step and a sliver above that.

**Older logs and backups** have all seven weekdays and no breaks, and their totals are special
mailings. One that left a sliver keeps that allowance, so it may be a sending day behind the
flawless run.

## What is proved, and what is only tested

The proofs hold for every log and every setting. They trust the device's clock, and don't rule out a
crash or a hang.

### Proved of the plan

- **Volume never rises above the level reached for a provider that's over a limit or silent,**
  whatever the others did. *Over a limit* means that a judged rate is over, by however little, or
  that an older day is over on complaints and has just had more.
- **The old and new addresses add up exactly to the day's total,** overall and for each provider,
  and neither is negative. The total is that day's own, or else the usual one. Each provider's part
  is within one message of its usual proportion, and the new address takes as much of that as is
  allowed.
- **Each allowance is just what the two tables and the rule for slivers give,** up to the whole
  list. A Start or a Rise never leaves just a sliver. Finishing a list adds at most 5% of it, and
  the number reported is exact.
- Rise means more than was last allowed, and Fall means less than both the level reached and the
  whole list. Moved, or a reason that says all is well, is never given when either table calls for a
  hold or a cut.
- The plan is for the day described above, and goes by the whole log. The forecast has only sending
  days, and skips none. Unless the plan allows every whole list, completion is the forecast's first
  day that does.

Three rules compare two plans that have the same list, starting volume and limits.

- **No calendar and no wait earns more.** On a day when a provider is silent or over a limit, it
  gets no more than the same log gives for any earlier day.
- **Bad news never earns more in the next plan,** whichever logged day gets more complaints, bounces
  or delays. On rare occasions it can in a later plan, since one cut can count as paying for a flood
  too.
- **A batch of late complaints cuts once, and so does a silence.** After a provider has sent all of
  an allowance that fell, the next is no lower, unless the judged days call for a cut, newer
  complaints have come, or there's a new gap of more than twice the longest. So a batch about a day
  that's still judged can cut again when the days are added up.

These are proved separately, in case the tables have a mistake. They apply after the first day, up
to the whole list.

- An allowance is at most one step, rounded up, above the level reached, unless it finishes a list.
- A judged day that's more than two messages past twice its limit always brings the full cut, or a
  fall to one message. So does one report of that many complaints about any day, if it came after
  the last day logged.
- A provider that used its allowance does rise if it isn't silent or over a limit, and its
  complaints leave room for the share that comes late.
- A gap of more than twice the longest can cut as far as the starting volume, but no further.
  Without one, only a cut goes below the level reached, and never more than one cut, rounded down,
  below the smallest judged day. There's no cut while every judged rate is within its limit, unless
  one date's fresh complaints about an older day are over by themselves.

### Proved of the log

- **A late complaint is added once, to the day that its message was sent,** and changes nothing
  else. It's refused only if that provider has no such day, or the day would have more complaints
  than messages. Taking one back removes just it.
- A day is stored with each provider's own figures, and with the allowance and late complaints
  described above, even after a restore from another time zone. It's refused only if it names an
  unknown provider, or would have more complaints than messages, and then none of it is kept.
- Changing a day or a provider changes no other, and a changed provider keeps its history. A
  provider can have any free name, and any but the last can be removed.
- Changing the calendar or a real warm-up's addresses changes nothing else. Giving the example
  another new address empties its log.
- The log waits for the first sending day after it, and its days in the future are just those after
  tomorrow.
- Reading a backup alters only the dates of complaints after today. Redating for a wrong clock
  alters only those after tomorrow, and none while the log has a day in the future.
- In the day's form, each cell becomes its own figure, a valid line with mail is accepted, and a
  blank never counts as 0 on a day with mail.
- Rates are rounded up, so one that's over a limit never looks equal to it.
- The page reads the clock afresh before it saves, restores, copies or downloads anything. That's
  proved on Stet's experimental model of a page.

### Checked as it runs

A saved log or a backup is refused if it has no provider or weekday, two providers of one name, a
break that's backwards or too long, days out of order, or a count above what was sent.

### Only tested

Everything else is only tested. The page tests compare what's shown with answers worked out by hand,
and with two weeks of the same steps taken straight through the rules. After every event they check
that the page's plan is the log's. What's only tested includes these:

- Each form passes on the right provider, day and numbers, with one line for each provider, as the
  proofs assume.
- The forecast ends, and has the right volumes and silences after its first day. "It can rise again
  on", the flawless run, the days lost, and the completion date once the plan allows every whole
  list are right.
- The reasons, notices, previews, charts and tables show the right things for the right day, and the
  forecast fits at every tenth width up to 1,400.
- Typed and pasted numbers, the limits on dates, Undo, storage, the CSV file and writing a backup
  work, and a backup is saved just as it was read.
- No form, question, Undo or Redo erases what another tab has saved.
- The page redates complaints when it should, and goes by the date that it has just read. That's
  tested across midnight, since a test's clock can't jump as it does after a sleep.

## The code

In site/src, rules/ has the decisions, with no views or vars. Begin with allowance.stet, and then
cuts.stet. warmup.stet has all that's saved, and its methods are in warmup/. state.stet saves it,
forms/ changes it, views/ shows it, and two_tabs.stet guards another tab's work. page_helpers.tests
has what the page tests share.

What's proved of an allowance is in promises.stet, decision_table.stet, bad_news.stet, cut_once.stet
and waiting.stet. What's proved of a change to the log is in bookkeeping.stet and warmup/specs.stet.
Those restate the code on purpose, so don't merge them with it.

The page uses Stet's look, data_table, dialog, toasts, tabs, menus, tooltips, list_keys, icons,
uploads and undo. Stet has no part for charts here, so those are plain HTML. It leaves two parts
that might have fitted:

- It leaves **data_table's grid** for the day's form. A grid checks each cell as it's left, but a
  day's cells depend on each other, start out blank and are saved together. The form does use its
  clipboard reader.
- It leaves **combobox,** since the lists to pick from are short enough for a plain select, or seven
  checkboxes.
