# Sender Warm-Up Log

A daily log for a new email sending address. For each receiving provider, it decides whether the next
day's volume should rise, hold or fall, and says why. It leaves the rest of the mail on the old
address, and forecasts when the move will be complete.

It's a page with no server, and keeps its log in the browser. It's written in Stet, whose pages are
experimental, and it has only been tried in Chromium.

## Using it

The first visit shows an example to play with. Choose **Start your own**, and then each morning:

1. **Log a day.** Type or paste what was sent, delayed, bounced and complained about at each provider.
2. Add any **Late complaints** about earlier mail.
3. Send what **Allowances** says. **Copy plan** makes that a message for whoever does the sending, and
   **Change total** is for a mailing that isn't the usual size.

**Calendar** says when mail goes, and lists the forecast's days. **Trends** charts each provider, and the
arrow keys go through a chart's days. **Log** has every figure, and is where you correct one. **Settings**
has the limits, the providers, backups and a CSV export. Undo goes back 50 changes, until the page is
reloaded or another tab saves.

**No form or question erases what another tab saved after it was opened.** It changes nothing, and says
why, and starting over then works as usual. Begin and Replace are refused if another tab has saved anything
at all. Any other form is refused only if it would undo or erase that tab's work, or the new address is
no longer the same.

**Mail that isn't logged looks like silence, even after completion.** So keep logging for as long as you
use the plan, or it will hold, and then cut, a provider that has been getting its mail all along.

    stet run --watch    # serves the page
    stet test           # runs the tests, of which a few need Chromium
    stet prove          # proves the claims
    stet release        # writes the site to site/dist

## How it decides

The brief leaves these choices open. The numbers are defaults, which the team can change.

Each provider is judged by itself, on the last 5 days that it was sent mail, so a pause doesn't wash out a bad day.
The limits are 0.10% for complaints, 2% for bounces and 5% for delays, as shares of what was sent. The
first row that fits decides, except that of several cuts, the deepest is made.

| What the days show | The next allowance |
|-|-|
| A day is clearly over a limit | Half of that day's volume, but at least one message. It's measured from the bad day, so it's paid once |
| The days are clearly over when added up | Half of the lowest volume that shows it: the days no larger than that are clearly over by themselves |
| A *flood*: the late complaints that came on one date about one day that's no longer judged are clearly over by themselves | Half of the allowance of the last day logged before they came, but at least one message. It lasts until a day after their arrival is logged |
| A day is over, but it could be chance | Holds |
| An older day is over on complaints, and more have just come | Holds until a day after their arrival is logged |
| Complaints are heading over, given that 40% come late | Holds |
| All is well, in fewer than 1,000 messages | Rises by 25% |
| All is well | Rises by 50%, as far as the whole list |

- *Clearly over* means more than e + 2√e + 1, where e is the count that a sender right at the limit
  would expect. A small sample can turn a cut into a hold, but never into a rise.
- A day's volume is what was both sent and allowed. Its rates and its sample count all that was sent.
- Opening a form, saving, restoring, downloading and Copy plan go by the clock's date at that moment. A page
  that's left alone can show the old date for up to a minute, after midnight or after the computer wakes.
- A late complaint is dated today, or on the provider's last logged day if that's later, as it can be
  after a backup from another time zone. One that's dated after tomorrow is taken to come of a clock that
  was ahead, and gets that date too. The page shows it at once, and stores it with the next change.
- **While the log has a day later than tomorrow, every complaint keeps its date,** on the page and in what's
  saved, since it may be today's clock that's wrong. That rule has limits:
  - A clock that's behind goes unnoticed if no logged day is later than its tomorrow. Saving then still moves
    the complaints that are, and they can cut again.
  - A complaint from a clock that was ahead stays ahead until the days in the future are deleted or have
    come. The forecast runs on to its date, which is slow if that's decades away.
  - Until something is saved, one that's being put right moves on with each new day. So a day that's logged
    the next morning can be stored without the cut that its plan had.
- When a backup is restored, complaints that are dated tomorrow count as having come today, or on the
  provider's last logged day if that's later. Only a restore does this. So a complaint can stay dated
  tomorrow if a laptop itself moves to a time zone that's behind, or if that last logged day is deleted.
  Today's plan then counts it, but the allowance that's stored for today doesn't, and the volume can rise
  during a flood.
- A correction's Complaints is the figure that was logged. The form says how many late ones each provider has
  that day, which are counted on top.
- Complaints are taken to come before the mail of their date, so a flood is cut from an earlier date's
  allowance.
- A flood is paid once. One that came while its day was judged counts as paid if that date's allowance fell
  to that day's cut or below, whatever made it fall. It then only holds the volume once the day is no longer
  judged. So bad news never earns more in the next plan, but on rare occasions it can in a later one. That's
  a known limit.
- The share of complaints that's still to come shrinks each day, as in 40%, 16% and 6%, up to the day
  before the one being planned or logged. Trends, Log and the CSV file go by the plan's day. A plan for
  later than tomorrow says to check again that morning, since late complaints can lower it.
- 1,000 is the smallest sample in which one bad message is within the strictest limit.
- The *level reached* is the last allowance, or the largest volume of a judged day if that's less. A
  hold keeps it, a rise builds on it, and a cut is never above it. So a small mailing doesn't lower it,
  while a larger day is still judged. The whole list is a ceiling on all three.
- The plan is for the first sending day that's after the last one logged, and isn't in the past. So if
  mail goes daily and you log yesterday this morning, the plan is for today.
- A day's allowance is worked out when it's logged, and is then kept. So complaints entered that
  afternoon, or new limits, can make it differ from that morning's plan.
- A backup's allowances are taken on trust, since the limits that set them may have changed. An inflated
  one can soften a flood's cut. But it can't lift a provider that's over a limit above what was sent on
  a judged day, or any other more than a step and a sliver above that.
- Changing a real warm-up's new address keeps its allowances, so that a typo can be mended. The form
  says that a different sender needs a new warm-up.
- A day that's later than tomorrow was logged while the clock was ahead. It's never moved or deleted
  unasked, and the plan is for a day after it. A notice gives the earliest such day and how many
  there are, and Log shows their years. A backup that has one is refused, with its date.
- The completion date is the first on which every whole list is allowed. It assumes that mail goes
  on every sending day and that each from here is clean, so it's a best case.

### Finishing a list

A *sliver* is 5% or less of a provider's whole list. If a step, a half step or the starting volume would
leave just a sliver on the old address, the whole list is allowed instead. So a step to 20,250 finishes a
list of up to 21,315.

- Exactly 5% counts, and nothing is rounded. It isn't a setting.
- Each provider goes by its own usual list, and not by a special mailing's total.
- A hold, a cut or a silence never finishes a list, even if it leaves just one message on the old address.
  That includes the hold for complaints that are heading over.
- A step from an allowance that wasn't used can finish the list too.
- The reason says how many messages were added.
- The forecast, completion, the flawless run, Copy plan and the forms' previews all follow, and a newly
  logged day stores this allowance. Days that are already logged keep theirs, so an older log that left a
  sliver may now be a sending day behind the flawless run.

### The calendar

A *sending day* is a special mailing's date, or one of the weekdays that isn't in a break. The plan, the
forecast, completion and "It can rise again on" use only those.

- There's at least one weekday, and all seven by default. Setup asks for them.
- A break includes its first and last dates, and is at most 366 days. Breaks may overlap or be past.
- A special mailing is a date with its own total, up to this date next year. It may be past. A date has
  one at most, so adding another replaces it. **Change total** makes one too, and so that day's mail
  still goes if a break is added over it.
- Mail that was sent off the calendar can be logged, and counts like any other.
- The "isn't logged" notice is about the first sending day after the log, if that's past. Log a day
  opens on that day, or else on today. Its "Next allowance" is for the sending day that would be planned
  next, and is blank for a date that's more than a year ahead.
- The flawless run begins on the first day logged, and then follows the weekdays and breaks, without the
  special mailings. Days lost are days of the year, and not just sending days.
- The forecast's figures show whole, for totals under a million, in any window from 390 pixels wide.
- Older logs and backups have all seven weekdays and no breaks, and their totals are special mailings.

### Silence

A provider's *gap* is the days from its own last logged mail to the day being planned or logged. Beyond
the *longest gap*, which is 14 days and may be 7 to 90, it's *silent*. It then has a ceiling, and is never
Rise or Moved. One with nothing logged isn't silent.

| The gap | The ceiling |
|-|-|
| 15 to 28 days | The level reached |
| 29 to 42 days | Half of that, rounded down |
| 43 to 56 days | Half again, and so on |

- These cuts stop at the provider's starting volume, or the level reached if that's less.
- The lower of the ceiling and the first table's allowance wins, so cuts don't stack. On a tie, trouble
  gives the reason, if there's any. A silence's reason gives the gap and any number that was cut.
- A flood is still paid once. If its day was judged when it came, and a silence took that date's
  allowance down to that day's own cut or below, it only holds the volume afterward.
- The forecast foresees what a coming break costs. It ends once every whole list is allowed, so it
  doesn't look at a break after that.
- Calendar marks each of the forecast's days on which a provider is silent, and names the provider. It
  does so whether the silence holds or cuts, and even if trouble gives the reason.
- The longest gap is one of the team's limits, so it goes on to their next warm-up. The calendar doesn't.

## The rules that it keeps

These are proved for every log and every setting, except where a rule says that only part of it is. The
proofs don't rule out a crash or a hang.

**The plan** is the forecast's first day, and is worked out from the whole log as it stands. It's for the
first sending day that's after the log and isn't past. With nothing logged, it's no earlier than the
warm-up's first day.

- **Mail is planned only on sending days, and the forecast skips none.**
- **Volume never rises for a provider that's over a limit,** whatever the other providers did. It gets no
  more than the level reached, though that can be far more than a small last mailing. *Over a limit* means
  that a rate on a judged day is over, by however little, or that an older day is over on complaints and
  has just had more.
- **A silent provider never rises** above the level reached either, and is never Moved.
- **The old and new addresses add up exactly to the day's total,** overall and for each provider, and
  neither is negative. The total is the one set for that day, or else the usual one. Each provider's part
  is within one message of its usual proportion, and the new address takes as much of that as is allowed.
- **Finishing a list adds at most 5% of it, and no allowance is above the whole list.** Nothing is added
  when trouble or silence holds or cuts. The number reported as added is exact.
- A Start or a Rise never leaves just a sliver of the usual list on the old address.
- **Each allowance is just what the two tables and the rule for slivers give.** So a judged day that's
  clearly over always brings at least the full cut from its own volume.
- Rise means more than was last allowed. Fall means less than both the level reached and the whole list.
  Moved, or a reason that says all is well, is never given when either table calls for a hold or a cut.
- If the plan doesn't yet allow every whole list, the completion date is the forecast's first day that does.

Three rules compare one plan with another. They're proved with the same list, starting volume and limits
for both.

- **No calendar and no wait earns more for a provider that's silent or over a limit.** On a day when it's
  either, it gets no more than the same log gives for any earlier day.
- **Bad news never earns more mail.** This is proved for the next plan only: add complaints, bounces or
  delays to any logged day, and the allowance is the same or less. Once further days are logged it can fail,
  since one cut can count as paying for a flood too.
- **One batch of late complaints cuts the volume once, and so does one silence.** What's proved is that
  after a provider has sent all of an allowance that fell, the next is no lower, unless the judged days call
  for a cut, newer complaints have come, or there's a new gap of more than twice the longest. So a batch
  about a day that's still judged can bring a second cut, when the days are added up.

These are proved separately, in case the tables have a mistake. They apply after the first day, and never
take an allowance above the whole list.

- An allowance is at most one step, rounded up, above the level reached. Only finishing a list goes further.
- A judged day that's more than two messages past twice its limit always brings the full cut, or a fall to
  one message. So does one report of that many complaints about a day of any age, if it came after the last
  day logged.
- A provider that used its allowance does rise if it isn't silent or over a limit, and its complaints leave
  room for the share that comes late.
- A gap of more than twice the longest can cut as far as the starting volume, but no further. Without one:
  - An allowance is never more than one cut, rounded down, below the smallest judged day.
  - Only a cut takes an allowance below the level reached. There's none while every judged rate is within its
    limit, unless one date's fresh complaints about an older day are over by themselves.

**The log.**

- **A late complaint counts against the day its message was sent.** It's added once to that day of that
  provider, and nothing else changes. It's refused only if that provider has no such day, or the day would
  have more complaints than messages. Taking one back removes just it.
- A new day gets each provider's own figures. Its allowance goes by the earlier days, the complaints that
  had come by its date, and the lists and limits as they are when it's logged. So it matches that morning's
  plan if none of those has changed since.
- **That holds after a restore too,** whichever time zone the backup came from. Reading a backup changes
  nothing in it but the dates of the complaints that are dated after today.
- A correction keeps the day's allowance and its late complaints. A day is refused only if it names an
  unknown provider, or would have more complaints than messages, and then none of it is kept.
- Logging, correcting or deleting a day changes no other day. Changing, adding or removing a provider
  changes no other, and one that's changed keeps its history.
- A provider can have any name that's free, and any but the last can be removed.
- **Changing the calendar never changes a logged day.** Setting the weekdays, or adding or removing a
  break or a special mailing, changes only that.
- The day that the log is waiting for is the first sending day after it.
- Giving the example another new address empties its log. Changing a real warm-up's addresses changes
  nothing else.
- In the day's form, each cell becomes its own figure, and a valid line with mail is accepted. A blank never
  counts as 0 on a day with mail.
- The days that count as in the future are just the logged ones after tomorrow.
- Rates are rounded up, so one that's over a limit never looks equal to it.

**The page** reads the clock afresh before it saves, restores, copies or downloads anything. That's proved on
Stet's experimental model of a page. That it then goes by that date, and does so as a form opens, is only
tested, and across midnight, since a test's clock can't jump as it does after a sleep.

**Where the proofs stop.** Otherwise they cover the rules, and not the page that calls them. So it's only
tested that each form passes on the right provider, day and numbers, that a day has one line for each
provider (which the proofs about logging take as given), and that the plan reaches the screen. The
page tests compare what's shown with answers worked out by hand, and with the same two weeks of steps
taken straight through the rules. After every event they check that the page's plan is the log's.

The proofs also trust the device's clock. Along with any change, the page saves a new date for each late
complaint that seems to have come after tomorrow. That's proved to alter nothing but those dates, and nothing
at all while the log has a day later than tomorrow.

These are only tested too:

- The volumes on the forecast's later days, and that it ends. So are "It can rise again on", the
  flawless run and the days lost, and the completion date once the plan allows every whole list.
- Which day and rate a reason names, whether trouble or silence gives it, and all of its wording.
- Calendar's marks for silence. Which providers are silent is proved only for the plan's own day.
- The "isn't logged" notice, the advice to check again, the Calendar tab and its year's limit on a special
  mailing, and that Trends, Log and the forms' previews go by the right day.
- Reading a typed or pasted number, the charts, the log's table, Undo, storage, the CSV file, writing a
  backup, and that the page saves a backup just as it was read.
- The correction form's count of late complaints, and that the forecast fits, at every tenth width up to 1,400.
- That no form, question, Undo or Redo erases what another tab has saved meanwhile. A browser can't lock its
  storage, so of two saves within a few milliseconds, one can still be lost.
- That the page puts right the complaints that were dated while the clock was ahead, leaves them alone while
  there are days in the future, and reports those days.

Checked at run time: there's at least one provider, and no two share a name. There's at least one
weekday, and no break is backwards or too long. A saved log or a backup is refused if it breaks that,
has days out of order, or has a count above what was sent. A backup is also refused if it has a day or a
complaint later than tomorrow.

REVIEWS.md has what two reviews found, as of their dates, and cases that the owner may want to decide.

## The code

In site/src, rules/ has the decisions, with no views or vars. Begin with allowance.stet. What's
proved of it is in promises.stet, decision_table.stet, bad_news.stet, cut_once.stet and waiting.stet,
and what's proved of a change to the log is in bookkeeping.stet. Those restate the code on purpose, so
don't merge them with it. state.stet saves the log, forms/ changes it and views/ shows it.

The page uses Stet's look, data_table, dialog, toasts, tabs, menus, tooltips, list_keys, icons, uploads
and undo. It leaves two parts that might have fitted:

- **data_table's grid,** for the day's form. A grid checks each cell as it's left, but a day's cells
  depend on each other, start out blank and are saved together. The form does use its clipboard reader.
- **combobox,** since the lists to pick from are short enough for a plain select, or seven checkboxes.

Stet has no part for charts here, so those are plain HTML.
