# Sender Warm-Up Log

A daily log for a new email sending address. For each receiving provider, it decides whether the next
day's volume should rise, hold or fall, and says why. It leaves the rest of the mail on the old
address, and forecasts when the move will be complete.

It's a page with no server, and keeps its log in the browser. It's written in Stet, whose pages are
experimental, and it has only been tried in Chromium.

## Using it

The first visit shows an example to play with. Choose **Start your own**, and then each morning:

1. **Log a day.** Type or paste what was sent, delayed, bounced and complained about at each provider.
2. Add any **Late complaints** about earlier mail.
3. Send what **Allowances** says. **Copy plan** makes that a message for whoever does the sending, and
   **Change total** is for a mailing that isn't the usual size.

**Trends** charts each provider. **Log** has every figure, and is where you correct one. **Settings**
has the limits, the providers, backups and a CSV export. Undo goes back 50 changes, until the page is
reloaded or another tab saves.

    stet run --watch    # serves the page
    stet test           # runs the tests, of which two need Chromium
    stet prove          # proves the claims
    stet release        # writes the site to site/dist

## How it decides

The brief leaves these choices open. The numbers are defaults, which the team can change.

Each provider is judged by itself, on its last 5 sending days, so a pause doesn't wash out a bad day.
The limits are 0.10% for complaints, 2% for bounces and 5% for delays, as shares of what was sent. The
first row that fits decides.

| What the days show | The next allowance |
|-|-|
| A day is clearly over a limit | Half of that day's volume, but at least one message. It's measured from the bad day, so it's paid once |
| The days are clearly over when added up | Half of the largest day that was over |
| A day is over, but it could be chance | Holds |
| An older day is over on complaints, and more have just come | Holds until a day after their arrival is logged |
| Complaints are heading over, given that 40% come late | Holds |
| All is well, in fewer than 1,000 messages | Rises by 25% |
| All is well | Rises by 50%, as far as the whole list |

- *Clearly over* means more than e + 2√e + 1, where e is the count that a sender right at the limit
  would expect. A small sample can turn a cut into a hold, but never into a rise.
- The share of complaints that's still to come shrinks each day, as in 40%, 16% and 6%.
- 1,000 is the smallest sample in which one bad message is within the strictest limit.
- A hold or a cut is never more than was last sent or last allowed. A rise builds on the last
  allowance, or on the most that was sent on a judged day if that's less.
- "Tomorrow" is the day after the last one logged, and is never in the past. So if you log yesterday
  this morning, the plan is for today.
- The completion date is the first on which every whole list is allowed. It assumes that mail goes
  every day and that every day from here is clean, so it's a best case.

## The rules that it keeps

These are proved for every log and every setting, in site/src/rules, for calls that return.

- **Volume never rises for a provider that's over a limit.** If any rate on any of its judged days is
  over, by however little, it gets no more than it was last sent or last allowed, whatever the other
  providers did. So does one with an older day that's over on complaints and has just had more.
- **A late complaint counts against the day its message was sent.** It's added to that day of that
  provider, and no other day or provider changes. A day never has more complaints than messages.
- **The old and new addresses add up exactly to the day's total,** overall and for each provider, and
  neither is negative. Looking up the day's total, and sharing an unusual one in fair proportions, are
  only tested.
- After the first day, an allowance is at most one step, rounded up, above the last allowance and above
  something that was really sent on a judged day.
- A judged day that's more than two messages past twice its limit always brings the full cut, or a
  fall to one message.
- A provider that used its allowance, and has had no trouble on its judged days and no fresh late
  complaint, does rise, until it has its whole list.
- Rates are rounded up, so one that's over a limit never looks equal to it.

The rest is only tested: the exact line between chance and a cut, the allowance for complaints still
to come, the size of a rise, the Rise, Hold and Fall labels, the completion date, logging and
correcting a day, and all of the forms, charts, storage and files. The page tests read the figures and
charts back, and compare them with answers worked out by hand.

## The code

In site/src, rules/ has the decisions, with no views or vars. Begin with promises.stet and
allowance.stet. state.stet saves the log, forms/ changes it and views/ shows it.

The page uses Stet's look, data_table, dialog, toasts, tabs, menus, tooltips, icons, uploads and undo.
It leaves two parts that might have fitted:

- **data_table's grid,** for the day's form. A grid checks each cell as it's left, but a day's cells
  depend on each other, start out blank and are saved together. The form does use its clipboard reader.
- **combobox,** since the lists to pick from are short enough for a plain select.

Stet has no part for charts here, so those are plain HTML.
