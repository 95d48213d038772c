# Thirty Years of Tank

A web page that runs decades of daily rain through a household's roof and water tank, so that a
sales agent can show a family honestly what a bigger tank would buy. It has no server, and keeps
what's entered in the browser. It's written in Stet, whose pages are experimental.

    stet run --watch    # serves it at http://127.0.0.1:8080, and needs Node 22.15 or later
    stet test           # runs the tests, some of them in Chromium
    stet prove          # proves the claims
    stet release        # writes the site to site/dist

## Using it

1. Enter the roof, the daily use in term time and in the holidays, and the holidays' dates.
2. Choose made-up rain, or paste a record of up to 100 years. Each line is a date and its
   millimeters, or just the millimeters. Year, month and day may also be in columns of their own.
3. Compare up to six sizes. Drag the chart to move, and pinch, double-click or use its buttons to
   zoom from decades to a week. Point at a day, or use the arrow keys, to see each tank on that day.
4. Below the chart are what each size buys, the drought that sets the size, whether more roof would
   help more than more tank, every dry spell, and the water account. Print gives the family a copy.

## The rules that it keeps

These are proved, for any days and any sizes. The claims are in site/src/rules.

- **Starting water plus water collected equals use, spill and what remains,** in whole liters, on
  each day and over any run of days (tank.stet, ledger.stet).
- **A larger tank never has more empty days,** and is never shorter of water on any day, given the
  same days and the same kind of start (tank.stet). Nor does a larger roof give more empty days
  (household.stet).
- **A size is sufficient just when it never fails in the record** (tank.stet).
- **The size that's named is exact.** Every tank that large or larger is sufficient, and no smaller
  one is. If none is named, no tank of up to 1,000,000 liters is sufficient (verdict.stet).
- **No stretch of days demands more storage than the drought that's found** (drought.stet).
- **The empty runs and spills are just the marked days,** with none dropped or added (spells.stet).
  Which days are marked is only tested.
- **Given the three counts of empty days, roof or tank is recommended just when it leaves fewer than
  the other and than doing nothing.** The roof that's found for a number of empty days is the least
  that reaches it (advice.stet). Which roof, tank and number the page asks about is only tested.

The rest is only tested: reading a paste, making up rain, placing the holidays, the totals in "What
each size buys", the warnings, and all that the page writes and draws. Page tests read the figures
and the paths back, and compare them with a twenty-day example that was worked out by hand
(site/src/helpers.tests). Zooming by Ctrl and the wheel isn't tested, since a page test can't do
it, and nor is printing.

## What it decides for itself

- Each day, rain comes first, the excess spills, and then the family draws. The other order would
  make a tank look a little larger than it is. A day's catch is rounded down to whole liters.
- An empty day is one on which the family gets less than it needs. Ending a day at exactly zero
  isn't one. Nobody rations, and nothing leaks.
- Tanks start full, or all start empty. The page warns if the size named relies on that first
  filling, if the roof collects less than is used, if the record is under ten years, and if it ends
  on the drought's last day.
- A day with no reading counts as dry, and the page says how many there are. A line that can't be
  read stops the paste, apart from headings before the first day. Dates are read day first, unless
  they begin with the year.
- Made-up rain follows rough monthly averages for five Kenyan towns, and isn't fitted to their
  records. It's dated "year 1" to "year 30", so that nobody takes its droughts for real ones.
- Roof and tank are compared by empty days, and not by price: the next size listed, or double the
  largest, against the roof that the family could add.
- Holidays fall on the same dates each year, and a day in two of them counts once.

## The code

site/src/rules has the rules, with no vars or views. plan.stet, rain_source.stet and focus.stet hold
what's been entered, results.stet derives the rest, and site/src/views draws it.

The page uses Stet's look, data_table, dialog, toasts, uploads, icons, range_slider, gestures and
zoomable's buttons. It leaves out these parts:

- extra/zoomable's frame magnifies a picture both ways, and this chart has to zoom only in time and
  be drawn again. It uses extra/gestures in its place.
- widgets/tooltips describes an element, and a day in the chart isn't one. A line above the chart
  reads off the day, which also suits touch and keys.
- widgets/tabs shows one panel at a time. The chosen size applies to several sections at once, so
  it's a row of buttons.
