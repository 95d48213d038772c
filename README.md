# Thirty Years of Tank

A web page that runs decades of daily rain through a household's roof and water tank, so that a
sales agent can show a family honestly what a bigger tank would buy. It has no server, and keeps
what's entered in the browser. It's written in Stet, whose pages are experimental.

    stet run --watch    # serves it at http://127.0.0.1:8080, and needs Node 22.15 or later
    stet test           # runs the tests, some of them in Chromium
    stet prove          # proves the claims
    stet release        # writes the site to site/dist

## Using it

1. Enter the roof, the daily use in term time and in the holidays, and the holidays' dates.
2. Choose made-up rain, or paste a record of up to 100 years. Each line is a date and its
   millimeters, or just the millimeters. Year, month and day may also be in columns of their own.
3. Compare up to six sizes, and enter the share of each that's below its tap. Drag the chart to move,
   and pinch, double-click or use its buttons to zoom from decades to a week. Point at a day, or use
   the arrow keys, to see each tank on that day.
4. Enter any prices that are known, and the family's budget. Once a size has a price, the page finds
   the best plan within the budget, and the cheapest that never fails.
5. Below the chart are those plans, what each size buys, the drought that sets the size, whether more
   roof would help more than more tank, any days with no reading, every dry spell, and the water
   account. Print gives the family a copy.

## The rules that it keeps

### Proved

These hold for any rain, any sizes, any share below the tap and any daily use of a liter or more. The
claims are in site/src/rules. Three limits apply to them all:

- They're about the figures that are worked out. What the page then shows is only tested, and no claim
  rules out a crash.
- A tank that starts empty has water up to its tap. Nothing is proved of one that starts drier.
- A day with no reading counts as dry, except in the smaller figure below.

"The size named" is the one that the answer says will get through the record, from the chosen start.

#### Tanks

- **Starting water plus water collected equals use, spill and what remains,** in whole liters, on
  each day and over any run of days (tank.stet, ledger.stet).
- **The family never draws water from below the tap,** and goes short only once the water is down to
  it. The water below the tap is the entered share of the size, rounded down, and a higher tap never
  gives fewer empty days (tank.stet). For a plan, it's that share of the total (plans.stet).
- **A larger tank never has more empty days,** and is never shorter of water on any day, given the
  same days, kind of start and share below the tap (tank.stet). In "What each size buys", no row has
  more empty days or more jerrycans than one above it (summary.stet).
- **A size is sufficient just when it never fails in the record** (tank.stet). The table says so of
  just those sizes, and agrees with the size named. Each row's empty days, days saved, years that it
  runs dry, longest spell and jerrycans are those of its own tank (summary.stet).
- **The empty runs are just the days on which the family goes short, and the spills just those on
  which water is lost.** The runs add up to the empty days that are counted (spells.stet).
- **Each day gets its own rain and its own use.** It's a holiday just when its date is within one,
  and it's counted in the year of its date (daily_water.stet, holidays.stet, rainfall.stet).

#### The answer

- **The size named is exact.** Every tank that large or larger is sufficient, and no smaller one is.
  If none is named, no tank of up to 1,000,000 liters is sufficient (verdict.stet).
- **No stretch of days demands more storage than the drought that's found.** Its sum is what the
  family needs in it, less what's collected after its first day. It takes a tank of the size named
  from brim full to its tap. The size given for it is the least that holds that sum above the tap
  (drought.stet, verdict.stet).
- **The roof is too small just when it collects less than the family needs** over the whole record.
  A tank that lasts even so started full, and ends with less (verdict.stet).
- **Two risks to the size named are found exactly** (verdict.stet). The page warns of them only if the
  roof isn't too small.
  - It counts on a full start: had it started empty, it wouldn't be full as the drought begins, and
    would fail in the drought or later. Failing only before the drought doesn't count.
  - The record ends too soon: the tank is drained to its tap, and rain hasn't refilled it by the end.
- **A larger roof never gives more empty days** (daily_water.stet).
- **Roof and tank are compared fairly.** Empty days are counted for things as they are, for the larger
  tank alone and for the larger roof alone, and the advice follows from those three counts. The roof
  to add is the least that beats the larger tank, or matches one that never fails (advice.stet). The
  larger tank is the next size listed, or else double, up to 1,000,000 liters (sizes.stet).

#### Starting water

The claims are in empty_start.stet. That the page gives these rules the same sizes from an empty start,
and then shows their notes, is only tested.

- **A step gets its count from an empty start just when that's fewer days.** If the smaller tank would
  never spill from an empty start, so that the larger catches no extra rain, the step always comes to
  nothing, in its row or in its note.
- **A step that pays for itself gets a note just when, from an empty start, it would save less than its
  extra price.** The note has that saving, against the same smaller size.
- **Advice for more tank gets a note unless, from an empty start, that tank beats both the larger roof
  and things as they are.** No other advice gets one.

#### Pasted rain

These start from what each line is read as. Much of that reading is only tested: splitting the text
into lines and cells, telling a heading or a blank line from a day, which cell is which, whether the
day or the month comes first, and that a blank cell or NA means no reading. So is accepting a good
paste.

- **In a paste that's accepted, each line's rain lands on its own date, and there's no other rain.**
  The only lines passed over are blank ones, and unreadable ones above the first day. Those count as
  headings, even if they hold rain, as "Jan 1 1991,50" does. In a bare column, every line is either a
  day or counted as left out (pasted.stet).
- **Digits are read as they're written,** for a year, a month, a day or an amount. An amount is rounded
  down to a hundredth, unless it's a code such as -99 or 999 (rain_line.stet). No day gets 999 mm or
  more (pasted.stet).
- **Twelve or more dated lines that look like monthly totals are never accepted,** and no other paste
  is refused as that (pasted.stet). The rule is under "What it decides for itself". It misses totals
  that have no dates, or that are dated month first, as 2/1/1991 for February.
- **The wettest day is the earliest that no other beats,** and there's none just when no rain fell
  (rainfall.stet).
- **The days with no reading are just those for which no line gives an amount** (pasted.stet). Their
  runs are sorted with none lost, and those in the drought are counted exactly (gaps.stet). A record's
  saved text reads back as the same record (rainfall.stet).
- **Counting a day with no reading as dry never lowers a tank's empty days** (daily_water.stet). It can
  still make a larger tank, or more roof, look more worth buying than it is.
- **Whatever rain really fell on those days, the size needed is no more than the size named, and no
  less than the smaller figure.** That figure is the least size that lasts if each such day fills the
  tank. If the answer gives none, the size named is needed either way (gaps.stet). This doesn't cover
  an answer that names no size, or a record that was saved with only a count of those days.

#### Prices and plans

A plan is up to three priced tanks and some added roof, and "best" and "cheapest" are among those.

- **The best plan is within the budget, no plan within it has fewer empty days, and none with as few
  costs less.** Further ties go to fewer tanks, then less roof, then more liters. There's no best plan
  just when none fits. So more money never shows more empty days (plan_search.stet).
- **No sufficient plan costs less than the one that's called the cheapest.** If none is sufficient,
  no plan has fewer empty days than the count that's given. A best plan that's sufficient is also the
  cheapest that is (plan_search.stet).
- **The tanks for sale are just the priced sizes.** A plan's price is the sum of its parts, and the
  lowest price is that of the cheapest plan (plans.stet).
- **A plan is sufficient just when it never fails in the record.** Its figures, its count for an empty
  start and the warning about its roof are those of its joined tanks under its own roof
  (outlook.stet). Its water account balances, as any tank's does.
- **A step up in size pays for itself just when it costs more, and saves at least that much on
  jerrycans within the record.** It's compared with the next smaller priced size, or with fetching all
  the water. Its years are the fewest that cover the extra price, at the record's average saving.
  Nothing is worked out from a blank price (payback.stet).
- **Only a listed size has a price.** Setting one changes no other, and neither the list nor the
  chosen size (sizes.stet). That prices change no other figure on the page is only tested.

### Only tested

- **What the page passes to the rules, and all that it writes and draws,** including which warnings
  it shows. Page tests read the figures and the paths back, and compare them with a twenty-day
  example that was worked out by hand (site/src/helpers.tests). The figures are also compared with
  a plain model, on generated households and prices, which tries every plan (site/src/results.tests).
  After each event of each test, two claims check that the runs agree with the verdict
  (site/src/results.stet).
- **That a refused entry leaves the figure that was last settled,** on generated runs of entries in
  each kind of number field (site/src/views/number_field.tests).
- **That every figure at 0% is what it was before there were taps.** The tests from then still expect
  the same figures.
- **Making up rain, the yearly averages, zooming, saving, Start over, Undo and what's printed.** That
  the chart's columns cover each day in view once is proved (shapes.stet), but their heights are only
  tested.

slow/plant_mistakes.py plants the mistakes in slow/mistakes.txt one at a time, and fails unless a
test notices each. It can take over an hour, so run it by hand after changing a view. The tests
were written to catch those mistakes, and an unlisted one may well get past them.

### Checked as it runs

What's loaded from the browser's storage is checked against its type's limits, and against the rule
that the sizes are in order, and include the chosen one and each priced one. A record's gaps, pasted or
loaded, are checked to be dry days, in order, that add up to its count. If what's loaded breaks these,
the example is shown.

### Not checked

Zooming by Ctrl and the wheel, and how a printed copy breaks into sheets. A page test can't do either.

Nor does a test time the search for a plan. With six priced sizes, 2,000 m² to add and 100 years of
rain, a new budget took under 0.2 s in Chromium on a desktop. To time it again, run
`stet profile site/src/app.tests --only "six priced"`.

## What it decides for itself

- Each day, rain comes first, the excess spills, and then the family draws. The other order would
  make a tank look a little larger than it is. A day's catch is rounded down to whole liters.
- An empty day is one on which the family gets less than it needs. Ending a day exactly at the tap
  isn't one. Nobody rations, and nothing leaks.
- Tanks start full, or all start empty. Whenever a size is named for a full start, the answer says
  so, and how many empty days that tank would have if it started empty.
- A larger tank that starts full is given more water, which a new one isn't. So while tanks start
  full, the tables and the advice have these notes:
  - A step that would buy fewer days from an empty start gives that count too.
  - A step that pays for itself, but wouldn't from an empty start, says so, and what it would save.
  - If more tank helps more, but wouldn't from an empty start, the advice says so, and gives its
    conclusion for an empty start.
- The page warns if rain alone wouldn't have filled the size named before the drought, if the roof
  collects less than is used, if the record is under ten years, and if it ends before the size named
  has refilled from empty. So a last dry stretch that's a liter short of the worst gets no warning.
  Of two equal droughts, the earlier is shown.
- A day with no reading counts as dry, so a gap can set the size. The chart marks such days, and the
  drought's section counts its own. The five longest runs of them are listed, the earlier of equals
  first, and the rest are counted.
- If any day has no reading, "What each size buys", "What each size costs" and "More roof, or more
  tank?" each say how many, and that counting them as dry can overstate what more tank or roof buys.
  A roof is then only said to be too small if those days were dry, and the page doesn't say that only
  more roof or less use will do.
- Where a size is named, the page also finds the least that would never fail, from the same start,
  if each day with no reading filled the tank. If that's smaller, it's given as all that the readings
  show a need for, and is never called sufficient. Every other figure counts those days as dry.
- A record that was saved with only a count of such days keeps its figures. The page says that it
  can't tell which they are, and asks for it again. Until then nothing is marked, there's no smaller
  figure, and a day without rain is read off as "dry, or the gauge wasn't read".
- NA, -99 and the like are days with no reading, and so are 999 and 999.9, with a decimal point or
  a comma. A day of 1,000 mm or more stops the paste. If a saved record has a day of 999 mm or more,
  the page asks for it again.
- A code that could also be rain, such as 99.9 or 888, is read as rain, which flatters a tank. So
  that it can be spotted, the preview names the wettest day, the earliest of equals, if any rain fell.
- A line that can't be read stops the paste, apart from headings before the first day. A line that
  begins with a number, or has digits and no letters, is never a heading. Every dated line needs the
  same number of columns. Dates are read day first, unless they begin with the year.
- A line of only commas or semicolons is blank. Inside a bare column, a blank line is a day with no
  reading. At either end it can't be told from a stray one, nor a leading NIL from a heading, so
  those are left out, and the preview says how many there are.
- Twelve or more dated lines are refused as monthly totals if they have three columns and the middle
  one never passes 12, or if no two of their dates are in the same month of the same year. Fewer
  lines, or a bare column, can't be told from daily rain, and are read as that. A line that can't be
  read is pointed out first.
- Ten-day totals pass for daily rain. Lines of a year, a period from 1 to 36 and its total are read as
  the first 36 days of each year, with only the warning that the rest have no reading.
- Made-up rain follows rough monthly averages for five Kenyan towns, and isn't fitted to their
  records. It's dated "year 1" to "year 30", so that nobody takes its droughts for real ones.
- A record of under a year gives its own totals, and is never scaled up to a year.
- "More roof, or more tank?" goes by empty days, and not by price: the next size listed, or double
  the largest, against the roof that the family could add.
- That roof may be 0 m², though the roof that's there can't be. Then no plan adds roof, whatever its
  price, and the advice names none. It says that there's no roof to add, and how many empty days the
  larger tank saves. Start over brings back 20 m².
- The page follows each key that leaves a number field valid. A refused entry leaves the figure that
  stood when Enter was last pressed in that field, or the field was last left.
- Start over can be undone for ten seconds, or until anything else is entered for the household, even
  a price. It clears the budget, and keeps the prices and the tap. If a size has a price, it keeps the
  listed sizes too, and which of them is chosen.
- One pasted record is kept. A paste that replaces it can be undone for ten seconds, and one that
  changes nothing leaves that Undo for the rest of them. What's in the paste dialog outlasts a reload,
  if it fits in the browser's storage, but goes with the tab, and a file that's opened takes its place.
- Holidays fall on the same dates each year, and a day in two of them counts once.

### The tap

- "Below the tap" is a whole percent from 0 to 25, for every size. Anything else is refused, and the
  figure from before stands. It starts at 0, also in a household that was saved earlier, and Start
  over keeps it.
- That share of a tank's size, or of a plan's total, rounded down to whole liters, is never drawn. It's
  still in the tank, so it counts as remaining, and in the chart's "left". A tank spills at its full size.
- A tank is empty once its water is down to the tap, so one that starts empty has water up to its tap.
  The page says so, and that a new tank has to be given that water first. From a dry floor, a larger
  tank would wait longer for its first drop, and could show more empty days than a smaller one.
- Every size that's named is the size to buy, even one that needs a full start or is beyond any
  household tank. The drought's sum is the water that has to be drawn. Where the two differ, the answer
  and the drought's section say how many liters lie below the tap.
- Above 0%, each row of the chart marks the tap's level, even if less than a liter lies below it.

### Prices and plans

- Each listed size, a square meter of added roof and a fetched jerrycan can have a price. A price or
  a budget is whole shillings, from 0 to 10,000,000. Anything else is refused, and the figure from
  before stands. A blank is unknown, and never free. Removing a size removes its price.
- If a jerrycan has a price, each priced size is compared with the next smaller priced one, and the
  smallest with fetching all the water. A step that costs no more says so. Any other pays for itself
  just when it saves at least its extra price on jerrycans within the record.
- The years that takes are of 365.25 days, at the record's average saving, rounded up. A record of
  under a year gives none. As elsewhere on the page, a record of 365 days has a year.
- A plan is one, two or three priced tanks, which may repeat a size, and work as one tank of at most
  1,000,000 L. If roof has a price, it may add whole square meters, up to the roof that could be added.
- The best plan has the fewest empty days within the budget. Ties go to the lower price, then fewer
  tanks, then less roof, then more liters. If that leaves a tie, the plan with the smallest tank is
  given. The cheapest sufficient plan has the same ties, and no budget.
- A plan has no warning that the record ends in a drought, even if its tanks are drained on the last
  day. That warning is only for the size named.
- A plan's price is that of its tanks and its roof. Its jerrycans are counted, and not added to it.
- The best plan has the last row of the chart and of the water account, under its own roof. The
  chart's drought, and the line that reads off a day, are still for the roof as it is.

## The code

site/src/rules has the rules, with no vars or views. household.stet, rain_source.stet and focus.stet hold
what's been entered, results.stet derives the rest, and site/src/views draws it.

The page uses Stet's look, data_table, dialog, toasts, uploads, icons, range_slider, gestures and
zoomable's buttons. It leaves out these parts:

- extra/zoomable's frame magnifies a picture both ways, and this chart has to zoom only in time and
  be drawn again. It uses extra/gestures in its place.
- widgets/tooltips describes an element, and a day in the chart isn't one. A line above the chart
  reads off the day, which also suits touch and keys.
- widgets/tabs shows one panel at a time. The chosen size applies to several sections at once, so
  it's a row of buttons.

The runs of days with no reading are a plain list, since data_table has nothing to sort or page in
five lines whose order is fixed. The plans are cards, since there are at most two, and each has
sentences and warnings of its own.
