# Thirty Years of Tank

This web page runs decades of daily rain through a household's roof and water tank, so that a sales
agent can show a family honestly what a bigger tank would buy. It names the size that would never
have run dry, shows the drought that sets that size, and says when more roof would help more than
more tank. It has no server, and keeps what's entered in the browser.

## Start it, and size a tank

The page is written in Stet, whose pages are experimental, and it needs Node 22.15 or later. Run
`stet run --watch`, and open http://127.0.0.1:8080. It opens on a household with thirty years of
made-up rain. Here is a smaller example, which you can check by hand.

1. Enter 100 in each of "Area with gutters", "Share of rain caught", "In term time" and "In school
   holidays". A millimeter of rain now brings 100 liters, which is one day's use.
2. Click "Paste real rain", paste these dates and millimeters, and click "Use this rain".

   ```
   2021-03-01,10
   2021-03-02,0
   2021-03-03,0
   2021-03-04,0
   2021-03-05,0
   2021-03-06,10
   ```

   The page then says:

   > It takes 500 liters to get through all 6 days.
   >
   > With a liter less, the tank fails at least once. One stretch sets that size: the 5 days from
   > 1 Mar 2021 to 5 Mar 2021.

3. Type 300 in "Another size, in liters", and click "Add size". The chart gives that tank "2 empty
   days", and calls the larger ones "Sufficient".

For a real family, also enter the school holidays, any prices that are known, and the budget. Once a
size has a price, the page finds the best plan within the budget, and the cheapest that never fails.

Drag the chart to move, and pinch, double-click or use its buttons to zoom from decades to a week.
Point at a day, or use the arrow keys, to see each tank on that day. The sections below the chart
give the evidence for the answer, and Print gives the family a copy.

## What is proved, and what is only tested

The three rules that matter most are proved:

- **No water is made up or lost.** Starting water plus water collected equals use, spill and what
  remains, in whole liters, on each day and over any run of days.
- **A larger tank never has more empty days,** and is never shorter of water on any day, given the
  same days, kind of start and share below the tap.
- **A size is sufficient just when it never fails in the record.**

So is each rule below that's marked **Proved**. The proofs hold for any rain, any sizes, any share
below the tap and any daily use of a liter or more. They're about the figures that are worked out,
and none of them rules out a crash.

Everything else is only tested. That includes what the page passes to the rules, and all that it
writes, draws, warns of, saves and prints. The page's tests read its figures and its paths back, and
compare them with examples that were worked out by hand. They also compare the figures with a plain
model, on generated households and prices, and check after each event that the chart's tanks agree
with the answer.

No test zooms by Ctrl and the wheel, or sees how a printed copy breaks into sheets, since a page test
can't do either. Nor does one time the search for a plan. With six priced sizes, 2,000 m² to add and
100 years of rain, a new budget took under 0.2 s in Chromium on a desktop.

## The rules

### A day in a tank

- Rain comes first, the excess spills, and then the family draws. The other order would make a tank
  look a little larger than it is. A day's catch is rounded down to whole liters. Nobody rations,
  and nothing leaks.
- An empty day is one on which the family gets less than it needs.
- Holidays fall on the same dates each year, and a day in two of them counts once.
- **Proved:** Each day gets its own rain and its own use. It's a holiday just when its date is within
  one, and it's counted in the year of its date.
- **Proved:** The empty runs are just the days on which the family goes short, and the spills just
  those on which water is lost. The runs add up to the empty days that are counted.
- **Proved:** The chart's columns cover each day in view once. Their heights are only tested.

### The answer

"The size named" is the one that the answer says will get through the record, from the chosen start.

- **Proved:** Every tank of the size named or larger is sufficient, and no smaller one is. If none is
  named, no tank of up to 1,000,000 liters is sufficient.
- **Proved:** No stretch of days demands more storage than the drought that's found. Its sum is what
  the family needs in it, less what's collected after its first day. It takes a tank of the size
  named from brim full to empty.
- Of two equal droughts, the earlier is shown.
- **Proved:** The roof is too small just when it collects less than the family needs over the whole
  record. A tank that lasts even so started full, and ends with less.
- **Proved:** The record is found to end too soon just when the size named is drained, and rain
  hasn't refilled it by the end. So a last dry stretch that's a liter short of the worst doesn't count.
- The page warns of a roof that's too small, or else of a record that ends too soon. It also warns if
  the record is under ten years long.
- A record of under a year gives its own totals, and is never scaled up to a year. A record of 365
  days has a year.

### Comparing sizes and roofs

- Up to six sizes are compared.
- **Proved:** In "What each size buys", each row's empty days, days saved, years that it runs dry,
  longest spell and jerrycans are those of its own tank. No row has more empty days or more jerrycans
  than one above it, and the rows that are called sufficient agree with the size named.
- **Proved:** A larger roof never gives more empty days.
- **Proved:** "More roof, or more tank?" goes by empty days, and not by price. They're counted for
  things as they are, for the larger tank alone and for the larger roof alone, and the advice follows
  from those three counts. The larger tank is the next size listed, or else double, up to 1,000,000
  liters. The roof that it would take is the least that beats that tank, or matches one that never fails.
- The larger roof has all the roof that could be added. That may be 0 m², though the roof that's there
  can't be. The advice then names no roof. It says that there's none to add, and how many empty days
  the larger tank saves.

### Starting water

Tanks all start full, or all start empty. A larger tank that starts full is given more water, which a
new one isn't. So while tanks start full, the page has these notes. That it works out the same sizes
for both starts, and then shows the notes, is only tested.

- The answer says that the size named starts full, and how many empty days it would have if it started
  empty. So does a sufficient plan. **Proved:** That count is of the same tank, under its own roof.
- **Proved:** A step up in size gets its days from an empty start just when those are fewer. If the
  smaller tank would never spill from an empty start, so that the larger catches no extra rain, the
  step always comes to nothing, in its row or in its note.
- **Proved:** A step that pays for itself gets a note just when, from an empty start, it would save
  less than its extra price. The note has that saving, against the same smaller size.
- **Proved:** Advice for more tank gets a note unless, from an empty start, that tank beats both the
  larger roof and things as they are. No other advice gets one. The note has the advice for an empty
  start.
- **Proved:** The size named counts on its first filling just when, had it started empty, it wouldn't
  be full as the drought begins, and would fail in the drought or later. Failing only before the
  drought doesn't count.
- The page warns of that first filling, unless the roof is too small.

### The tap

- "Below the tap" is a whole percent from 0 to 25, for every size. It starts at 0, also in a household
  that was saved without one.
- **Proved:** The water below the tap is that share of a tank's size, or of a plan's total, rounded
  down to whole liters. The family never draws it, and goes short only once the water is down to it.
  A higher tap never gives fewer empty days.
- That water is still in the tank, so it counts as remaining, and in the chart's "left". A tank spills
  at its full size. Ending a day exactly at the tap doesn't make it an empty day.
- A tank is empty once its water is down to the tap, so one that starts empty has water up to its tap.
  The page says so, and that a new tank has to be given that water first. Nothing is proved of a tank
  that starts drier. From a dry floor, a larger tank would wait longer for its first drop, and could
  show more empty days than a smaller one.
- The drought's sum is the water that has to be drawn. **Proved:** The size that's given for it is the
  least that holds that sum above the tap.
- Every size that the page names is the size to buy, even one that needs a full start or is beyond any
  household tank. Where that's more than the sum, the answer and the drought's section say how many
  liters lie below the tap.
- Above 0%, each row of the chart marks the tap's level, even if less than a liter lies below it.

### Days with no reading

A day with no reading counts as dry in every figure but one, so a gap, which is a run of such days, can
set the size.

- **Proved:** Counting such a day as dry never lowers a tank's empty days. It can still make a larger
  tank, or more roof, look more worth buying than it is.
- So "What each size buys", "What each size costs" and "More roof, or more tank?" each say how many
  such days there are, and that they can overstate what more tank or roof buys. The answer and the
  plans count them too. A roof is only said to be too small if those days were dry, and the page
  doesn't say that only more roof or less use will do.
- The exception is the smaller figure, which is the least size that would last, from the same start,
  if each such day filled the tank. Where it's less than the size named, it's given as all that the
  readings show a need for, and is never called sufficient.
- **Proved:** Whatever rain really fell on those days, the size needed is no more than the size named,
  and no less than the smaller figure. If the answer gives no smaller figure, the size named is needed
  either way. This doesn't cover an answer that names no size, or a record that has only a count.
- The chart marks these days, and the drought's section counts its own. The five longest gaps are
  listed, the earlier of equals first, and the rest are counted. **Proved:** The gaps are sorted with
  none lost, and the days in the drought are counted exactly.
- A record that was saved with only a count of these days keeps its figures. The page says that it
  can't tell which they are, and asks for it again. Until then nothing is marked, there's no smaller
  figure, and a day without rain is read off as "dry, or the gauge wasn't read".

### Rain

- Made-up rain follows rough monthly averages for five Kenyan towns, and isn't fitted to their
  records. It's dated "year 1" to "year 30", so that nobody takes its droughts for real ones.
- A paste may cover up to 100 years. Each line is a date and its millimeters, or else the paste is a
  bare column of millimeters. Year, month and day may be in columns of their own, but every dated line
  needs the same number of columns. Dates are read day first, unless they begin with the year.
- A line that can't be read stops the paste, unless it's a heading above the first day. A line that
  begins with a number, or has digits and no letters, is never a heading. One that begins with a word
  can be, even if it holds rain, as "Jan 1 1991,50" does.
- A line of only commas or semicolons is blank. Inside a bare column, a blank line is a day with no
  reading. At either end it can't be told from a stray one, nor a leading NIL from a heading, so those
  are left out, and the preview says how many there are.
- A blank cell, NA, -99 and the like mean no reading, and so do 999 and 999.9, with a decimal point or
  a comma. A day of 1,000 mm or more stops the paste. If a saved record has a day of 999 mm or more,
  the page asks for it again.
- A code that could also be rain, such as 99.9 or 888, is read as rain, which flatters a tank. So that
  it can be spotted, the preview names the wettest day. **Proved:** That's the earliest day that no
  other beats, and there's none just when no rain fell.

The other proofs about a paste start from what each line is read as. Splitting the text into lines and
cells, telling a heading or a blank line from a day, and telling which cell is which are only tested.
So is accepting a good paste.

- **Proved:** In a paste that's accepted, each line's rain lands on its own date, and there's no other
  rain. The days with no reading are just those for which no line gives an amount. Only blank lines
  and headings are passed over, and each line of a bare column is a day or is counted as left out.
- **Proved:** Digits are read as they're written, for a year, a month, a day or an amount. An amount is
  rounded down to a hundredth, unless it's a code for no reading. No day gets 999 mm or more.
- **Proved:** Twelve or more dated lines are never accepted if they have three columns and the middle
  one never passes 12, or if no two of their dates are in the same month of the same year. No other
  paste is refused as monthly totals.
- A line that can't be read is pointed out before monthly totals are. Totals pass for daily rain if
  there are fewer than twelve, if they have no dates, or if they're dated month first, as 2/1/1991 for
  February. So do ten-day totals. Lines of a year, a period from 1 to 36 and its total are read as the
  first 36 days of each year, with only the warning that the rest have no reading.

### Prices and plans

- Each listed size, a square meter of added roof and a fetched jerrycan can have a price. A price or
  a budget is whole shillings, from 0 to 10,000,000. A blank is unknown, and never free.
- **Proved:** Only a listed size has a price, so removing a size removes its price. Setting one changes
  no other, and neither the list nor the chosen size. That prices change no other figure on the page
  is only tested.
- **Proved:** If a jerrycan has a price, each priced size is compared with the next smaller priced one,
  and the smallest with fetching all the water. The step costs no more, or else it pays for itself just
  when it saves at least its extra price on jerrycans within the record. Its years are the fewest of
  365.25 days that cover that price, at the record's average saving, and a record of under a year gives
  none. Nothing is worked out from a blank price.
- A plan is one, two or three tanks, which may repeat a size, and work as one tank of at most 1,000,000
  liters. If roof has a price, it may add whole square meters, up to the roof that could be added.
- **Proved:** The tanks for sale are just the priced sizes. A plan's price is that of its tanks and its
  roof, without its jerrycans, and the lowest price is that of the cheapest plan.
- **Proved:** The best plan is within the budget, and no plan within it has fewer empty days. Ties go
  to the lower price, then fewer tanks, then less roof, then more liters. There's no best plan just
  when none fits. So more money never shows more empty days.
- If that leaves a tie, the plan with the smallest tank is given.
- **Proved:** No sufficient plan costs less than the one that's called the cheapest, which has the same
  ties, and no budget. If none is sufficient, no plan has fewer empty days than the count that's given.
  A best plan that's sufficient is also the cheapest that is.
- **Proved:** A plan is sufficient just when it never fails in the record. Its figures, and the warning
  about its roof, are those of its joined tanks under its own roof, and its water account balances.
- A plan has no warning that the record ends too soon, even if its tanks are drained on the last day.
- The best plan has the last row of the chart and of the water account, under its own roof. The
  chart's drought, and the line that reads off a day, are still for the roof as it is.

### Entering and saving

- The page follows each key that leaves a number field valid. Anything else is refused, and leaves the
  figure that stood when Enter was last pressed in that field, or the field was last left.
- Start over brings back the opening household, with 20 m² of roof to add and no budget, but keeps the
  rain, the prices and the tap. If a size has a price, it keeps the listed sizes too, and which of them
  is chosen. It can be undone for ten seconds, or until anything else is entered for the household,
  even a price.
- One pasted record is kept. A paste that replaces it can be undone for ten seconds, and one that
  changes nothing leaves that Undo for the rest of them.
- What's in the paste dialog outlasts a reload, if it fits in the browser's storage, but goes with the
  tab. A file that's opened takes its place.
- **Proved:** A record's saved text reads back as the same record.
- Whatever is loaded is checked each time against its type's limits. The sizes have to be in order, and
  include the chosen one and each priced one. A record's gaps, pasted or loaded, have to be dry days, in
  order, that add up to its count. If what's loaded breaks these rules, the opening example is shown.

## The code

    stet test       # runs the tests, some of them in Chromium, which takes a quarter of an hour
    stet prove      # proves the claims
    stet release    # writes the site to site/dist

In site/src, household.stet, rain_source.stet and focus.stet hold what's been entered. results.stet
works out the figures from those, by the plain functions in rules/, and views/ words and draws them.
Each claim stands beside the rule that it's about.

A file's tests are beside it. app.tests has those of the whole page, saving.tests and start_over.tests
those of the household, results.tests the plain model, and helpers.tests the examples that they share.
To time the search for a plan, run `stet profile site/src/app.tests --only "six priced"`.

slow/plant_mistakes.py plants the mistakes in slow/mistakes.txt one at a time, and fails unless a test
notices each. It takes over an hour, so run it by hand after changing a view. The tests were written
to catch those mistakes, and an unlisted one may well get past them.

The page uses Stet's look, data_table, dialog, toasts, uploads, icons, range_slider, gestures and
zoomable's buttons. It leaves out these parts:

- extra/zoomable's frame magnifies a picture both ways, and this chart has to zoom only in time and
  be drawn again. It uses extra/gestures in its place.
- widgets/tooltips describes an element, and a day in the chart isn't one. A line above the chart
  reads off the day, which also suits touch and keys.
- widgets/tabs shows one panel at a time. The chosen size applies to several sections at once, so
  it's a row of buttons.
- data_table isn't used for the gaps, since there's nothing to sort or page in five lines whose order
  is fixed. Nor is it for the plans, since there are at most two, and each has sentences and warnings
  of its own.
