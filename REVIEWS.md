# Reviews

## 9 January 2027, at 57b5700

Two small bugs, both of which lose something that was entered. No figure was found to be worked out
wrongly.

### What was tried

All of it was on the built page, in Chromium.

- 162 generated households were compared with a separate model: the size named, the smaller figure,
  both tables, the water account, roof against tank, and both plans. Twelve had figures at the limits,
  with up to 100 years of rain. None differed.
- Some 25 odd pastes and files, half-typed first days, changing and removing holidays, dragging the
  chart and its slider, zooming by Ctrl and the wheel, double clicks, Undo, reloads and two tabs.
- Widths from 320 to 1,280 px, and an A4 PDF printed in dark mode.
- With 100 years and six priced sizes, no entry took over 1.5 s. A 30-year CSV with a million empty
  rows after it took 30 s to preview and 17 s to accept, and was read rightly.

### Bugs

1. **A refused entry throws away the accepted figure before it, if the field wasn't left in between.**
   - Input: on the opening example, type 10 in "Below the tap" and press Enter. The page saves it, and
     says 23,138 liters. Select the 10, type 26, and leave the field.
   - Right: 10% and 23,138 liters. README.md says that "the figure from before stands", and the
     ticket's case 7 that "10% stands".
   - Seen: 26 is refused, but the share goes back to 0% and the answer to 20,825 liters, also after
     a reload. Nothing says that the 10 was dropped. Leaving the field between the two keeps it.
   - Money does the same. With a size priced, type a budget of 150000, press Enter, and type 12.5 over
     it. The budget goes blank, and the best plan goes with it.
2. **Pasting the same record twice takes away the Undo for the one that it replaced.**
   - Input: paste the lines 1, 2 and use them. Paste 3, 4, 5 and use them, which offers Undo. At once
     paste and use 3, 4, 5 again.
   - Right: Undo still brings back 1, 2. README.md gives it ten seconds, and the second paste changed
     nothing.
   - Seen: Undo was gone within two seconds, and the first record can't be got back.

### For the owner to decide

These follow the rules as written, or look deliberate, but could hurt a family. In the examples given
as a row of rain, the roof is 100 m² and catches 100%, and the family uses 100 L a day.

1. **Holes in the record can still sell a tank, or a roof.** Take 200 L at 1,000, 700 L at 2,000 and a
   jerrycan at 50. With rain 10, six NAs and 10, the step to 700 L "Pays for itself". With 1 mm on each
   of those days, it saves nothing. The answer and the plans warn of such days, but the costs don't.
   With 1, NA, NA, NA, 1, the headline is "This roof can't keep up", and "Only more roof or less use
   closes that gap", though 1 mm on each unread day would close it too.
2. **Monthly totals still get in, in two forms.** I used Kitui's twelve averages for 30 years, and the
   opening household. Dated month first (1/1/1991, 2/1/1991 and so on, as a US spreadsheet writes
   them), they're read as the first twelve days of each January, and it "takes 32,960 liters", with a
   warning of 10,244 unread days. As a bare column they're 360 days with 22,080 mm, and it "takes 120
   liters". Nothing says that so much rain is unlikely.
3. **"Sufficient" can be said of a new tank that would give nothing.** This is README.md's open
   question. With 10% below the tap, an empty start and rain 10, 0, 0, 0, 0, the 24,000 L tank is
   sufficient. From a dry floor, its 1,000 L wouldn't reach the tap. The answer warns that it "may do
   worse", but not by how much.
4. **A roof that's too small hides the warning that the record ends in a drought.** With rain 1, 0, 0,
   0, "A tank of 400 L would last", and it's drained on the last day. README.md promises that warning
   for any size that's named. The one about the first filling is left off too.
5. **Dated lines that begin with a word are dropped from the top of a paste, and nothing says so.** Of
   "Jan 1 1991,50", "Jan 2 1991,0", "1991-01-03,0" and "1991-01-04,1", the first two pass for headings.
   Two exports that are joined could lose years that way. Only the preview's dates show it.
6. **A code that looks like rain is hidden by any wetter day.** With 10, 0, 99.9, 0, 120, the preview
   names only the 120, and the 99.9 fills the tank.
7. **Smaller things.** A double click on "Remove holiday 1" removes two holidays, with no Undo. A CSV in
   Windows' own encoding, with a ° in its heading, is refused with the advice to save it as CSV. At
   1,024 px, the water account's last column is still out of view once there's a best plan.

## 9 January 2027, a second review, at 4fcefb1

No new bug was found. The code hasn't changed since the review above, so its two bugs still stand.

### What was tried

This looked where that review didn't. All of it was on the built page, in Chromium.

- 900 random entries, zooms and reloads, one after another, with 49 pasted records in eight forms, and
  in three time zones and locales. After each, a separate model checked the chart's paths and labels,
  the line that reads off a day, the calendar, the dry spells, the runs with no reading, the drought's
  sum, the costs and the water account for the days in view. None differed.
- Emulated touch at a phone's width: tapping, dragging, pinching, scrolling and a third finger. By
  keyboard, the slider, the paste dialog and Undo. Paging and sorting the dry spells.
- Households and records saved by three earlier builds, which opened with the same answers. A tab that
  was still running an earlier build didn't overwrite the tap or the prices.
- Storage that's blocked or full, which the page says, and a saved record cut short, which gives
  made-up rain. Going Back to the page after another tab had changed it.
- Some 45 more odd pastes, dropped files and a dozen odd numbers. PDFs with six sizes, and with 100 years.
- 100 years with every other day unread, six priced sizes and the processor slowed four times. Nothing
  took over 3.5 s.

### For the owner to decide

These follow the rules as written. In the examples given as a row of rain, the roof is 100 m² and
catches 100%, and the family uses 100 L a day.

1. **A larger tank gets the credit for the water that it starts with, which can reverse the advice.**
   Keep the opening household, and paste 365 days with 15 mm on the 11th and on every 30th day after
   it. The answer says "Only more roof or less use closes that gap". Below it, "More tank helps more, by
   39 empty days", and the step to 16,000 L buys "69 days of water". All of that is the extra 6,000 L
   that it's given on the first day. From an empty start the step buys "Nothing", and "More roof helps
   more, by 32 empty days". It shows over 30 years too: with Lodwar's rain, the step to 24,000 L buys
   109 days from full, and 22 from empty. The answer warns of the full start for the size that it names,
   but the table and the advice don't.
2. **A family with no roof to add can't say so.** "Roof that could be added" refuses 0, and goes back to
   20 m². In the ticket's case 3, the best plan then still has "10 m² more roof" and 115 empty days,
   where that family would have 176. Blanking the roof's price gets round it, but that price is meant
   to be kept for the next family.
3. **A record can end on a nearly empty tank with no warning.** This is README.md's "liter short of the
   worst". With 10, 0, 0, 0, 0, 10, 0.01, 0, 0, 0, it "takes 500 liters", and that tank ends with 1 L.
   With 0 for the 0.01, the page warns. A plan has no such warning of its own. With 10, 0, 0, 0, 0.9, 0,
   10, 0, 0, 0, 0, 500 L at 1,000 and roof at 10, the cheapest sufficient plan is drained on the last
   day, and nothing on the page says so.
4. **Ten-day totals are taken for daily rain,** as some monthly ones are. Lines of a year, a period from
   1 to 36 and its total are read as the first 36 days of each year. With Kitui's averages for 30 years,
   the opening household "takes 31,040 liters", with a warning of 9,548 unread days.
5. **Smaller things.** After Start over, a click on another tank in the chart takes away the Undo, though
   nothing was typed. Of two files that are dropped on the paste box together, only the first is read,
   and nothing says so. With six sizes and a best plan, the first A4 sheet is three-quarters blank.
