# Mistakes for plant_mistakes.py. Under each file: the right text  =>  the wrong text.
# After a file come the tests that should notice, if those aren't just its own.

results.stet results.tests
  verdict.judge(@days, household.start,  =>  verdict.judge(@days, :full,
  judge(@days, household.start, household.tap)  =>  judge(@days, household.start, 0)
  simulate(@days, household.start,  =>  simulate(@days, :full,
  simulate(@days, household.start, household.tap)  =>  simulate(@days, household.start, 0)
  chosen, start: household.start,  =>  chosen, start: :full,
  chosen, start: household.start, tap: household.tap  =>  chosen, start: household.start, tap: 0
  days_under(household.roof,  =>  days_under(daily_water.Roof { ..household.roof, caught_percent: 85 },

results.stet views/sizes_table.tests results.tests
  simulate(@days, :empty, household.tap)  =>  simulate(@days, :empty, 0)
  unfilled_runs = if household.start == :empty  =>  unfilled_runs = if household.start == :full

household.stet views/holidays_form.tests views/roof_or_tank.tests results.tests
  it.spare_roof = area  =>  it.roof_area = area
  { it.holidays[at] = holiday }  =>  { it.holidays[0] = holiday }
  _ = it.holidays.remove(at)  =>  _ = it.holidays.remove(0)
  it.sizes.choose(capacity)  =>  it.sizes.choose(it.sizes.chosen)
  @saved.value.holiday_use,  =>  max(@saved.value.holiday_use, @saved.value.term_use),

household.stet app.tests
  if it == after { it = before }  =>  it = before
  if @cleared != @saved.value { start_over  =>  if @roof_area == 1 { start_over

household.stet views/prices_form.tests
  if @sizes.prices.is_empty() { Sizes() } else { @sizes }  =>  @sizes
  jerrycan_price: @jerrycan_price,  =>  jerrycan_price: @jerrycan_price, budget: @budget,
  roof_price: @roof_price,  =>  roof_price: none,
  if it == after { it = before }  =>  if it == it.started_over() { it = before }
  if @cleared != @saved.value {  =>  if not @is_untouched {

household.stet views/tanks_form.tests
  tap: @tap,  =>  tap: 0,

results.stet views/plans.tests
  roof: household.roof, start: household.start,  =>  roof: household.roof, start: :full,
  household.roof, start: household.start, tap: household.tap  =>  household.roof, start: household.start, tap: 0
  roof_price: household.roof_price,  =>  roof_price: household.roof_price else 0,
  spare_roof: household.spare_roof,  =>  spare_roof: 20,
  plan_within(none)  =>  plan_within(household.budget)

rain_source.stet views/rain_form.tests
  if it.pasted == pasted { it.pasted = earlier }  =>  it.pasted = earlier
  not (@has_pasted and @saved.value.uses_pasted)  =>  not @has_pasted
  made_up.record(@climate,  =>  made_up.record(:kitui,
  and replaced != pasted {  =>  {

focus.stet views/chart_controls.tests views/dry_spells.tests
  (@zoomed, @pointed) = (none, none)  =>  @zoomed = none
  @pointed = days.to - 1  =>  @pointed = days.from
  Viewport(F64(@shown.from + days),  =>  Viewport(F64(@shown.from - 1),

views/answer.stet views/answer.tests views/rain_form.tests
  const trusted_days = 3652  =>  const trusted_days = 365
  record.missing_days > 0 { <li>  =>  record.missing_days > 1 { <li>
  @found.least_size is not none and not @found.is_roof_too_small()  =>  not @found.is_roof_too_small()
  @found.least_size is not none and not @found.is_roof_too_small()  =>  @found.least_size is not none
  "No size is sufficient."  =>  ""
  calls for {words.liters(@found.drought_size)}  =>  calls for {words.liters(@found.drought.storage())}
  take {words.liters(@found.drought_size)}  =>  take {words.liters(@found.drought.storage())}
  drought_size > tank.max_capacity  =>  drought_size >= tank.max_capacity
  drought_size > tank.max_capacity  =>  drought.storage() > tank.max_capacity
  if rain_source.is_made_up {  =>  if not rain_source.has_pasted {
  words.days(@found.drought.span.length())  =>  words.days(@found.drought.span.to)
  if rain_source.record.has_unplaced_days() {  =>  if rain_source.record.missing_days > 0 {
  if household.start == :full {  =>  if @found.needs_first_filling {
  size, start: :empty,  =>  size, start: household.start,
  :empty, tap: household.tap  =>  :empty, tap: 0
  household.start, tap: household.tap  =>  household.start, tap: 0
  if @found.below_tap() > 0 {  =>  if household.tap > 0 {
  if @found.least_size is not none { <BelowTap/> }  =>  <BelowTap/>
  household.start == :empty and household.tap > 0  =>  household.start == :empty

views/answer.stet views/gap_list.tests
  has_unread_days = rain_source.record.missing_days  =>  has_unread_days = rain_source.record.gaps.size

views/answer.stet results.tests
  words.counted(least,  =>  words.counted(size - least,
  Tank { capacity: size, start: household.start,  =>  Tank { capacity: household.sizes.chosen, start: household.start,

views/accounts.stet
  capacity), run, focus.shown)  =>  capacity), run, rain_source.record.whole())
  best.run, focus.shown)  =>  best.run, rain_source.record.whole())
  results.best_plan is  =>  results.most_reliable_plan is
  words.dates(rain_source.record, focus.shown)  =>  words.dates(rain_source.record, rain_source.record.whole())
  "used", "= Used"  =>  "used", "+ Spilled"

views/chart.stet views/chart.tests views/chart_controls.tests
  percent_across(shown, focus.day)  =>  percent_across(shown, focus.day + 1)
  percent_across(shown, tick.at)  =>  percent_across(shown, tick.at + 1)
  drought.span.overlap(shown)  =>  drought.span.overlap(rain_source.record.whole())
  rain_bars(rain_source.record, @shown)  =>  rain_bars(rain_source.record, rain_source.record.whole())
  if weather.is_holiday {  =>  if weather.wanted > 0 {
  if weather.rain == 0 {  =>  if water.collected == 0 {
  run={run} at={focus.day}  =>  run={run} at={@shown.to - 1}
  best={best} at={focus.day}  =>  best={best} at={@shown.to - 1}
  run={best.run} shown={@shown}  =>  run={best.run} shown={rain_source.record.whole()}
  100.0 / F64(shown.length())  =>  100.0 / F64(shown.to)
  record.gaps, shown)  =>  record.gaps, rain_source.record.whole())
  is_in_gap(focus.day)  =>  is_in_gap(focus.day + 1)
  weather.rain == 0 and rain_source  =>  rain_source
  class="gap-hatching" viewBox="0 0 {shown.length()} 1"  =>  class="gap-hatching" viewBox="0 0 {shown.to} 1"

views/chart_controls.stet
  "Season"   | 120  =>  "Season"   | 12
  "+" | "=" => focus.zoom_by(2.0)  =>  "+" | "=" => focus.zoom_by(0.5)
  on.zoom={focus.zoom_by(value)}  =>  on.zoom={focus.zoom_by(1.0 / value)}
  to: @range.high }  =>  to: rain_source.record.rain.size }
  if @taps.is_double(event) { focus.zoom_by(4.0) }  =>  if @taps.is_double(event) { focus.zoom_by(0.25) }

views/costs_table.stet
  results.findings.wanted,  =>  results.findings.collected,
  costs.price?.with_commas() else "Unknown"  =>  costs.price?.with_commas() else "0"
  (step.extra_price.with_commas(), step.saved.with_commas())  =>  (step.saved.with_commas(), step.extra_price.with_commas())
  too_small_a_saving(costs, unfilled)  =>  too_small_a_saving(unfilled, costs)

views/costs_table.stet results.tests
  would save {saved.with_commas()},  =>  would save {min(saved, 0)},

views/drought_story.stet
  Needed in {words.days(@drought.span.length())}  =>  Needed in {words.days(@drought.span.to)}
  from: @drought.span.from + 1,  =>  from: @drought.span.from,
  0 0 {@drought.span.length()} {@drought.wanted}  =>  0 0 {@drought.span.length()} {@drought.storage()}
  {@drought.storage() * 100 /  =>  {@drought.collected * 100 /
  household.sizes.all.size < sizes.max_count  =>  household.sizes.all.size <= sizes.max_count
  on.click={try_size(size)}  =>  on.click={try_size(min(size + 1, tank.max_capacity))}
  missing_days_in(@record, @drought.span)  =>  missing_days_in(@record, @record.whole())
  if @missing > 0 {  =>  if @missing > 1 {
  results.findings.drought_size.with_commas()  =>  @drought.storage().with_commas()

views/dry_spells.stet views/dry_spells.tests results.tests
  shapes.low_water(run, @days)  =>  shapes.high_water(run, @days)
  [results.findings.drought.span], @days  =>  empty_runs, @days
  0 366 {run.tank.capacity}  =>  0 366 {run.tank.starting_water()}
  to: row.from + row.days }  =>  to: row.from + 1 }
  has-failed={@empty_days > 0}  =>  has-failed={@empty_days > 1}
  words.counted(@empty_runs.size,  =>  words.counted(@run.empty_days,
  millimeters_in(@days)  =>  millimeters_in(Span { from: 0, to: @days.to })
  shortfall(run, spell)  =>  shortfall(run, Span { from: 0, to: spell.to })
  words.empty_days(@empty_days)  =>  words.empty_days(run.empty_days)

views/gap_list.stet
  if rain_source.record.missing_days > 0 {  =>  if rain_source.record.gaps.size > 0 {
  gaps.longest_first(rain_source.record)  =>  gaps.longest_first(rain_source.record).reversed()
  if @runs.size > @listed {  =>  if @runs.size >= most_listed {
  counted(@runs.size - @listed,  =>  counted(@runs.size,

views/holidays_form.stet
  Holiday { ..holiday, last: value }  =>  Holiday { first: value, last: value }

views/roof_and_use_forms.stet views/answer.tests app.tests
  record, results.findings.collected)  =>  record, results.findings.wanted)
  amount={household.roof.caught_percent}  =>  amount={household.roof_area}
  most={100}  =>  most={99}

views/lanes.stet views/chart.tests views/chart_controls.tests results.tests
  if run.is_sufficient() {  =>  if run.empty_days <= 1 {
  shapes.bands(@spills, shown)  =>  shapes.bands(@spills, rain_source.record.whole())
  results.holiday_spans, shown  =>  results.holiday_spans, rain_source.record.whole()
  shapes.high_water(run, shown)  =>  shapes.high_water(run, rain_source.record.whole())
  class="empty-runs" viewBox="0 0 {shown.length()} 1"  =>  class="empty-runs" viewBox="0 0 {shown.to} 1"
  {max(bars.tallest, 1)}"  =>  {max(bars.tallest, 20_000)}"
  if @width == 1 {  =>  if @width >= 1 {
  largest={max(@largest, @capacity)}  =>  largest={@capacity}
  best.plan.added_roof)  =>  household.spare_roof)
  run.outcomes.get(at)?.level  =>  run.outcomes.get(at)?.used
  if run.tank.tap > 0 {  =>  if run.tank.tap >= 0 {
  tap_line(run.tank, shown)  =>  tap_line(results.chosen_run.tank, shown)
  words.liters(day.short)  =>  words.liters(day.used)
  @capacity == household.sizes.chosen  =>  @capacity <= household.sizes.chosen

views/number_field.stet views/prices_form.tests app.tests
  least: 0, most: money.max_shillings  =>  least: 1, most: money.max_shillings
  if @may_be_blank and text.is_blank() { return none }  =>  if @may_be_blank and text.is_blank() { return 0 }
  { number } else { before }  =>  { number } else { none }

views/number_field.stet
  if event.key == "Enter" { settle() }  =>  if event.key == "Escape" { settle() }
  (text, allowed.amount_for(text, before))  =>  (text, allowed.amount_for(text, none) else 1)

views/plans.stet
  budget - best.price  =>  best.price
  is_sufficient != true  =>  is_sufficient == false
  record.missing_days > 0  =>  record.gaps.size > 0
  if shown.is_roof_too_small() {  =>  if results.findings.is_roof_too_small() {
  {shown.figures.failed_years} of  =>  {shown.figures.empty_days} of
  shown.run.tank.below_tap()  =>  0
  if capacities[..at].has(capacity) { continue }  =>  if at > 0 { continue }

views/prices_form.stet
  amount={household.jerrycan_price}  =>  amount={household.roof_price}

views/rain_form.stet
  (@text, @first_date) = ("", none)  =>  @text = ""
  if rain_source.is_made_up { rain_source.climate.name }  =>  if not rain_source.has_pasted { rain_source.climate.name }
  restart on @text, @first_date  =>  restart on @text
  left_out.above > 0  =>  left_out.above > 1
  counted(left_out.below,  =>  counted(left_out.above,
  record.missing_days > 0  =>  record.missing_days > 1
  record.date_of(at)  =>  record.date_of(0)

views/roof_or_tank.stet views/roof_or_tank.tests results.tests
  start: household.start,  =>  start: :full,
  tap: household.tap }  =>  tap: 0 }
  household.roof_area + household.spare_roof),  =>  household.spare_roof),
  household.roof_area * furthest_growth  =>  household.roof_area * (furthest_growth - 1)
  to_beat={@found.with_more_tank}  =>  to_beat={@found.as_it_is}
  "{empty_days * 100 / max(most, 1)}%"  =>  "{most * 100 / max(empty_days, 1)}%"
  if to_beat == 0 {  =>  if to_beat <= 1 {
  found.with_more_roof - found.with_more_tank  =>  found.as_it_is - min(found.with_more_roof, found.with_more_tank)
  Tank { ..@chosen, start: :empty }  =>  Tank { ..@chosen, start: :empty, tap: 0 }
  sentence = conclusion(unfilled)  =>  sentence = conclusion(Comparison { ..unfilled, with_more_roof: 0 })
  count = found.as_it_is - found.with_more_tank  =>  count = found.as_it_is

views/size_picker.stet views/roof_or_tank.tests
  capacity == household.sizes.chosen  =>  capacity >= household.sizes.chosen

views/sizes_table.stet views/sizes_table.tests results.tests
  if row.is_sufficient {  =>  if row.failed_years == 0 or row.empty_days == 1 {
  words.days(row.longest_run)  =>  words.days(row.empty_days)
  rain_source.record.years().size  =>  max(rain_source.record.rain.size / 365, 1)
  other.capacity == row.capacity  =>  other.capacity > row.capacity
  @rows.first()?.empty_days  =>  @rows.last()?.empty_days

views/tank_picture.stet views/chart.tests
  y={58.0 - @depth}  =>  y={14.0}

views/tanks_form.stet
  least={0}  =>  least={1}

views/tanks_form.stet app.tests
  value={household.start}  =>  value={tank.Start.full}

rules/shapes.stet
  day.level + day.used).max()  =>  day.level + day.used).min()
  record.rain[column.from..column.to].sum()  =>  record.rain[column.from]
  column => wanted[column.to - 1]  =>  column => wanted[column.from]

rules/words.stet views/answer.tests
  if count == 0 {  =>  if count <= 1 {
  if liters_below_tap == 0 {  =>  if liters_below_tap >= 0 {

rules/rainfall.stet rules/rainfall.tests views/rain_form.tests
  @rain.size >= 365  =>  @rain.size >= 30
  total * 36_525  =>  total * 36_500
