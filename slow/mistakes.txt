# Mistakes for plant_mistakes.py. Under each file: the right text  =>  the wrong text.
# After a file come the tests that should notice, if those aren't just its own.

results.stet views/accounts.tests results.tests
  verdict.judge(@days, household.start,  =>  verdict.judge(@days, :full,
  judge(@days, household.start, household.tap)  =>  judge(@days, household.start, 0)
  pair(household.start, start => household.sizes  =>  pair(:full, start => household.sizes
  simulate(@days, start, household.tap)  =>  simulate(@days, start, if start == household.start { 0 } else { household.tap })
  simulate(@days, @chosen_tank)  =>  simulate(@days, Tank { ..@chosen_tank, start: :full })
  simulate(@days, @chosen_tank)  =>  simulate(@days, Tank { ..@chosen_tank, tap: 0 })
  days_under(household.roof,  =>  days_under(daily_water.Roof { ..household.roof, caught_percent: 85 },

results.stet views/sizes_table.tests results.tests
  simulate(@days, start, household.tap)  =>  simulate(@days, start, if start == household.start { household.tap } else { 0 })

results.stet views/plans.tests
  @site, try plan_search.best(@site,  =>  Site { ..@site, start: :full }, try plan_search.best(Site { ..@site, start: :full },
  @site, try plan_search.best(@site,  =>  Site { ..@site, tap: 0 }, try plan_search.best(Site { ..@site, tap: 0 },
  roof_price: household.roof_price,  =>  roof_price: household.roof_price else 0,
  spare_roof: household.spare_roof,  =>  spare_roof: 20,
  plan_within(none)  =>  plan_within(household.budget)

results.stet views/answer.tests results.tests
  @days, named)  =>  @days, Tank { ..named, tap: 0 })
  @days, named)  =>  @days, Tank { ..named, capacity: household.sizes.chosen })

results.stet views/costs_table.tests
  @findings.wanted,  =>  @findings.collected,

results.stet views/drought_story.tests
  from: @worst_days.from + 1,  =>  from: @worst_days.from,
  missing_days_in(rain_source.record, @worst_days)  =>  missing_days_in(rain_source.record, rain_source.record.whole())

results.stet views/dry_spells.tests results.tests
  millimeters_in(year.span)  =>  millimeters_in(Span { from: 0, to: year.span.to })
  shortfall(@chosen_run, spell)  =>  shortfall(@chosen_run, Span { from: 0, to: spell.to })

results.stet views/gap_list.tests
  gaps.longest_first(rain_source.record)  =>  gaps.longest_first(rain_source.record).reversed()

results.stet views/roof_or_tank.tests results.tests
  paired_comparison = empty_start.pair(household.start,  =>  paired_comparison = empty_start.pair(:full,
  Tank { ..@chosen_tank, start }  =>  Tank { ..@chosen_tank, start, tap: 0 }
  furthest_growth, @larger_area)  =>  furthest_growth, household.spare_roof)
  household.roof_area * furthest_growth  =>  household.roof_area * (furthest_growth - 1)
  @comparison.shown.with_more_tank,  =>  @comparison.shown.as_it_is,
  Tank { ..@chosen_tank, start }  =>  Tank { ..@chosen_tank, start, tap: if start == household.start { household.tap } else { 0 } }

household.stet views/holidays_form.tests views/roof_or_tank.tests results.tests
  it.spare_roof = area  =>  it.roof_area = area
  { it.holidays[at] = holiday }  =>  { it.holidays[0] = holiday }
  _ = it.holidays.remove(at)  =>  _ = it.holidays.remove(0)
  it.sizes.choose(capacity)  =>  it.sizes.choose(it.sizes.chosen)
  @saved.value.holiday_use,  =>  max(@saved.value.holiday_use, @saved.value.term_use),

household.stet start_over.tests
  if it == after { it = before }  =>  it = before
  if @cleared != @saved.value { start_over  =>  if @roof_area == 1 { start_over
  if @sizes.prices.is_empty() { Sizes() } else { @sizes }  =>  @sizes
  jerrycan_price: @jerrycan_price,  =>  jerrycan_price: @jerrycan_price, budget: @budget,
  roof_price: @roof_price,  =>  roof_price: none,
  if it == after { it = before }  =>  if it == it.started_over() { it = before }
  if @cleared != @saved.value {  =>  if not @is_untouched {
  tap: @tap,  =>  tap: 0,

rain_source.stet rain_source.tests views/rain_form.tests
  if it.pasted == pasted { it.pasted = earlier }  =>  it.pasted = earlier
  not (@has_pasted and @saved.value.uses_pasted)  =>  not @has_pasted
  made_up.record(@climate,  =>  made_up.record(:kitui,
  and replaced != pasted {  =>  {

focus.stet views/chart_controls.tests views/dry_spells.tests
  (@zoomed, @pointed) = (none, none)  =>  @zoomed = none
  @pointed = days.to - 1  =>  @pointed = days.from
  Viewport(F64(@shown.from + days),  =>  Viewport(F64(@shown.from - 1),

views/accounts.stet
  capacity), run, focus.shown)  =>  capacity), run, rain_source.record.whole())
  best.run, focus.shown)  =>  best.run, rain_source.record.whole())
  results.best_plan is  =>  results.most_reliable_plan is
  words.dates(rain_source.record, focus.shown)  =>  words.dates(rain_source.record, rain_source.record.whole())
  "used", "= Used"  =>  "used", "+ Spilled"

views/answer.stet views/answer.tests rain_source.tests
  const trusted_days = 3652  =>  const trusted_days = 365
  is some(text) { <li>  =>  is some(text) and rain_source.record.missing_days > 1 { <li>
  @found.least_size is not none and not @found.is_roof_too_small()  =>  not @found.is_roof_too_small()
  @found.least_size is not none and not @found.is_roof_too_small()  =>  @found.least_size is not none
  "No size is sufficient."  =>  ""
  calls for {words.liters(@found.drought_size)}  =>  calls for {words.liters(@found.drought.storage())}
  take {words.liters(@found.drought_size)}  =>  take {words.liters(@found.drought.storage())}
  drought_size > tank.max_capacity  =>  drought_size >= tank.max_capacity
  drought_size > tank.max_capacity  =>  drought.storage() > tank.max_capacity
  if rain_source.is_made_up {  =>  if not rain_source.has_pasted {
  words.days(@found.drought.span.length())  =>  words.days(@found.drought.span.to)
  if rain_source.record.has_unplaced_days() {  =>  if rain_source.record.missing_days > 0 {
  from_empty is some(count) {  =>  from_empty is some(count) and results.findings.needs_first_filling {
  named.below_tap()  =>  0
  if @found.below_tap() > 0 {  =>  if household.tap > 0 {
  if @found.least_size is not none { <BelowTap/> }  =>  <BelowTap/>
  household.start == :empty and household.tap > 0  =>  household.start == :empty

views/answer.stet views/missing_days.tests
  = rain_source.record.has_missing_days()  =>  = rain_source.record.gaps.size > 0

views/answer.stet views/answer.tests results.tests
  words.counted(least,  =>  words.counted(size - least,

views/chart.stet views/chart.tests views/chart_controls.tests
  percent_across(shown, focus.day)  =>  percent_across(shown, focus.day + 1)
  percent_across(shown, tick.at)  =>  percent_across(shown, tick.at + 1)
  drought.span.overlap(shown)  =>  drought.span.overlap(rain_source.record.whole())
  rain_bars(rain_source.record, @shown)  =>  rain_bars(rain_source.record, rain_source.record.whole())
  if weather.is_holiday {  =>  if weather.wanted > 0 {
  if weather.rain == 0 {  =>  if water.collected == 0 {
  run={run} at={focus.day}  =>  run={run} at={@shown.to - 1}
  best={best} at={focus.day}  =>  best={best} at={@shown.to - 1}
  run={best.run} shown={@shown}  =>  run={best.run} shown={rain_source.record.whole()}
  100.0 / F64(shown.length())  =>  100.0 / F64(shown.to)
  record.gaps, shown)  =>  record.gaps, rain_source.record.whole())
  is_in_gap(focus.day)  =>  is_in_gap(focus.day + 1)
  weather.rain == 0 and rain_source  =>  rain_source
  class="gap-hatching" viewBox="0 0 {shown.length()} 1"  =>  class="gap-hatching" viewBox="0 0 {shown.to} 1"

views/chart_controls.stet
  "Season"   | 120  =>  "Season"   | 12
  "+" | "=" => focus.zoom_by(2.0)  =>  "+" | "=" => focus.zoom_by(0.5)
  on.zoom={focus.zoom_by(value)}  =>  on.zoom={focus.zoom_by(1.0 / value)}
  to: @range.high }  =>  to: rain_source.record.rain.size }
  if @taps.is_double(event) { focus.zoom_by(4.0) }  =>  if @taps.is_double(event) { focus.zoom_by(0.25) }

views/costs_table.stet
  costs.price?.with_commas() else "Unknown"  =>  costs.price?.with_commas() else "0"
  (step.extra_price.with_commas(), step.saved.with_commas())  =>  (step.saved.with_commas(), step.extra_price.with_commas())
  would save {saved.with_commas()},  =>  would save {min(saved, 0)},

views/drought_story.stet
  Needed in {words.days(@drought.span.length())}  =>  Needed in {words.days(@drought.span.to)}
  0 0 {@drought.span.length()} {@drought.wanted}  =>  0 0 {@drought.span.length()} {@drought.storage()}
  {@drought.storage() * 100 /  =>  {@drought.collected * 100 /
  household.sizes.all.size < sizes.max_count  =>  household.sizes.all.size <= sizes.max_count
  on.click={try_size(size)}  =>  on.click={try_size(min(size + 1, tank.max_capacity))}
  drought_missing_days > 0 {  =>  drought_missing_days > 1 {
  results.findings.drought_size.with_commas()  =>  @drought.storage().with_commas()

views/dry_spells.stet views/dry_spells.tests results.tests
  shapes.low_water(run, @days)  =>  shapes.high_water(run, @days)
  [results.findings.drought.span], @days  =>  empty_runs, @days
  0 366 {run.tank.capacity}  =>  0 366 {run.tank.starting_water()}
  to: row.from + row.days }  =>  to: row.from + 1 }
  has-failed={figures.empty_days > 0}  =>  has-failed={figures.empty_days > 1}
  words.counted(@empty_runs.size,  =>  words.counted(@run.empty_days,
  words.empty_days(figures.empty_days)  =>  words.empty_days(run.empty_days)

views/gap_list.stet
  if @runs.size > @listed {  =>  if @runs.size >= most_listed {
  counted(@runs.size - @listed,  =>  counted(@runs.size,

views/holidays_form.stet
  Holiday { ..holiday, last: value }  =>  Holiday { first: value, last: value }

views/lanes.stet views/chart.tests views/chart_controls.tests results.tests
  if run.is_sufficient() {  =>  if run.empty_days <= 1 {
  shapes.bands(@spills, shown)  =>  shapes.bands(@spills, rain_source.record.whole())
  results.holiday_spans, shown  =>  results.holiday_spans, rain_source.record.whole()
  shapes.high_water(run, shown)  =>  shapes.high_water(run, rain_source.record.whole())
  class="empty-runs" viewBox="0 0 {shown.length()} 1"  =>  class="empty-runs" viewBox="0 0 {shown.to} 1"
  {max(bars.tallest, 1)}"  =>  {max(bars.tallest, 20_000)}"
  if @width == 1 {  =>  if @width >= 1 {
  largest={max(@largest, @capacity)}  =>  largest={@capacity}
  best.plan.added_roof)  =>  household.spare_roof)
  run.outcomes.get(at)?.level  =>  run.outcomes.get(at)?.used
  if run.tank.tap > 0 {  =>  if run.tank.tap >= 0 {
  tap_line(run.tank, shown)  =>  tap_line(results.chosen_run.tank, shown)
  words.liters(day.short)  =>  words.liters(day.used)
  @capacity == household.sizes.chosen  =>  @capacity <= household.sizes.chosen

views/missing_days.stet
  if not record.has_missing_days() {  =>  if record.gaps.is_empty() {

views/number_field.stet views/prices_form.tests views/number_field.tests
  least: 0, most: money.max_shillings  =>  least: 1, most: money.max_shillings
  if @may_be_blank and text.is_blank() { return none }  =>  if @may_be_blank and text.is_blank() { return 0 }
  { number } else { before }  =>  { number } else { none }

views/number_field.stet
  if event.key == "Enter" { settle() }  =>  if event.key == "Escape" { settle() }
  (text, allowed.amount_for(text, before))  =>  (text, allowed.amount_for(text, none) else 1)

views/plans.stet
  budget - best.price  =>  best.price
  is_sufficient != true  =>  is_sufficient == false
  <MissingDaysCaveat consequence={:dearer_plan}/>  =>  if rain_source.record.gaps.size > 0 { <MissingDaysCaveat consequence={:dearer_plan}/> }
  if shown.is_roof_too_small() {  =>  if results.findings.is_roof_too_small() {
  {shown.figures.failed_years} of  =>  {shown.figures.empty_days} of
  shown.run.tank.below_tap()  =>  0
  if capacities[..at].has(capacity) { continue }  =>  if at > 0 { continue }

views/prices_form.stet
  amount={household.jerrycan_price}  =>  amount={household.roof_price}

views/rain_form.stet
  (@text, @first_date) = ("", none)  =>  @text = ""
  restart on @text, @first_date  =>  restart on @text
  left_out.above > 0  =>  left_out.above > 1
  counted(left_out.below,  =>  counted(left_out.above,
  is some(warning) {  =>  is some(warning) and record.missing_days > 1 {
  record.date_of(at)  =>  record.date_of(0)

views/rain_form.stet rain_source.tests
  if rain_source.is_made_up { rain_source.climate.name }  =>  if not rain_source.has_pasted { rain_source.climate.name }

views/roof_and_use_forms.stet views/roof_and_use_forms.tests saving.tests
  record, results.findings.collected)  =>  record, results.findings.wanted)
  amount={household.roof.caught_percent}  =>  amount={household.roof_area}
  most={100}  =>  most={99}

views/roof_or_tank.stet views/roof_or_tank.tests results.tests
  "{empty_days * 100 / max(@most, 1)}%"  =>  "{@most * 100 / max(empty_days, 1)}%"
  with_more_tank == 0 {  =>  with_more_tank <= 1 {
  found.with_more_roof - found.with_more_tank  =>  found.as_it_is - min(found.with_more_roof, found.with_more_tank)
  sentence = conclusion(from_empty)  =>  sentence = conclusion(Comparison { ..from_empty, with_more_roof: 0 })
  count = found.as_it_is - found.with_more_tank  =>  count = found.as_it_is

views/size_picker.stet views/roof_or_tank.tests
  capacity == household.sizes.chosen  =>  capacity >= household.sizes.chosen

views/sizes_table.stet views/sizes_table.tests results.tests
  if row.is_sufficient {  =>  if row.failed_years == 0 or row.empty_days == 1 {
  words.days(row.shown.longest_run)  =>  words.days(row.shown.empty_days)
  results.years.size  =>  max(rain_source.record.rain.size / 365, 1)
  summaries.first()?  =>  summaries.last()?

views/tank_picture.stet views/chart.tests
  y={58.0 - @depth}  =>  y={14.0}

views/tanks_form.stet
  least={0}  =>  least={1}

views/tanks_form.stet saving.tests
  value={household.start}  =>  value={tank.Start.full}

rules/empty_start.stet views/sizes_table.tests results.tests
  if start == :full { some(figure_for  =>  if start == :empty { some(figure_for
  some(rows[at])  =>  rows.get(at + 1)

rules/empty_start.stet views/answer.tests
  start => empty_days_with(roof, Tank { ..offered, start },  =>  _ => empty_days_with(roof, offered,

rules/empty_start.stet views/costs_table.tests
  fn no_longer_pays(shown: Costs, from_empty: Costs)  =>  fn no_longer_pays(from_empty: Costs, shown: Costs)

rules/rainfall.stet rules/rainfall.tests views/rain_form.tests
  @rain.size >= 365  =>  @rain.size >= 30
  total * 36_525  =>  total * 36_500

rules/shapes.stet
  day.level + day.used).max()  =>  day.level + day.used).min()
  record.rain[column.from..column.to].sum()  =>  record.rain[column.from]
  column => wanted[column.to - 1]  =>  column => wanted[column.from]

rules/words.stet views/answer.tests
  if count == 0 {  =>  if count <= 1 {
  if liters_below_tap == 0 {  =>  if liters_below_tap >= 0 {
