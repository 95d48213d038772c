// The whole page against a plain model that shares no code with the rules.
import test_tabs { BrowserTab, css }
import ./helpers {
  SavedDay, SavedGap, SavedHoliday, SavedHousehold, SavedRecord, SavedSizes, budget, jerrycan_price,
  open_saved, roof_price, rows_of, spare_roof, text_of,
}

with test_tabs

// Everything is small, so that tanks often just fill or just last, and every figure is under 1,000.
type Small = Int where 1 <= it <= 30
type Shower = dry | unread | wet(millimeters: Small)

// The rain begins on 22 December 2020, so the new year is its day 10, counting from 0.
data Household {
  first_shower: Small,
  showers: [Shower; 19],
  area: Int where 1 <= it <= 3,
  spare_roof: Int where 0 <= it <= 3,
  term_use: Small,
  holiday_use: Small,
  holiday_from: Int where 0 <= it < 10,
  holiday_to: Int where 10 <= it < 20,
  steps: [Small; 3],
  chosen: Int where 0 <= it < 3,
  starts_full: Bool,
  tap: Int where 0 <= it <= 25,
}

const day_count = 20
const new_year = 10

fn Household.millimeters(self, at: Int) -> Int {
  if at == 0 { return @first_shower }
  if @showers[at - 1] is :wet(millimeters) { millimeters } else { 0 }
}

fn Household.is_unread(self, at: Int) -> Bool { at > 0 and @showers[at - 1] == :unread }

fn Household.unread_days(self) -> Int { @showers.count(shower => shower == :unread) }

// The first day and the length of each run of days with no reading.
fn Household.gaps(self) -> List<(Int, Int)> {
  runs_in(List.filled_by(day_count, at => @is_unread(at)))
}

// The roof catches half of the rain.
fn Household.collected(self, at: Int, area: Int) -> Int { @millimeters(at) * area / 2 }

fn Household.wanted(self, at: Int) -> Int {
  if @holiday_from <= at <= @holiday_to { @holiday_use } else { @term_use }
}

fn Household.sizes(self) -> List<Int> { List.filled_by(3, at => @steps[..=at].sum() * 3) }

fn Household.unfilled(self) -> Household { Household { ..self, starts_full: false } }

fn Household.below_tap(self, size: Int) -> Int { size * @tap / 100 }

data History {
  short: List<Int>,
  starting: Int,
  collected: Int,
  used: Int,
  spilled: Int,
  level: Int,
}

fn Household.history(self, size: Int, area: Int, do_gaps_fill: Bool = false) -> History {
  starting = if @starts_full { size } else { @below_tap(size) }
  var found = History { short: [], starting, collected: 0, used: 0, spilled: 0, level: starting }
  for at in 0..day_count {
    if do_gaps_fill and @is_unread(at) { found.level = size }
    for _ in 0..@collected(at, area) {
      found.collected += 1
      if found.level < size { found.level += 1 } else { found.spilled += 1 }
    }

    found.short.push(0)
    for _ in 0..@wanted(at) {
      if found.level > @below_tap(size) {
        found.level -= 1
        found.used += 1
      } else {
        found.short[at] += 1
      }
    }
  }

  found
}

fn History.empty_days(self) -> Int { @short.count(liters => liters > 0) }

// The first day and the length of each dry spell.
fn History.spells(self) -> List<(Int, Int)> { runs_in(@short.map(liters => liters > 0)) }

fn runs_in(marks: [Bool]) -> List<(Int, Int)> {
  var found = List<(Int, Int)>()
  for at, is_marked in marks {
    if is_marked and (at == 0 or not marks[at - 1]) {
      found.push((at, marks[at..].find(false) else day_count - at))
    }
  }

  found
}

fn open_with(home: Household) -> BrowserTab {
  holiday = SavedHoliday {
    first: SavedDay { month: 12, day: 22 + home.holiday_from },
    last: SavedDay { month: 1, day: home.holiday_to - 9 },
  }

  open_saved(
    home: SavedHousehold {
      roof_area: home.area,
      spare_roof: home.spare_roof,
      caught_percent: 50,
      term_use: home.term_use,
      holiday_use: home.holiday_use,
      holidays: [holiday],
      start: if home.starts_full { "full" } else { "empty" },
      tap: home.tap,
      sizes: SavedSizes { all: home.sizes(), chosen: home.sizes()[home.chosen] },
    },
    record: SavedRecord {
      first_date: "2020-12-22",
      rain: List.filled_by(day_count, at => home.millimeters(at) * 100),
      missing_days: home.unread_days(),
      gaps: home.gaps().map(((from, days)) => SavedGap { from, to: from + days }),
    },
  )
}

fn date(at: Int) -> Text {
  if at < new_year { "{22 + at} Dec 2020" } else { "{at - 9} Jan 2021" }
}

fn empty_days(count: Int) -> Text { count.with_noun("empty day", "empty days") }

fn cost_of_an_empty_start(count: Int, below_tap: Int) -> Text {
  cost = "it would have {if count == 0 { "no empty days" } else { empty_days(count) }}."
  if below_tap == 0 { return cost }
  "{below_tap} L below its tap, {cost} A new tank has to be given that water first, or it may do worse."
}

fn conclusion(counts: [Int]) -> Text {
  (now, more_tank, more_roof) = (counts[0], counts[1], counts[2])
  if now == 0 {
    return "This tank never fails in the record, so it needs neither."
  }

  if more_roof < more_tank {
    return "More roof helps more, by {empty_days(more_tank - more_roof)}."
  }

  if more_tank < more_roof {
    return "More tank helps more, by {empty_days(more_roof - more_tank)}."
  }

  if more_tank == now { "Neither of these saves a single day." } else { "The two help equally." }
}

fn expect_the_answer(tab: BrowserTab, home: Household) {
  var worst = (0, 0, 0)
  for to in 1..=day_count {
    for from in reverse 0..to {
      storage = List.filled_by(to - from, at => home.wanted(from + at)).sum()
        - List.filled_by(to - from - 1, at => home.collected(from + 1 + at, home.area)).sum()
      if storage > worst.0 { worst = (storage, from, to) }
    }
  }

  (storage, from, to) = worst
  expect text_of(tab, ".stored dd") == "{storage} L"
  expect text_of(tab, ".needed dt") == "Needed in {(to - from).with_noun("day", "days")}"
  expect text_of(tab, ".story").starts_with("Say the tank is brim full on {date(from)}.")
  unread = home.showers[max(from - 1, 0)..to - 1].count(shower => shower == :unread)
  expect tab.count(css("#drought .warning")) == min(unread, 1)
  if unread > 0 {
    expect text_of(tab, "#drought .warning").contains("has {unread} day")
  }

  var to_buy = storage
  while to_buy - home.below_tap(to_buy) < storage { to_buy += 1 }
  below = home.below_tap(to_buy)
  expect text_of(tab, ".tap-allowance").contains("{to_buy} liters, of which {below} lie")
    == (below > 0)

  // Twenty days can't take more than 600 liters, which any tank of 800 has above its tap.
  var least = 1
  while least <= 800 and home.history(least, home.area).empty_days() > 0 { least += 1 }
  wanted = List.filled_by(day_count, at => home.wanted(at)).sum()
  (headline, lead) = (text_of(tab, ".answer h2"), text_of(tab, ".lead"))
  is_roof_short = home.history(1, home.area).collected < wanted
  expect text_of(tab, ".answer").contains("Only more roof")
    == (is_roof_short and home.unread_days() == 0)
  if is_roof_short {
    condition = if home.unread_days() == 0 { "" } else { " if the days with no reading were dry" }
    expect headline.starts_with("This roof can't keep up{condition}.")
    expect lead.contains(
      if least > 800 { "No size is sufficient." } else { "A tank of {least} L would last" }
    )
  } else if least > 800 {
    expect headline == "No size gets through all 20 days."
    expect lead.ends_with("it would take {to_buy} L.")
  } else {
    expect headline == "It takes {least} liters to get through all 20 days."
  }

  is_named = not lead.contains("No size is sufficient.")
  expect text_of(tab, ".below-tap").starts_with("Of those {to_buy} liters, {below} lie")
    == (is_named and below > 0)
  expect_what_the_size_rests_on(tab, home, if least <= 800 { least } else { none })
}

fn expect_what_the_size_rests_on(tab: BrowserTab, home: Household, named: Int?) {
  (shown_need, full_start) = (text_of(tab, ".shown-need strong"), text_of(tab, ".full-start"))
  size = named else {
    expect shown_need == "" and full_start == ""
    return
  }

  var least = 1
  while home.history(least, home.area, do_gaps_fill: true).empty_days() > 0 { least += 1 }
  expect shown_need == if least < size { least.with_noun("liter", "liters") } else { "" }
  if home.starts_full {
    count = home.unfilled().history(size, home.area).empty_days()
    expect full_start.ends_with(cost_of_an_empty_start(count, home.below_tap(size)))
  } else {
    expect full_start == ""
  }
}

fn expect_the_gaps(tab: BrowserTab, home: Household) {
  listed = home.gaps().sorted_by(gap => -gap.1).map(((from, days)) => {
    if days == 1 {
      "{date(from)}, 1 day"
    } else {
      "{date(from)} to {date(from + days - 1)}, {days} days"
    }
  })

  expect tab.texts(css("#gaps li")) == listed[..min(listed.size, 5)]
  expect tab.attribute(css(".gap-bars path"), "d")
    == home.gaps().map(((from, days)) => "M{from} 0h{days}v1h-{days}Z").join("")
}

// Any section that says what more tank or roof would buy has to own up to the days with no reading.
fn expect_the_unread_days_in(tab: BrowserTab, home: Household, sections: [Text]) {
  count = "no reading for {home.unread_days().with_noun("day", "days")}."
  for section in sections {
    warning = text_of(tab, "{section} > .caveat")
    expect if home.unread_days() == 0 { warning == "" } else { warning.contains(count) }
  }
}

// The empty days that the step up to the size in place `at` saves.
fn Household.gain(self, at: Int) -> Int {
  @history(@sizes()[at - 1], @area).empty_days() - @history(@sizes()[at], @area).empty_days()
}

fn expect_each_gain(tab: BrowserTab, home: Household) {
  expect tab.texts(css(".gain"))
    == ["–"] + [1, 2].map(at => {
      (shown, unfilled) = (home.gain(at), home.unfilled().gain(at))
      gain = if shown == 0 { "Nothing" } else { "{shown.with_noun("day", "days")} of water" }
      if unfilled >= shown { return gain }
      "{gain} From an empty start: {if unfilled == 0 { "nothing" } else { unfilled.with_noun("day", "days") }}"
    })
}

fn expect_each_size(tab: BrowserTab, home: Household) {
  (table, accounts) = (rows_of(tab, "#sizes"), rows_of(tab, "#accounts"))
  outcomes = tab.texts(css(".outcome"))
  expect table.size == 3 and accounts.size == 3 and outcomes.size == 3
  for at, size in home.sizes() {
    found = home.history(size, home.area)
    count = found.empty_days()
    expect outcomes[at] == if count == 0 { "Sufficient" } else { empty_days(count) }
    expect table[at].starts_with(
      "{size} L | {if count == 0 { "None: sufficient" } else { "{count}" }} |"
    )

    failed_years =
      [found.short[..new_year].sum(), found.short[new_year..].sum()].count(liters => liters > 0)
    longest = found.spells().map(spell => spell.1).max() else 0
    jerrycans = (found.short.sum() + 19) / 20
    expect table[at].ends_with(
      "| {failed_years} of 2 | {longest.with_noun("day", "days")} | {jerrycans}"
    )
    expect accounts[at]
      == "{size} L | {found.starting} | {found.collected} | {found.used} | {found.spilled} | {found.level}"
  }
}

fn Household.larger(self) -> Int { @sizes().get(@chosen + 1) else @sizes()[@chosen] * 2 }

// The empty days as things are, with more tank, and with more roof.
fn Household.choices(self) -> List<Int> {
  (size, larger) = (@sizes()[@chosen], @larger())
  [@history(size, @area), @history(larger, @area), @history(size, @area + @spare_roof)].map(
    choice => choice.empty_days()
  )
}

fn expect_the_advice(tab: BrowserTab, home: Household) {
  (shown, unfilled) = (home.choices(), home.unfilled().choices())
  (counts, advice) = (tab.texts(css("#roof-or-tank .count")), text_of(tab, ".advice strong"))
  if home.spare_roof > 0 {
    expect counts == shown.map(empty_days) and advice == conclusion(shown)
  } else {
    saved = shown[0] - shown[1]
    expect counts == shown[..2].map(empty_days) and advice.starts_with("There's no roof to add.")
    expect advice.ends_with(
      if saved == 0 {
        "saves no empty days."
      } else {
        "{home.larger()} L saves {empty_days(saved)}."
      }
    )
    expect not text_of(tab, ".advice").contains("more roof")
  }

  note = text_of(tab, ".advice .from-empty").lower_ascii()
  if shown[1] < shown[2] and unfilled[1] >= unfilled[2] {
    from_empty = if home.spare_roof > 0 { conclusion(unfilled) } else { "It saves no empty days." }
    expect note.ends_with("from an empty start, {from_empty.lower_ascii()}")
  } else {
    expect note == ""
  }
}

fn expect_the_chosen_size(tab: BrowserTab, home: Household) {
  size = home.sizes()[home.chosen]
  found = home.history(size, home.area)
  expect text_of(tab, ".tank-label[aria-pressed=true] strong") == "{size} L"

  for row, (from, to) in [(0, new_year), (new_year, day_count)] {
    rain = List.filled_by(to - from, at => home.millimeters(from + at)).sum()
    count = found.short[from..to].count(liters => liters > 0)
    expect tab.attribute(css(".year:nth-of-type({row + 1})"), "aria-label")
      == "{2020 + row}: {rain} mm, {empty_days(count)}"
  }

  spells = found.spells().sorted_by(spell => -spell.1).map(((from, days)) => {
    "{date(from)} | {days} | {found.short[from..from + days].sum()} L"
  })

  if spells.is_empty() {
    expect tab.count(css(".spell-list")) == 0
  } else {
    expect rows_of(tab, ".spell-list") == spells
    expect text_of(tab, "#dry-spells .hint")
      .contains("runs dry {spells.size.with_noun("time", "times")}.")
  }
}

test "the page agrees with tanks that are filled and drawn a liter at a time" (home: Household) {
  set_time_limit(120s)
  tab = open_with(home)
  expect_the_answer(tab, home)
  expect_the_gaps(tab, home)
  expect_the_unread_days_in(tab, home, ["#sizes", "#roof-or-tank"])
  expect_each_size(tab, home)
  expect_each_gain(tab, home)
  expect_the_advice(tab, home)
  expect_the_chosen_size(tab, home)
}

type Price = Int where 0 <= it <= 9

// The size in place `unpriced` has no price. There are only three, so 3 leaves them all priced.
data Market {
  tanks: [Price; 3],
  unpriced: Int where 0 <= it <= 3,
  roof: Price?,
  jerrycan: Price,
  budget: Int where 0 <= it <= 25,
}

// Each priced size, and its price.
fn Market.stock(self, home: Household) -> List<(Int, Int)> {
  [0, 1, 2].filter(at => at != @unpriced).map(at => (home.sizes()[at], @tanks[at]))
}

data Plan { tanks: List<Int>, roof: Int, price: Int, history: History }

// Every plan, with the best first.
fn Market.plans(self, home: Household) -> List<Plan> {
  var plans = List<Plan>(), piles: List<List<(Int, Int)>> = [[]]
  for _ in 1..=3 {
    piles = piles.flat_map(pile => @stock(home).map(added => pile + [added]))
    for pile in piles.filter(pile => pile == pile.sorted()) {
      for roof in 0..=if @roof is none { 0 } else { home.spare_roof } {
        tanks = pile.map(part => part.0)
        price = pile.sum(part => part.1) + roof * (@roof else 0)
        plans.push(Plan {
          tanks,
          roof,
          price,
          history: home.history(tanks.sum(), home.area + roof),
        })
      }
    }
  }

  plans.sorted_by(offer => {
    (offer.history.empty_days(), offer.price, offer.tanks.size, offer.roof, -offer.tanks.sum())
  })
}

fn expect_the_card(tab: BrowserTab, id: Str, home: Household, offer: Plan) {
  (short, liters) = (offer.history.short, offer.tanks.sum())
  count = offer.history.empty_days()
  parts = text_of(tab, "{id} .parts").lower_ascii()
  for size in offer.tanks {
    number = ["one tank", "two tanks", "three tanks"][offer.tanks.count(other => other == size) - 1]
    expect parts.contains("{number} of {size} l")
  }

  expect parts.ends_with(" and {if offer.roof == 0 { "no" } else { "{offer.roof} m²" }} more roof")
  expect tab.texts(css("{id} dd")) == [
    offer.price.with_noun("shilling", "shillings"),
    "{liters} L",
    if count == 0 { "None: sufficient" } else { "{count}" },
    "{[short[..new_year].sum(), short[new_year..].sum()].count(lack => lack > 0)} of 2",
    "{(short.sum() + 19) / 20}",
  ]

  wanted = offer.history.used + short.sum()
  expect tab.count(css("{id} .caveat")) == if offer.history.collected < wanted { 1 } else { 0 }
  if count == 0 and home.starts_full {
    unfilled = home.unfilled().history(liters, home.area + offer.roof)
    expect text_of(tab, "{id} .empty-start")
      .ends_with(cost_of_an_empty_start(unfilled.empty_days(), home.below_tap(liters)))
  } else {
    expect tab.count(css("{id} .empty-start")) == 0
  }
}

fn expect_the_plans(tab: BrowserTab, home: Household, market: Market) {
  plans = market.plans(home)
  best = plans.first_where(offer => offer.price <= market.budget)
  if best is some(offer) {
    expect_the_card(tab, "#best-plan", home, offer)
    expect text_of(tab, "#best-plan .left").starts_with("It leaves {market.budget - offer.price} ")
    found = offer.history
    expect rows_of(tab, "#accounts")[3].ends_with(
      "roof | {found.starting} | {found.collected} | {found.used} | {found.spilled} | {found.level}"
    )
  } else {
    lowest = plans.map(offer => offer.price).sorted()[0]
    expect text_of(tab, "#best-plan p").starts_with("The lowest price of any plan is {lowest} ")
  }

  fewest = plans[0].history.empty_days()
  if best?.history.empty_days() == 0 {
    expect tab.count(css("#sufficient-plan")) == 0
  } else if fewest == 0 {
    expect_the_card(tab, "#sufficient-plan", home, plans[0])
  } else {
    expect text_of(tab, "#sufficient-plan p").ends_with(" is {fewest}.")
  }
}

fn Market.fetching(self, home: Household, size: Int) -> Int {
  (home.history(size, home.area).short.sum() + 19) / 20 * @jerrycan
}

fn expect_the_costs(tab: BrowserTab, home: Household, market: Market) {
  rows = rows_of(tab, "#costs")
  wanted = List.filled_by(day_count, at => home.wanted(at)).sum()
  var paid = 0, fetched = (wanted + 19) / 20 * market.jerrycan
  var fetched_unfilled = fetched
  for at, size in home.sizes() {
    fetching = market.fetching(home, size)
    if at == market.unpriced {
      expect rows[at] == "{size} L | Unknown | {fetching} | –"
      continue
    }

    price = market.tanks[at]
    step = if price <= paid {
      "It costs no more"
    } else if price + fetching <= paid + fetched {
      "Pays for itself within the record"
    } else {
      "Doesn't pay"
    }

    expect rows[at].starts_with("{size} L | {price} | {fetching} | {step}")

    fetching_unfilled = market.fetching(home.unfilled(), size)
    saved_unfilled = fetched_unfilled - fetching_unfilled
    if step.starts_with("Pays") and saved_unfilled < price - paid {
      expect rows[at].ends_with(
        "From an empty start it would save {saved_unfilled}, and wouldn't pay for itself."
      )
    } else {
      expect not rows[at].contains("start")
    }

    (paid, fetched, fetched_unfilled) = (price, fetching, fetching_unfilled)
  }
}

// All that the page says whether or not there are prices.
fn water_figures(tab: BrowserTab) -> List<Text> {
  parts = ".answer, .readout, button.tank-label, #drought, #roof-or-tank, #gaps, #dry-spells"
  tab.texts(css(parts)) + tab.texts(css("#sizes tbody tr"))[..3] + rows_of(tab, "#accounts")[..3]
}

test "prices give the plans that trying every one does, and change no other figure" (
  home: Household,
  market: Market,
) {
  set_time_limit(120s)
  tab = open_with(home)
  before = water_figures(tab)
  for (size, price) in market.stock(home) { tab.paste("Tank of {size} L", "{price}") }
  if market.roof is some(price) { tab.paste(roof_price, "{price}") }
  tab.paste(jerrycan_price, "{market.jerrycan}")
  tab.paste(budget, "{market.budget}")
  expect_the_plans(tab, home, market)
  expect_the_costs(tab, home, market)
  expect_the_unread_days_in(tab, home, ["#plans", "#costs"])
  expect water_figures(tab) == before
}
