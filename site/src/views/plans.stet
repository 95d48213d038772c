// The best plan that the family can afford, and the cheapest that never fails.
import ../household
import ../rain_source
import ../results
import ../rules/outlook { PlanOutlook }
import ../rules/plans { Plan }
import ../rules/words
import ./missing_days { MissingDaysCaveat }

pub view Plans() {
  lowest_price = results.lowest_price else return
  most_reliable = results.most_reliable_plan else return

  <section class="sheet" id="plans">
    <h2>"What the family's money buys"</h2>
    <p class="hint">
      "A plan is up to three tanks, joined to work as one. "
      if household.spare_roof == 0 {
        "There's no roof to add. "
      } else if household.roof_price is none {
        "Roof has no price, so none is added. "
      } else {
        "It may add up to {household.spare_roof.with_commas()} m² of roof. "
      }
      "These are totals for all {words.length_of(rain_source.record)}."
    </p>
    <div class="cards">
      if household.budget is some(budget) {
        <WithinBudget budget={budget} lowest_price={lowest_price}/>
      }

      // A best plan that's sufficient is also the cheapest that is, and has been shown already.
      if results.best_plan?.figures.is_sufficient != true {
        <CheapestSufficient most_reliable={most_reliable}/>
      }
    </div>
    <MissingDaysCaveat consequence={:dearer_plan}/>
  </section>
}

view WithinBudget(budget: Int, lowest_price: Int) {
  <article id="best-plan">
    if results.best_plan is some(best) {
      <h3>
        "The best plan within {words.shillings(budget)}"
        if best.figures.is_sufficient { ", and the cheapest sufficient plan" }
      </h3>
      <Details shown={best}/>
      <p class="left">"It leaves {words.shillings(budget - best.price)} of the budget."</p>
    } else {
      <h3>"No plan fits within {words.shillings(budget)}"</h3>
      <p>"The lowest price of any plan is {words.shillings(lowest_price)}."</p>
    }
  </article>
}

view CheapestSufficient(most_reliable: PlanOutlook) {
  <article id="sufficient-plan">
    if most_reliable.figures.is_sufficient {
      <h3>"The cheapest sufficient plan"</h3>
      <Details shown={most_reliable}/>
    } else {
      <h3>"No plan is sufficient"</h3>
      <p>
        "At any price, the fewest empty days that a plan leaves is {most_reliable.figures.empty_days.with_commas()}."
      </p>
    }
  </article>
}

view Details(shown: PlanOutlook) {
  <p class="parts">{parts(shown.plan)}</p>
  <dl>
    <div><dt>"Price"</dt><dd>{words.shillings(shown.price)}</dd></div>
    <div><dt>"Holds"</dt><dd>{words.liters(shown.figures.capacity)}</dd></div>
    <div>
      <dt>"Empty days"</dt>
      if shown.figures.is_sufficient {
        <dd class="success">"None: sufficient"</dd>
      } else {
        <dd class="fails">{shown.figures.empty_days.with_commas()}</dd>
      }
    </div>
    <div>
      <dt>"Years it runs dry"</dt>
      <dd>"{shown.figures.failed_years} of {results.years.size}"</dd>
    </div>
    <div><dt>"Jerrycans to fetch"</dt><dd>{shown.figures.jerrycans.with_commas()}</dd></div>
  </dl>
  if shown.empty_days_from_empty is some(count) {
    <p class="empty-start">
      "It starts full. {words.empty_start(count, shown.run.tank.below_tap(), "as new tanks do")}"
    </p>
  }
  if shown.is_roof_too_small() {
    <p class="caveat">
      "This plan's roof collects less than the family uses: {words.liters(shown.collected)}, against {words.liters(shown.wanted)}."
      if shown.figures.is_sufficient {
        " It only lasts by using up the water that it started with."
      }
    </p>
  }
}

const tank_counts: List<Text> = ["one tank", "two tanks", "three tanks"]

// Such as "Two tanks of 300 L, one tank of 700 L and 20 m² more roof".
fn parts(plan: Plan) -> Text {
  capacities = plan.tanks.map(part => part.capacity)
  var tanks = List<Text>()
  for at, capacity in capacities {
    if capacities[..at].has(capacity) { continue }
    count = capacities.count(other => other == capacity)
    tanks.push("{tank_counts[count - 1]} of {words.liters(capacity)}")
  }

  roof = if plan.added_roof == 0 { "no" } else { "{plan.added_roof.with_commas()} m²" }
  listed = "{tanks.join(", ")} and {roof} more roof"
  listed[..1].upper_ascii() + listed[1..]
}
