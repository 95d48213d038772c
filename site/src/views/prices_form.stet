// What things cost, and what the family can spend.
import icons { Icon }
import ../plan
import ../rules/words
import ./number_field { MoneyField }

pub view PricesForm() {
  <section id="prices">
    <h2><Icon name={icons.coins}/>"Prices, in shillings"</h2>
    for capacity in plan.sizes.all {
      <MoneyField
        label="Tank of {words.liters(capacity)}"
        amount={plan.sizes.prices.get(capacity)}
        on.enter={plan.set_size_price(capacity, value)}
      />
    }
    <MoneyField
      label="Added roof, per m²"
      amount={plan.roof_price}
      on.enter={plan.set_roof_price(value)}
    />
    <MoneyField
      label="A fetched jerrycan"
      amount={plan.jerrycan_price}
      on.enter={plan.set_jerrycan_price(value)}
    />
    <MoneyField label="The family's budget" amount={plan.budget} on.enter={plan.set_budget(value)}/>
    <p class="hint screen-only">
      "Price a tank to see what the family's money buys. A blank is unknown, and never free."
    </p>
  </section>
}
