// What things cost, and what the family can spend.
import icons { Icon }
import ../household
import ../rules/words
import ./number_field { MoneyField }

pub view PricesForm() {
  <section id="prices">
    <h2><Icon name={icons.coins}/>"Prices, in shillings"</h2>
    for capacity in household.sizes.all {
      <MoneyField
        label="Tank of {words.liters(capacity)}"
        amount={household.sizes.prices.get(capacity)}
        on.enter={household.set_size_price(capacity, value)}
      />
    }
    <MoneyField
      label="Added roof, per m²"
      amount={household.roof_price}
      on.enter={household.set_roof_price(value)}
    />
    <MoneyField
      label="A fetched jerrycan"
      amount={household.jerrycan_price}
      on.enter={household.set_jerrycan_price(value)}
    />
    <MoneyField
      label="The family's budget"
      amount={household.budget}
      on.enter={household.set_budget(value)}
    />
    <p class="hint screen-only">
      "Price a tank to see what the family's money buys. A blank is unknown, and never free."
    </p>
  </section>
}
