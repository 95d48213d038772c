import ../rules/money { Shillings }
import ../rules/words

// A whole number from `least` to `most`, and its unit. If it's left blank, it gets its number back.
pub view NumberField(label: Str, unit: Str, amount: Int, least: Int = 1, most: Int, on.enter: Int) {
  <Field
    label={label}
    unit={unit}
    amount={amount}
    allowed={Allowed { least, most, may_be_blank: false }}
    on.enter={if value is some(number) { on.enter(number) }}
  />
}

// A price or a budget, which is blank while it's unknown.
pub view MoneyField(label: Str, amount: Shillings?, on.enter: Shillings?) {
  <Field
    label={label}
    amount={amount}
    allowed={Allowed { least: 0, most: money.max_shillings, may_be_blank: true }}
    on.enter={on.enter(value.map(number => Shillings(number)))}
  />
}

data Allowed { least: Int, most: Int, may_be_blank: Bool }

// On the way to a roof of 5000, the page has seen 500. Text that's refused stands for the amount
// from before, so that the page never keeps a figure that nobody meant.
fn Allowed.amount_for(self, text: Str, before: Int?) -> Int? {
  if @may_be_blank and text.is_blank() { return none }
  if words.read_whole(text, @most, least: @least) is some(number) { number } else { before }
}

// The page follows each key that leaves it valid.
view Field(label: Str, unit: Str = "", amount: Int?, allowed: Allowed, on.enter: Int?) {
  // While the field is being edited, this has its text, and the amount that was last settled.
  var editing: (Text, Int?)? = none
  live is_wrong =
    @editing is some((text, _)) and not text.is_blank() and allowed.amount_for(text, none) is none
  live settled = if amount is some(number) { "{number}" } else { "" }

  // Start over, or another tab, may change the amount while the field still has the focus.
  task drop_stale_text {
    restart on amount

    if @editing is some((text, before)) and amount != allowed.amount_for(text, before) {
      @editing = none
    }
  }

  fn enter(text: Str) {
    before = if @editing is some((_, earlier)) { earlier } else { amount }
    @editing = (text, before)
    on.enter(allowed.amount_for(text, before))
  }

  // Enter settles an amount, as leaving the field does. Text that's refused stays, to be mended.
  fn settle() {
    if @editing is some((text, before)) { @editing = (text, allowed.amount_for(text, before)) }
  }

  <label class="number-field">
    <span>{label}</span>
    <span class="input">
      <input
        inputmode="numeric"
        aria-label={label}
        aria-invalid={@is_wrong}
        placeholder={if allowed.may_be_blank { some("unknown") } else { none }}
        value={if @editing is some((text, _)) { text } else { @settled }}
        on.input={enter(value)}
        on.keydown={if event.key == "Enter" { settle() }}
        on.blur={@editing = none}
      />
      if not unit.is_empty() { <span class="muted">{unit}</span> }
    </span>
    if @is_wrong {
      <small class="danger" role="alert">
        "Enter a whole number from {allowed.least} to {allowed.most.with_commas()}."
      </small>
    }
  </label>
}
