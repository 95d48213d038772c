import ../rules/words

// A whole number from 1 to `most`, and its unit. The page follows each key that leaves it valid.
pub view NumberField(label: Str, unit: Str, amount: Int, most: Int, on.enter: Int) {
  // While the field is being edited, this has its text, and the amount from before.
  var editing: (Text, Int)? = none
  live is_wrong =
    @editing is some((text, _)) and not text.is_blank() and words.read_whole(text, most) is none

  // Start over, or another tab, may change the amount while the field still has the focus.
  task drop_stale_text {
    restart on amount

    if @editing is some((text, before)) and amount != (words.read_whole(text, most) else before) {
      @editing = none
    }
  }

  // On the way to a roof of 5000, the page has seen 500. It goes back to the amount from before,
  // so that it never keeps a figure that nobody meant.
  fn enter(text: Str) {
    before = if @editing is some((_, earlier)) { earlier } else { amount }
    @editing = (text, before)
    on.enter(words.read_whole(text, most) else before)
  }

  <label class="number-field">
    <span>{label}</span>
    <span class="input">
      <input
        inputmode="numeric"
        aria-label={label}
        aria-invalid={@is_wrong}
        value={if @editing is some((text, _)) { text } else { "{amount}" }}
        on.input={enter(value)}
        on.blur={@editing = none}
      />
      <span class="muted">{unit}</span>
    </span>
    if @is_wrong {
      <small class="danger" role="alert">
        "Enter a whole number from 1 to {most.with_commas()}."
      </small>
    }
  </label>
}
