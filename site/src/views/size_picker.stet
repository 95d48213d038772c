import ../household
import ../rules/words

// The whole page has one chosen size, whichever picker chose it.
pub view SizePicker(label: Str) {
  <div class="segmented" role="group" aria-label={label}>
    for capacity in household.sizes.all {
      <button
        class="small"
        aria-pressed={capacity == household.sizes.chosen}
        on.click={household.choose_size(capacity)}
      >
        {words.liters(capacity)}
      </button>
    }
  </div>
}
