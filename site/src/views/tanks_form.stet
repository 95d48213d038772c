// The sizes to compare, how much of each is below its tap, and how much water they start with.
import icons { Icon }
import ../household
import ../rules/sizes
import ../rules/tank
import ../rules/words
import ./number_field { NumberField }

pub view TanksForm() {
  var typed = ""
  var problem: Text? = none

  fn add() {
    capacity = words.read_whole(@typed, tank.max_capacity) else {
      @problem = "Enter whole liters, from 1 to {tank.max_capacity.with_commas()}."
      return
    }

    household.add_size(capacity) catch refusal {
      @problem = match refusal {
        :already_there => "That size is already there."
        :too_many => "The chart holds {sizes.max_count} sizes. Remove one first."
      }

      return
    }

    (@typed, @problem) = ("", none)
  }

  fn remove(capacity: tank.Capacity) {
    household.remove_size(capacity)
    @problem = none
  }

  <section>
    <h2><Icon name={icons.cylinder}/>"Tanks"</h2>
    <ul class="sizes" tabindex="-1">
      for capacity in household.sizes.all {
        <li>
          <span>{words.liters(capacity)}</span>
          <button
            class="ghost icon small screen-only"
            aria-label="Remove {words.liters(capacity)}"
            disabled={household.sizes.all.size == 1}
            on.click={remove(capacity)}
          >
            <Icon name={icons.x}/>
          </button>
        </li>
      }
    </ul>
    <form class="screen-only" on.submit={add()}>
      <input
        inputmode="numeric"
        aria-label="Another size, in liters"
        placeholder="Another size, in liters"
        value={edit @typed}
        on.input={@problem = none}
      />
      <button class="small">"Add size"</button>
    </form>
    if @problem is some(message) { <p class="hint danger" role="alert">{message}</p> }
    <NumberField
      label="Below the tap"
      unit="%"
      amount={household.tap}
      least={0}
      most={tank.max_tap}
      on.enter={household.set_tap(value)}
    />
    <select
      aria-label="Starting water"
      value={household.start}
      on.change={household.set_start(value)}
    >
      <option value="full">"Each starts full"</option>
      <option value="empty">"Each starts empty"</option>
    </select>
  </section>
}
