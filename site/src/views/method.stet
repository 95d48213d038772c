// What the figures take for granted, for anyone who wants to check them.
import ../household

pub view Method() {
  <section class="sheet" id="method">
    <h2>"How it's worked out"</h2>
    <ul>
      <li>
        "A millimeter of rain on a square meter is a liter. Each day's catch is rounded down to whole liters."
      </li>
      <li>
        "Each day the rain comes first, whatever doesn't fit spills, and then the family draws its water."
      </li>
      <li>
        "The family doesn't ration, and the tank doesn't leak. "
        if household.tap == 0 {
          "Every liter in it can be drawn."
        } else {
          "The {household.tap}% of its size that's below the tap, rounded down to whole liters, can't be drawn, but counts as remaining. A tank is empty once it's down to its tap."
        }
      </li>
      <li>
        "A size is called sufficient only if it has no empty day in the whole record. The next drought may be worse than any that's in it."
      </li>
    </ul>
  </section>
}
