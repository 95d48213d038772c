// The dates on which more people are home.
import icons { Icon }
import ../household
import ../rules/holidays { DayOfYear, Holiday }
import ../rules/words

pub view HolidaysForm() {
  <section>
    <h2><Icon name={icons.calendar_days}/>"School holidays"</h2>
    <ul tabindex="-1">
      for at, holiday in household.habits.holidays key at {
        <li>
          <DayPicker
            label="Holiday {at + 1} begins"
            date={holiday.first}
            on.pick={household.set_holiday(at, Holiday { ..holiday, first: value })}
          />
          <span class="muted">"to"</span>
          <DayPicker
            label="Holiday {at + 1} ends"
            date={holiday.last}
            on.pick={household.set_holiday(at, Holiday { ..holiday, last: value })}
          />
          <button
            class="ghost icon small screen-only"
            aria-label="Remove holiday {at + 1}"
            on.click={household.remove_holiday(at)}
          >
            <Icon name={icons.x}/>
          </button>
        </li>
      }
    </ul>
    <div class="row">
      <p class="hint" id="holiday-days">
        "{words.days(holidays.days_a_year(household.habits.holidays))} a year"
      </p>
      <button class="small end screen-only" on.click={household.add_holiday()}>
        "Add a holiday"
      </button>
    </div>
  </section>
}

view DayPicker(label: Str, date: DayOfYear, on.pick: DayOfYear) {
  <select
    aria-label="{label}: day"
    value={date.day}
    on.change={on.pick(DayOfYear(date.month, value))}
  >
    for day in 1..=holidays.longest(date.month) { <option value="{day}">"{day}"</option> }
  </select>
  <select
    aria-label="{label}: month"
    value={date.month}
    on.change={on.pick(DayOfYear(value, date.day))}
  >
    for month in 1..=12 { <option value="{month}">{words.month(month)}</option> }
  </select>
}
