// What the agent is told when a paste is refused.
import ./pasted { Problem }
import ./rain_line { Mistake }

pub fn explanation(problem: Problem) -> Text {
  match problem {
    :no_readings => "There's no rainfall here. Give one day on each line."
    :too_long => "That covers more than 100 years. Check for a mistyped year."
    :late_start => "Check the year of the first day."
    :monthly_totals =>
      "These look like monthly totals. Daily rain is needed, with one day on each line."
    :repeated_date(line) => "Line {line} has a date that has already been given."
    :mixed_forms(line) => "Line {line} isn't like the first. Give every line a date, or none."
    :uneven_columns(line) => "Line {line} doesn't have the same columns as the first day. Write NA where there's no reading."
    :unreadable(line, mistake) => "Line {line} {complaint(mistake)}"
  }
}

table complaint(mistake: Mistake) -> Str {
  :bad_date      => "has a date that can't be read. Write 2019-03-27 or 27/03/2019."
  :bad_amount    => "has an amount that can't be read. Write millimeters, such as 12.5."
  :too_wet       => "has 1,000 mm or more, which can't be one day's rain. Remove a year or a total, and write NA where there's no reading."
  :wrong_columns => "has too many columns. Give one day on each line."
}
