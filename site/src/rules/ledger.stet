// A tank's water account, for the whole record or any part of it.
import ./span { Span }
import ./tank { Run }

pub type Ledger {
  pub readonly starting: Int,
  pub readonly collected: Int,
  pub readonly used: Int,
  pub readonly spilled: Int,
  pub readonly remaining: Int,
}
  // No account that's out by a single liter can exist.
  claim @starting + @collected == @used + @spilled + @remaining

// What the tank holds on the morning of a day, which may be the one after the last.
fn level_before(run: Run, at: Size) -> Int {
  if at == 0 { run.tank.starting_water() } else { run.outcomes[at - 1].level }
}

// Each figure is read or added up by itself. None is worked out from the others to make them agree.
pub fn account_for(run: Run, span: Span) -> Ledger {
  require span.to <= run.outcomes.size
  spec days = run.outcomes[span.from..span.to]
  claim result.collected == days.sum(day => day.collected)
  claim result.used == days.sum(day => day.used)
  claim result.spilled == days.sum(day => day.spilled)
  claim if span.from == 0 { result.starting == run.tank.starting_water() }
  claim if span.length() > 0 { result.remaining == run.outcomes[span.to - 1].level }

  starting = level_before(run, span.from)
  var collected = 0, used = 0, spilled = 0
  for at in span.from..span.to {
    invariant starting + collected == used + spilled + level_before(run, at)
    invariant collected == run.outcomes[span.from..at].sum(day => day.collected)

    outcome = run.outcomes[at]
    collected += outcome.collected
    used += outcome.used
    spilled += outcome.spilled
  }

  Ledger { starting, collected, used, spilled, remaining: level_before(run, span.to) }
}
