// How the report and the forecast both write their figures, notes, times and legend.

import ./accounts { Account, watch_percent }
import ./coverage { MaxGap }
import ./units { format_percent, format_range }

pub fn life_used(account: Account) -> Text {
  claim if account.is_lower_bound() { result.starts_with("at least ") }
  claim result.ends_with(format_percent(account.part.damage))

  figure(account.part.damage, is_lower_bound: account.is_lower_bound())
}

pub fn figure(damage: i128, is_lower_bound: Bool) -> Text {
  percent = format_percent(damage)
  if is_lower_bound { "at least {percent}" } else { percent }
}

pub fn note_of(reasons: [Text]) -> Text {
  if reasons.is_empty() { "" } else { "lower bound: {reasons.join(", ")}" }
}

pub fn lower_bound_reasons(account: Account) -> List<Text> {
  var reasons = List<Text>()
  if not account.has_samples { reasons.push("no samples") }
  if account.unlogged > 0s {
    reasons.push("{format_hours(account.unlogged)} of work unlogged")
  }

  if account.part.is_above_table() {
    reasons.push("a range above the table's {format_range(account.part.curve.top_range())}")
  }

  if account.stuck_during is some(task) { reasons.push("load stuck during {task}") }

  reasons
}

// A Duration stops growing partway through a second, and isn't rounded up past its own limit.
const longest_length = Duration.from_seconds(Int.max_value()).round_down(1s)

pub fn format_hours(length: Duration) -> Text {
  format_micros(min(length, longest_length).micros())
}

// It rounds up, so that a short gap doesn't show as none.
pub fn format_micros(micros: i128) -> Text {
  format_seconds(micros.div_round(1s.micros(), :ceiling) else panic("a second isn't 0"))
}

// Writes hours, minutes and seconds.
pub fn format_seconds(seconds: i128) -> Text {
  "{seconds / 3600}:{Int(seconds / 60 % 60).zero_pad(2)}:{Int(seconds % 60).zero_pad(2)}"
}

// A report that's printed and passed on has to say what it assumed.
pub fn legend(max_gap: MaxGap) -> Text {
  """
    A joint is watched once it has used {watch_percent}% of its life.
    A log counts as continuous if its samples are at most {max_gap} apart.

    """
}
