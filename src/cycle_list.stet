// The cycle counts behind the report, for an engineer to check or to use elsewhere.

import csv
import ./accounts { Account }
import ./units { format_half_cycles, format_range }

// Returns CSV with a row for each range that each joint's present part has been through.
pub fn render(accounts: [Account]) -> Text {
  var out = csv.Writer.for_people(',', line_ending: :lf)
  out.write_row(["arm", "joint", "range", "cycles", "lower_bound"])
  for account in accounts {
    lower_bound = if account.is_lower_bound() { "yes" } else { "no" }
    var counts = account.part.counter.half_cycles_by_range()

    // A joint with no cycles is listed too, since it may be one that logged nothing.
    if counts.is_empty() { counts.push((0, 0)) }
    for (range, halves) in counts {
      out.write_row([
        account.arm,
        account.joint,
        format_range(range),
        format_half_cycles(halves),
        lower_bound,
      ])
    }
  }

  out.take_text()
}
