// The cycle counts behind the report, for an engineer to check or to use elsewhere.

import csv
import ./accounts { Account }
import ./units { format_half_cycles, format_range }

// Returns CSV with a row for each range that each joint's present part has been through.
pub fn render(accounts: [Account]) -> Text {
  var out = csv.Writer.for_people(',', line_ending: :lf)
  out.write_row(["arm", "joint", "range", "cycles"])
  for account in accounts {
    for (range, halves) in account.part.counter.half_cycles_by_range() {
      out.write_row([account.arm, account.joint, format_range(range), format_half_cycles(halves)])
    }
  }

  out.take_text()
}
