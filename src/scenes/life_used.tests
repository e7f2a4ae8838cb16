// Each joint's figure, and what a replacement does to it.

import server/scenarios
import ./helpers { Level, log_lines, printed_life, with_site, write_piece, write_rows }

test "each joint is charged by its own table" with scenarios {
  with_site(() => {
    write_rows(:curves, ["steel,10,50", "tin,10,5", "steel,20,10", "tin,20,1"])
    write_rows(:joints, ["A,elbow,tin", "A,wrist,steel"])
    write_piece("a", log_lines("A,elbow", [0, 10]) + log_lines("A,wrist", [0, 10]))
    expect printed_life("A", "elbow") == "10.00%" and printed_life("A", "wrist") == "1.00%"
  })
}

test "a replacement restarts its own joint's figure, and no other" with scenarios {
  with_site(() => {
    write_rows(:joints, ["1,1,steel", "1,2,steel", "2,1,steel"])
    joints = [("1", "1"), ("1", "2"), ("2", "1")]
    write_rows(:tasks, [])
    for (arm, joint) in joints {
      write_piece("{arm}-{joint}", log_lines("{arm},{joint}", [0, 10, 0, 10, 0, 10, 0, 10, 0]))
    }

    // The new part's first sample is the one at the time of its replacement.
    write_rows(:replacements, ["1,2,2026-03-02T08:00:05Z", "1,2,2026-03-02"])
    expect joints.map(((arm, joint)) => printed_life(arm, joint)) == ["8.00%", "3.00%", "8.00%"]
  })
}

test "as a log's lines arrive in any order, the printed figure never falls" (
  samples: List<(Level, u8)>,
) with scenarios {
  with_site(() => {
    lines = log_lines("A,elbow", samples.first_items(8).map(sample => Int(sample.0)))
    var before = 0.0
    for at in List.filled_by(lines.size, at => at).sorted_by(at => samples[at].1) {
      write_piece("{at}", [lines[at]])
      now = printed_life("A", "elbow").trim_suffix("%").to_float() else panic("that's a number")
      expect now >= before
      before = now
    }
  })
}
