import ./site_fixtures { add_log, add_rows, site_with }

// Reads a log beside others that have these headers. Returns each sample's arm, joint and load, or
// else why the log was refused.
fn outcome(joints: [Str], lines: [Str], beside: [Str] = [], replacements: Str = "") -> Text {
  var site = site_with(joints)
  add_rows(edit site, :replacements, replacements)
  add_log(edit site, lines, beside) catch e { return e.message }

  var found = List<Text>()
  for arm in site.into_arms() {
    for joint in arm.joints {
      for sample in joint.history.samples {
        found.push("{arm.name} {joint.name} {sample.load / 1_000_000}")
      }
    }
  }

  found.join(", ")
}

const noon = "2026-01-05T12:00:00Z"

test "a log needs no header" {
  expect outcome(["A,elbow"], ["{noon},A,elbow,5"]) == "A elbow 5"
}

test "a log's own header says where its columns are" {
  expect outcome(["1,2", "2,1"], ["load,joint,note,arm,time", "5,2,hot,1,{noon}"]) == "1 2 5"
}

test "a log's only line is never mistaken for its header" {
  expect outcome(["A,elbow"], ["08:00,A,elbow,5"])
    == "expected a header with the columns time,arm,joint,load"
}

const swapped = "time,joint,arm,load"
const needs_header = "this log needs a header, since its columns fit more than one order"

test "a log without a header has the columns of another log, or the usual ones" {
  others = [swapped, "load,note,arm,joint,time"]
  line = each("{noon},elbow,A,5", "5,hot,A,elbow,{noon}", "{noon},A,elbow,5")
  expect outcome(["A,elbow"], [line], beside: others) == "A elbow 5"
}

test "a row that could be either of two joints' is refused" {
  joints = ["1,1", "1,2", "2,1", "2,2"]
  expect outcome(joints, ["{noon},2,1,5"], beside: [swapped]) == needs_header
  expect outcome(joints, ["{noon},1,1,5", "{noon},2,1,5"], beside: [swapped]) == needs_header
  expect outcome(joints, ["{noon},1,1,5"], beside: [swapped]) == "1 1 5"
  expect outcome(joints, [swapped, "{noon},2,1,5"], beside: [swapped]) == "1 2 5"
}

test "a row that could have either of two loads or times is refused" {
  heat = ["time,arm,joint,load,heat", "time,arm,joint,heat,load"]
  expect outcome(["A,elbow"], ["{noon},A,elbow,5,20"], beside: heat) == needs_header

  sent = ["time,sent,arm,joint,load", "sent,time,arm,joint,load"]
  expect outcome(["A,elbow"], ["{noon},2026-01-05T12:00:01Z,A,elbow,5"], beside: sent)
    == needs_header
}

test "a time that could be in either of two zones is only refused beside a bare date" {
  local = ["time,local,arm,joint,load", "local,time,arm,joint,load"]
  line =
    each("{noon},2026-01-05T21:00:00+09:00,A,elbow,5", "2026-01-05T21:00:00+09:00,{noon},A,elbow,5")
  expect outcome(["A,elbow"], [line], beside: local) == "A elbow 5"
  expect outcome(["A,elbow"], [line], beside: local, replacements: "A,elbow,2026-01-01")
    == needs_header
}

test "all the rows of a file have the same columns" {
  lines = ["{noon},A,elbow,20,5", "{noon},A,elbow,20"]
  expect outcome(["A,elbow"], lines, beside: ["time,arm,joint,heat,load"])
    == "expected 5 cells, but found 4"
}

test "a row that fits no header is refused for what's wrong with it" {
  others = ["time,arm,joint,load,heat"]
  expect outcome(["A,elbow"], ["{noon},A,elbow,?,20"], beside: others)
    == `expected a load from -1e12 to 1e12, but found "?"`
  expect outcome(["A,elbow"], ["{noon},A,knee,5"], beside: others)
    == `expected a joint of A in joints.csv, but found "knee"`
  expect outcome(["A,elbow"], ["{noon},A,elbow,5,20"]) == "expected 4 cells, but found 5"
}

test "one damaged cell never hands a piece to another header" {
  heat = ["time,arm,joint,load,heat", "time,arm,joint,heat,load"]
  expect outcome(["A,elbow"], ["{noon},A,elbow,NaN,20"], beside: heat) == needs_header

  sent = ["time,sent,arm,joint,load", "sent,time,arm,joint,load"]
  expect outcome(["A,elbow"], ["12:00,{noon},A,elbow,5"], beside: sent) == needs_header

  // This may be an arm B that joints.csv has left out, run by an operator named A.
  by = ["time,arm,by,joint,load", "time,by,arm,joint,load"]
  expect outcome(["A,elbow"], ["{noon},B,A,elbow,5"], beside: by) == needs_header

  // This may be a joint 3 that joints.csv has left out of arm 1.
  expect outcome(["1,1", "3,1"], ["{noon},3,1,5"], beside: [swapped]) == needs_header
}

test "every order of the four columns is told from all the others" {
  names = ["time", "arm", "joint", "load"]
  values = [noon, "A", "elbow", "5"]
  orders = List
    .filled_by(256, code => List.filled_by(4, at => code / 4.pow(at) % 4))
    .filter(order => Set.of(order).size == 4)
  headers = orders.map(order => order.map(at => names[at]).join(","))
  for order in orders {
    line = order.map(at => values[at]).join(",")
    expect outcome(["A,elbow"], [line], beside: headers.map(header => header[..])) == "A elbow 5"
  }
}
