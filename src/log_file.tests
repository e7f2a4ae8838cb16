fn cells_of(line: Str) -> List<Text> { line.split(',').map(cell => Text(cell)) }

// Returns a site with these joints, each written as "arm,joint".
fn site_with(joints: [Str]) -> Site {
  var site = Site(Moment.epoch())
  for line in ["steel,10,50", "steel,20,10"] { add_row(edit site, :curves, line) }
  for joint in joints { add_row(edit site, :joints, "{joint},steel") }
  site
}

fn add_row(edit site: Site, layout: Layout, line: Str) {
  header = Header.find(layout, cells_of(layout.columns))
  cells = cells_of(line)
  site.add(layout, header.row(cells))
}

// Reads a log, and returns each sample's arm, joint and load, or else why the log was refused.
fn outcome(joints: [Str], lines: [Str]) -> Text {
  var site = site_with(joints), log = LogFile()
  for line in lines {
    log.add(cells_of(line), edit site) catch e { return e.message }
  }

  var found = List<Text>()
  for arm in site.into_arms() {
    for joint in arm.joints {
      for sample in joint.history.samples {
        found.push("{arm.name} {joint.name} {sample.load / 1_000_000}")
      }
    }
  }

  found.join(", ")
}

const noon = "2026-01-05T12:00:00Z"

test "a log needs no header" {
  expect outcome(["A,elbow"], ["{noon},A,elbow,5"]) == "A elbow 5"
}

test "a log's own header says where its columns are" {
  expect outcome(["1,2", "2,1"], ["load,joint,note,arm,time", "5,2,hot,1,{noon}"]) == "1 2 5"
}

test "a log's only line is never mistaken for its header" {
  expect outcome(["A,elbow"], ["08:00,A,elbow,5"])
    == "expected a header with the columns time,arm,joint,load"
}
