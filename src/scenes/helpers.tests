// What the scenes share. A scene is a test that runs the real main on a simulated machine.

import time
import server/scenarios { CommandResult, run_command, write_file }
import ../main
import ../rows { Layout }

// Returns a time of day in UTC on 2026-03-02, the day on which the scenes begin.
pub fn march_2_at(clock: Str) -> Moment {
  time.parse("2026-03-02T{clock}Z") else panic("that's a time of day")
}

// Tasks and logs start at this time, unless a test gives another.
pub const morning = march_2_at("08:00:00")

// Runs a test's commands beside a site whose one arm cut for eight seconds, and has no logs yet.
pub fn with_site(scene: fn()) {
  curves = table_text(Layout.curves.columns, ["steel,10,50", "steel,20,10"])
  joints = table_text(Layout.joints.columns, ["A,elbow,steel", "A,wrist,steel"])
  tasks = table_text(Layout.tasks.columns, ["A,cut,{morning},{morning + 8s}"])
  replacements = table_text(Layout.replacements.columns, [])
  files: [(Str, [u8])] = [
    ("site/curves.csv", curves),
    ("site/joints.csv", joints),
    ("site/tasks.csv", tasks),
    ("site/replacements.csv", replacements),
    ("site/logs/.keep", "A hidden file isn't a log."),
  ]
  scenarios.run(main.main, autostart: false, files: files, scene)
}

// Runs a test's commands beside a site that has these joints, each written as "arm,joint", and no
// tasks or logs yet.
pub fn with_joints(joints: [Str], scene: fn()) {
  with_site(() => {
    write_rows(:joints, joints.map(joint => "{joint},steel"))
    write_rows(:tasks, [])
    scene()
  })
}

pub const steel_and_tin: List<Text> = ["steel,10,50", "steel,20,10", "tin,10,2", "tin,20,1"]

fn table_text(columns: Str, rows: [Text]) -> Text {
  "{columns}\n{rows.map(row => "{row}\n").join("")}"
}

// Replaces one of the site's tables.
pub fn write_rows(layout: Layout, rows: [Text], columns: Str? = none) {
  write_file("site/{layout.name}.csv", table_text(columns else layout.columns, rows))
}

pub fn write_plan(rows: [Text], columns: Str? = none, name: Str = "plan.csv") {
  write_file(name, table_text(columns else Layout.plan.columns, rows))
}

// Returns a row of tasks.csv for an "arm,task", between these minutes after `morning`.
pub fn task_row(work: Str, from: Int, to: Int) -> Text {
  "{work},{morning + from * 1m},{morning + to * 1m}"
}

pub table Zone | suffix: Str | minutes_east: Int {
  utc          | "Z"         | 0
  plus_zero    | "+00:00"    | 0
  minus_zero   | "-00:00"    | 0
  minute_west  | "-00:01"    | -1
  new_york     | "-05:00"    | -300
  minute_east  | "+00:01"    | 1
  japan        | "+09:00"    | 540
  no_colon     | "+0900"     | 540
}

// Writes a time as it's shown by a clock in this zone.
pub fn Zone.stamp(self, moment: Moment) -> Text {
  "{time.format(moment + @minutes_east * 1m).trim_suffix("Z")}{@suffix}"
}

const usual_columns = "time,arm,joint,load"
pub const log_header = usual_columns + "\n"

// Returns a log's line for a joint, which is written as "arm,joint". Of the columns that the
// program ignores, heat could pass for a load, and a note takes two lines.
pub fn log_line(
  joint: Str,
  taken: Moment,
  load: Int,
  columns: Str = usual_columns,
  zone: Zone = :utc,
) -> Text {
  (arm, some(name)) = joint.cut(',') else panic("a joint is written with its arm")
  cells = columns.split(',').map(column => match column {
    "time" => zone.stamp(taken)
    "arm" => Text(arm)
    "joint" => Text(name)
    "load" => "{load}"
    "heat" => "{20 + taken.seconds() % 60}"
    "note" => "\"a\nnote\""
    else => panic("a log has no other column")
  })

  "{cells.join(",")}\n"
}

// Returns a line for each load, a step apart.
pub fn log_lines(
  joint: Str,
  loads: [Int],
  start: Moment = morning,
  step: Duration = 1s,
  columns: Str = usual_columns,
  zone: Zone = :utc,
) -> List<Text> {
  List.filled_by(loads.size, at => log_line(joint, start + at * step, loads[at], columns, zone))
}

// Writes a file in logs/ that has a header.
pub fn write_log(name: Str, lines: [Text], columns: Str = usual_columns) {
  write_piece(name, ["{columns}\n"] + lines)
}

// Writes a file in logs/ that has just these lines.
pub fn write_piece(name: Str, lines: [Text]) { write_file("site/logs/{name}", lines.join("")) }

// For generated logs: a small load, and which of three files a line goes into.
pub type Level = Int where -9 <= it <= 9
pub type Piece = Int where 0 <= it < 3

pub const standard_loads = [-2, 1, -3, 5, -1, 3, -4, 4, -2]

pub const cycles_header = "arm,joint,range,cycles,lower_bound\n"

// Returns what --cycles lists for a joint, written as "arm,joint", that logged the standard's
// loads.
pub fn standard_rows(joint: Str) -> Text {
  ["9,0.5", "8,1.0", "6,0.5", "4,1.5", "3,0.5"].map(count => "{joint},{count},no\n").join("")
}

pub const standard_cycles = cycles_header + standard_rows("A,elbow") + "A,wrist,0,0.0,yes\n"

// Returns the life used in a joint's row of the report, as it's printed.
pub fn printed_life(arm: Str, joint: Str) -> Text {
  report = run_command("site").stdout
  row = report.lines().first_where(line => line.words().list().first_items(2) == [arm, joint])
    else panic("each joint has a row")
  row.words().first_where(word => word.ends_with("%")) else panic("each row has a figure")
}

// Returns a run that printed these tables, and then the legend.
pub fn printed(tables: Str, max_gap: Str = "5s") -> CommandResult {
  stdout = """
    {tables}

    A joint is watched once it has used 50% of its life.
    A log counts as continuous if its samples are at most {max_gap} apart.

    """
  CommandResult { stdout }
}

// Returns a run that stopped for bad input.
pub fn refused(message: Str) -> CommandResult {
  CommandResult { exit_code: 1, stderr: "fatigue: {message}\n" }
}

pub fn needs_timestamp(joint: Str, date: Str) -> CommandResult {
  refused(
    "replacements.csv: {joint} needs a timestamp in place of {date}, since the site has times east of UTC"
  )
}

pub const plan_command = "site --plan plan.csv --max-gap 5m"

pub fn run_plan(rows: [Text], columns: Str? = none) -> CommandResult {
  write_plan(rows, columns)
  run_command(plan_command)
}

// Returns what `run_plan` gives for a forecast with these tables.
pub fn forecast_of(tables: Str) -> CommandResult { printed(tables, max_gap: "300s") }
