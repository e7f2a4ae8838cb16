import cli
import io
import system
import ./coverage { MaxGap }
import ./cycle_list
import ./folder { BadLine }
import ./forecast { rank_forecasts }
import ./forecast_report
import ./report
import ./site { Contradiction }
import ./task_wear { rank_tasks }

// Reports how much fatigue life each joint of a site's robot arms has used, and which tasks used
// it. SITE is a folder that holds curves.csv, joints.csv, tasks.csv, replacements.csv and logs/.
// It may also hold parked.csv, which says when an arm was parked.
data Options {
  site: cli.File,
  cycles: Bool,          // print the cycle counts as CSV, in place of the report
  plan: cli.File?,       // forecast the work in this CSV of arm,task,hours, in place of the report
  max_gap: MaxGap = 5s,  // the longest time between two samples of a continuous log
} where not cycles or plan is none, "--plan can't be used with --cycles"

Options is cli.Cli {
  site as "SITE", plan as "--plan FILE", max_gap as "--max-gap TIME"
}

const bad_input: u8 = 1
const unreadable_input: u8 = 2
const lost_output: u8 = 3

pub fn main() -> u8 {
  options = cli.read<Options>("fatigue") catch e { return cli.report(e) }
  if plans_given() > 1 {
    return cli.report(cli.invalid("fatigue", "--plan can only be given once"))
  }

  output = output_for(options) catch e {
    return match e {
      BadLine(bad) => stop(bad_input, "{bad.file}: line {bad.line}: {bad.message}")
      Contradiction(bad) => stop(bad_input, bad.message)
      io.Error(cause) => stop(unreadable_input, cause.unquoted())
    }
  }

  io.with_stdout(add => add(output)) catch e {
    return stop(lost_output, "the output is incomplete: {e.unquoted()}")
  }

  0
}

// `cli.read` keeps an option's last value, and its `reject_repeats` would refuse a second --max-gap
// too.
fn plans_given() -> Int {
  var count = 0
  for word in Env.args() {
    if word == "--" { break }
    if word == "--plan" or word.starts_with("--plan=") { count += 1 }
  }

  count
}

fn output_for(options: Options) -> Text {
  arms = folder.read_arms(options.site.path(), Clock.now())
  accounts = arms.flat_map(arm => arm.accounts(options.max_gap))
  if options.plan is some(file) {
    plan = folder.read_plan(file.path(), file.text(), arms)
    forecast_report.render(rank_forecasts(accounts, plan), options.max_gap)
  } else if options.cycles {
    cycle_list.render(accounts)
  } else {
    tasks = rank_tasks(arms, accounts, options.max_gap)
    report.render(accounts, tasks, options.max_gap)
  }
}

fn stop(exit_code: u8, message: Str) -> u8 {
  io.report(exit_code, "fatigue: {system.unquoted_line(message)}")
}
