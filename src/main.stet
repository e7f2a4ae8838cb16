import cli
import io
import system
import ./coverage { MaxGap }
import ./cycle_list
import ./folder { BadLine }
import ./report
import ./site { Contradiction }
import ./task_wear { rank_tasks }

// Reports how much fatigue life each joint of a site's robot arms has used, and which tasks used
// it. SITE is a folder that holds curves.csv, joints.csv, tasks.csv, replacements.csv and logs/.
data Options {
  site: cli.File,
  cycles: Bool,          // print the cycle counts as CSV, in place of the report
  max_gap: MaxGap = 5s,  // the longest time between two samples of a continuous log
}

Options is cli.Cli { site as "SITE", max_gap as "--max-gap TIME" }

const bad_input: u8 = 1
const unreadable_input: u8 = 2
const lost_output: u8 = 3

fn main() -> u8 {
  options = cli.read<Options>("fatigue") catch e { return cli.report(e) }
  arms = folder.read_arms(options.site.path(), Clock.now()) catch e {
    return match e {
      BadLine(bad) => stop(bad_input, "{bad.file}: line {bad.line}: {bad.message}")
      Contradiction(bad) => stop(bad_input, bad.message)
      io.Error(cause) => stop(unreadable_input, cause.unquoted())
    }
  }

  accounts = arms.flat_map(arm => arm.accounts(options.max_gap))
  output = if options.cycles {
    cycle_list.render(accounts)
  } else {
    tasks = rank_tasks(arms, accounts, options.max_gap)
    report.render(accounts, tasks, options.max_gap)
  }

  io.with_stdout(add => add(output)) catch e {
    return stop(lost_output, "the output is incomplete: {e.unquoted()}")
  }

  0
}

fn stop(exit_code: u8, message: Str) -> u8 {
  io.report(exit_code, "fatigue: {system.unquoted_line(message)}")
}
