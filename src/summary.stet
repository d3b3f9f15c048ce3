// Puts the findings at several pool sizes into words.
import ./growth { Comparison, Doubt, Growth, Run }
import ./projection { Waste }
import ./report { Style, hundredths, waste_row }

pub data Summary { exit_code: u8, text: Text }

table exit_code_of(growth: Growth) -> u8 {
  :flat         => 0
  :grows        => 1
  :unsettled(_) => 3
}

fn measured_row(run: Run, style: Style) -> List<Text> {
  (pool, label) = (run.workers, "{run.workers}")
  match run.tally {
    :inconclusive => [label, "inconclusive"]
    :cleared => waste_row(label, Waste { pool, wakeups: 0, cpu_ns: none }, style)
    :found(total) => {
      cpu_ns: i128? = if total.cpu_time is :measured(ns) { i128(ns) } else { none }
      waste_row(label, Waste { pool, wakeups: total.wakeups, cpu_ns }, style)
    }
  }
}

// A half can be shown rounded either way, so one that has grown is rounded down here. Otherwise a
// row could seem to gain a tenth more than one wakeup for each worker.
fn projected_row(waste: Waste, growth: Growth, style: Style) -> List<Text> {
  wakeups = if growth is :grows { (waste.wakeups + 4) / 10 * 10 } else { waste.wakeups }
  waste_row("(proj.) {waste.pool}", Waste { ..waste, wakeups }, style)
}

fn explain(doubt: Doubt, compared: Comparison) -> Text {
  Comparison { smaller, larger } = compared
  match doubt {
    :inconclusive(workers) =>
      "The run with {workers} workers was inconclusive. Try what its report says."
    :no_more_threads =>
      "The larger size had no more threads than the smaller: {larger.threads} with "
        + "{larger.workers} workers, and {smaller.threads} with {smaller.workers}.\n"
        + "Check that \{workers} sets the size of the pool, and that it all starts at once."
    :too_close(first, second) =>
      "Allowing for chance and the background, a job has {hundredths(first.least)} to "
        + "{hundredths(first.most)} needless wakeups with {smaller.workers} workers, and "
        + "{hundredths(second.least)} to {hundredths(second.most)} with {larger.workers}.\n"
        + "Try more --trials, a shorter --window or a larger size, and have the service keep its workers."
  }
}

// `runs` has the smallest size first.
pub fn write(runs: [Run], style: Style) -> Summary {
  spec found = Comparison.of(runs).growth()
  claim result.exit_code == if found is :grows { 1 } else if found is :flat { 0 } else { 3 }

  compared = Comparison.of(runs)
  growth = compared.growth()
  rows = runs.map(run => measured_row(run, style))
    + compared.project(style.pools).map(waste => projected_row(waste, growth, style))
  conclusion: Text = match growth {
    :grows => "The waste grows with the pool."
    :flat => "The waste doesn't grow with the pool."
    :unsettled(doubt) => "Whether the waste grows isn't settled.\n{explain(doubt, compared)}"
  }

  lines = report.waste_table("workers", rows, style)
  Summary { exit_code: exit_code_of(growth), text: "{lines.join("\n")}\n{conclusion}\n" }
}
