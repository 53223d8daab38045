// The command line: reads the files, runs one command, and chooses the exit code.
import cli
import io
import ./books { DatedEntry, Entry, Listing, Money, Turnover }
import ./dates { Period }
import ./differences
import ./layout
import ./legacy
import ./messages { Messages }
import ./prefixes
import ./report { Report }
import ./sheets
import ./tree { Tree }
import ./trial { Time, Trial, entered_at }

// Adds up account totals by a declared tree, and compares them with the old prefix-based ones.
// After report or trial, --hide-empty leaves out the rows whose amounts are all zero.
data Options { command: Command }

type Command =
  | report(tree: cli.File, entries: cli.File, View)  // print the totals by a declared tree
  | derive(chart: cli.File)  // print the tree that the old numbering implies
  | check(chart: cli.File, entries: cli.File)  // test that the derived tree gives the old amounts
  | compare(tree: cli.File, entries: cli.File)  // trace each difference from the old amounts
  | old(chart: cli.File, entries: cli.File)  // print the old Python function's subtotals
  | trial(tree: cli.File, entries: cli.File, from: Text, to: Text, View)  // print a trial balance

data View {
  hide_empty: Bool,  // leave out the rows whose amounts are all zero
}

Options is cli.Cli { command as "COMMAND" }

data BadInput { message: Text }

fn load<T: Owned>(file: cli.File, parse: fn(Str) -> T fails sheets.BadSheet) -> T {
  text = io.read_text(file.path()) catch e { fail BadInput { message: "{e.unquoted()}" } }
  parse(text) catch e { fail BadInput { message: "{file}: {e.message}" } }
}

fn read_period(from: Str, to: Str) -> Period {
  first = dates.read(from) else fail BadInput { message: "FROM: {dates.requirement}" }
  last = dates.read(to) else fail BadInput { message: "TO: {dates.requirement}" }
  if first > last {
    fail BadInput { message: "FROM, {first}, is after TO, {last}" }
  }

  Period { from: first, to: last }
}

// What to print, and what in it needs someone's attention.
data Outcome { output: Text, warnings: List<Text> = [] }

fn run(command: Command, edit messages: Messages) -> Outcome {
  match command {
    :report(tree_file, entries_file, view) => {
      tree = load(tree_file, sheets.read_tree)
      add_up(tree, load(entries_file, sheets.read_entries), view)
    }
    :derive(chart_file) => {
      tree = prefixes.derive(load(chart_file, sheets.read_chart))
      Outcome { output: sheets.write_tree(tree) }
    }
    :check(chart_file, entries_file) => {
      tree = prefixes.derive(load(chart_file, sheets.read_chart_to_check))
      compare(tree, load(entries_file, sheets.read_entries), edit messages)
    }
    :compare(tree_file, entries_file) => {
      tree = load(tree_file, sheets.read_tree)
      compare(tree, load(entries_file, sheets.read_entries), edit messages)
    }
    :old(chart_file, entries_file) => {
      chart = load(chart_file, sheets.read_chart)
      entries = load(entries_file, sheets.read_entries)
      Outcome { output: layout.old_report(chart, old_amounts(chart, entries, edit messages)) }
    }
    :trial(tree_file, entries_file, from, to, view) => {
      period = read_period(from, to)
      tree = load(tree_file, sheets.read_tree)
      close_period(tree, load(entries_file, sheets.read_dated_entries), period, view)
    }
  }
}

// **A command warns exactly when all the entries' debits differ from all their credits,** and then
// its output ends with the exact difference.
spec fn Outcome.tells_of_balance(self, entries: [Entry]) -> Bool {
  debits = entries.sum(entry => entry.amount.on(:debit))
  credits = entries.sum(entry => entry.amount.on(:credit))
  @warnings.has("the books are out of balance") == (debits != credits)
    and (debits == credits or any total: Turnover {
      total.debits == debits
        and total.credits == credits
        and layout.imbalance(total) is some(line)
        and @output.ends_with(line)
    })
}

fn add_up(tree: Tree, entries: [Entry], view: View) -> Outcome {
  claim result.tells_of_balance(entries)

  report = Report(tree, entries)
  Outcome {
    output: layout.report_table(tree, report, view.hide_empty),
    warnings: flag_warnings(report),
  }.with_imbalance(report.grand_total)
}

// Asks the Python for the old report. This silences the runtime for the rest of the run, so that
// the Python's death prints no stack trace. A later panic of ours then prints nothing either, and
// only `messages` can reach standard error.
fn old_amounts(chart: [Listing], entries: [Entry], edit messages: Messages) -> List<Money> {
  claim if succeeds { result.size == chart.size }

  messages.silence_others()
  legacy.amounts(chart, entries)
}

fn compare(tree: Tree, entries: [Entry], edit messages: Messages) -> Outcome {
  claim if succeeds { result.tells_of_balance(entries) }

  report = Report(tree, entries)
  before = old_amounts(tree.chart(), entries, edit messages)
  found = differences.find(tree, proof_only(entries), report, before)
  var warnings = flag_warnings(report)
  if not found.is_empty() {
    warnings.push("{found.size.with_noun("line differs", "lines differ")} from the old report")
  }

  Outcome { output: layout.comparison(tree, report, found), warnings }.with_imbalance(
    report.grand_total
  )
}

spec fn is_total(total: Turnover, entries: [DatedEntry], period: Period, time: Time) -> Bool {
  total.debits == entered_at(entries, period, time, :debit, _ => true)
    and total.credits == entered_at(entries, period, time, :credit, _ => true)
}

fn close_period(tree: Tree, entries: [DatedEntry], period: Period, view: View) -> Outcome {
  // **The entries before the period and those in it are judged separately,** and the output ends
  // with each exact difference.
  claim any earlier: Turnover {
    any turnover: Turnover {
      is_total(earlier, entries, period, :before)
        and is_total(turnover, entries, period, :during)
        and result.warnings.has("the books are out of balance")
          == (earlier.debits != earlier.credits or turnover.debits != turnover.credits)
        and result.output.ends_with(
          (layout.imbalance(earlier, " before the period") else "")
            + (layout.imbalance(turnover, " in the period") else "")
        )
    }
  }

  trial = Trial(tree, entries, period)
  output = layout.trial_balance(tree, trial, period, view.hide_empty)
  Outcome { output, warnings: flag_warnings(trial.closing) }
    .with_imbalance(trial.opening.grand_total, " before the period")
    .with_imbalance(trial.grand_total.turnover, " in the period")
}

// Ends the output with a line on a total that doesn't balance. Two such lines get one warning.
fn Outcome.with_imbalance(take self, total: Turnover, when: Str = "") -> Outcome {
  line = layout.imbalance(total, when) else return self
  var outcome = self
  outcome.output.add(line)
  outcome.warnings.push_unique("the books are out of balance")
  outcome
}

fn flag_warnings(report: Report) -> List<Text> {
  if report.flags.is_empty() { return [] }
  ["the report has no place for {report.flags.size.with_noun("account", "accounts")}"]
}

fn main() -> u8 {
  options = cli.read<Options>("totals") catch e { return cli.report(e) }
  var messages = Messages()
  outcome = run(options.command, edit messages) catch e {
    return match e {
      BadInput(problem) => messages.complain(2, problem.message)
      legacy.LegacyFailed(problem) =>
        messages.complain(3, "the old function failed: {problem.reason}")
    }
  }

  io.write_stdout(outcome.output) catch e {
    return messages.complain(3, "the output is incomplete: {e}")
  }

  if outcome.warnings.is_empty() {
    0
  } else {
    messages.complain(1, outcome.warnings.join(", and "))
  }
}
