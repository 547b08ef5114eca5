// fire-claim [--paid AMOUNT] POLICY INVENTORY
import cli
import io
import system
import ./estimate { Estimate, is_estimate_of }
import ./inventory { Inventory }
import ./inventory_csv
import ./numbers
import ./policy { Money, Policy, Usd }
import ./report

// Money that's written as it is in the two files.
data Amount { value: Money }

Amount is Shown {
  fn text(self) -> Text { @value.text() }
}

Amount is FromText {
  misfit = "must be a plain number with at most two decimal places, and not negative"

  fn read(text: Str) -> Amount? {
    if not numbers.is_plain(text) { return none }
    Amount { value: try Money.of(try Usd.read(text)) }
  }
}

// Estimates what a household contents policy will pay, now and after replacement.
data Options {
  policy: cli.File,                    // the policy's limits, deductible and wear rates, as JSON
  inventory: cli.File,                 // the lost belongings, as CSV
  paid: Amount = Amount { value: 0 },  // all that the insurer has paid on this claim so far
}

Options is cli.Cli {
  policy as "POLICY", inventory as "INVENTORY", paid as "--paid AMOUNT"
}

data Failure { message: LogLine }

fn read(file: cli.File) -> Text {
  claim if succeeds { io.read_text(path: file.path()) returned result }

  io.read_text(file.path()) catch e {
    fail Failure { message: "{system.unquoted_line(e.unquoted())}" }
  }
}

spec fn is_policy_in(file: cli.File, cover: Policy) -> Bool {
  any read(opened) returned text {
    opened == file and policy.parse(text) returns parsed and parsed == cover
  }
}

spec fn is_inventory_in(file: cli.File, cover: Policy, listed: Inventory) -> Bool {
  any read(opened) returned text {
    opened == file and inventory_csv.parse(text, cover) returns parsed and parsed == listed
  }
}

fn run(options: Options) {
  // All that's printed is the report of a proved estimate for the two files and the amount paid.
  claim before io.write_stdout(printed) {
    any Estimate.new(cover, listed, _) returned shown {
      is_policy_in(options.policy, cover)
        and is_inventory_in(options.inventory, cover, listed)
        and is_estimate_of(shown, cover, listed, options.paid.value)
        and printed == report.render(cover, shown).bytes
    }
  }

  claim io.write_stdout.calls.size <= 1
  claim if succeeds { io.write_stdout returned _ }
  claim never uses Stdout except [io.write_stdout]

  policy_text = read(options.policy)
  cover = policy.parse(policy_text) catch e { fail Failure { message: "{options.policy}: {e}" } }

  inventory_text = read(options.inventory)
  listed = inventory_csv.parse(inventory_text, cover) catch e {
    fail Failure { message: "{options.inventory}: {e}" }
  }

  estimate = Estimate(cover, listed, options.paid.value) catch e {
    fail Failure { message: "the adviser's module failed: {e}" }
  }

  io.write_stdout(report.render(cover, estimate)) catch e {
    fail Failure { message: "the report is incomplete: {e}" }
  }
}

// If the amount is forgotten, or has a space in it, cli only notices the wrong number of files.
fn explained(take mistake: cli.Error) -> cli.Error {
  if mistake.reason is :too_few | :too_many and Env.args().any(word => word == "--paid") {
    return cli.invalid("fire-claim", "expected one amount after --paid, as well as the two files")
  }

  mistake
}

fn main() -> u8 {
  claim before run(options) {
    any cli.read<Options>(_, _, _, _, _) returned given { given == options }
  }

  claim run.calls.size <= 1

  // Given two files, it exits with 0 if the whole report was written, and otherwise with 1.
  claim if cli.read<Options> returned _ {
    result == if run returned _ { 0 } else { 1 }
  }

  claim never uses Stdout except [run, cli.read, cli.report]  // cli prints the help.

  options = cli.read<Options>("fire-claim", reject_repeats: true) catch e {
    return cli.report(explained(e))
  }

  run(options) catch failure { return io.report(1, "fire-claim: {failure.message}") }
  0
}
