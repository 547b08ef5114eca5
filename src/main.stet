// fire-claim POLICY INVENTORY
import cli
import io
import system
import ./estimate { Estimate }
import ./inventory
import ./policy
import ./report

// Estimates what a household contents policy will pay, now and after replacement.
data Options {
  policy: cli.File,     // the policy's limits, deductible and wear rates, as JSON
  inventory: cli.File,  // the lost belongings, as CSV
}

Options is cli.Cli { policy as "POLICY", inventory as "INVENTORY" }

data Failure { message: LogLine }

fn read(file: cli.File) -> Text {
  io.read_text(file.path()) catch e {
    fail Failure { message: "{system.unquoted_line(e.unquoted())}" }
  }
}

fn run(options: Options) {
  policy_text = read(options.policy)
  cover = policy.parse(policy_text) catch e { fail Failure { message: "{options.policy}: {e}" } }

  inventory_text = read(options.inventory)
  items = inventory.parse(inventory_text, cover) catch e {
    fail Failure { message: "{options.inventory}: {e}" }
  }

  estimate = Estimate(cover, items) catch e {
    fail Failure { message: "the adviser's module failed: {e}" }
  }

  io.write_stdout(report.render(cover, estimate)) catch e {
    fail Failure { message: "the report is incomplete: {e}" }
  }
}

fn main() -> u8 {
  options = cli.read<Options>("fire-claim") catch e { return cli.report(e) }
  run(options) catch failure { return io.report(1, "fire-claim: {failure.message}") }
  0
}
