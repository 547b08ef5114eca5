// Runs the whole command on fake files. The other files in this folder use it, each for one topic.
import system { FakeDisk, FakeEnv, FakeLog, FakeStdout }
import ../main
import ../model

const samples = embed "../../sample/"
pub const recorded = embed "../../test/reports/"

pub const sample_policy: Str = embed "../../sample/policy.json"
pub const sample_inventory: Str = embed "../../sample/inventory.csv"

pub const small_policy =
  `{"overall_limit": 4000, "deductible": 500, "deductible_applies": "after_limits",`
    + `"categories": [{"name": "Furniture", "wear_per_year": 10},`
    + `{"name": "Jewelry", "limit": 1500, "item_limit": 1000, "wear_per_year": 5}]}`

pub const header = "item,category,cost_new,age_years,receipt,submitted\n"

// Once they're replaced, these pass each kind of limit in small_policy.
pub const three_rows = "Sofa,furniture,3000,4,,\nRing,jewelry,1600,2,,\nWatch,jewelry,900,2,,\n"

pub fn with_column(name: Str) -> Text { header.replace("\n", ",{name}\n") }

pub data Outcome { exit_code: u8, printed: Text, errors: List<Text> }

// The report, from a run that has to have succeeded.
pub fn Outcome.report(self) -> Text {
  expect @exit_code == 0 and @errors == []
  @printed
}

// The message, from a run that has to have been refused with nothing printed.
pub fn Outcome.refusal(self) -> Text {
  expect @exit_code == 1 and @printed == "" and @errors.size == 1
  expect @errors[0].starts_with("fire-claim: ")
  @errors[0].trim_prefix("fire-claim: ")
}

fn run_with(take disk: FakeDisk, arguments: Str) -> Outcome {
  with Env = FakeEnv { arguments: arguments.words().map(word => Text(word)) },
      Fs, Disk = take disk,
      Log = FakeLog.new(),
      Stdout, Console = FakeStdout.new() {
    exit_code = main.main()
    Outcome { exit_code, printed: Stdout.out.utf8_lossy(), errors: Log.lines }
  }
}

// Runs the command as if from the top of the project, where it can read these two folders.
pub fn run_in_project(arguments: Str) -> Outcome {
  var disk = FakeDisk.new()
  for (name, bytes) in samples { disk.files["sample/{name}"] = copy bytes }
  for (name, bytes) in recorded { disk.files["test/reports/{name}"] = copy bytes }
  run_with(disk, arguments)
}

pub fn run_on(policy: Str, inventory: Str, arguments: Str = "policy.json lost.csv") -> Outcome {
  var disk = FakeDisk.new()
  disk.files["policy.json"] = copy policy.bytes
  disk.files["lost.csv"] = copy inventory.bytes
  run_with(disk, arguments)
}

pub fn report_on(policy: Str, inventory: Str, options: Str = "") -> Text {
  run_on(policy, inventory, "policy.json lost.csv {options}").report()
}

pub fn refusal_of(policy: Str, inventory: Str) -> Text { run_on(policy, inventory).refusal() }

// The lines under one of the report's headings, with a bar in place of the padding between cells.
pub fn lines_under(report: Str, heading: Str) -> List<Text> {
  barred = model.with_bars(report)
  block = barred.split_text("\n\n").first_where(block => block.starts_with(heading)) else return []
  block.lines()[1..].map(line => Text(line))
}

pub fn has_line(report: Str, line: Str) -> Bool { model.with_bars(report).lines().has(line) }
