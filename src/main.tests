// The command line. The other tests of the whole command are in command/, a file for each topic.
import ./command/runs { header, run_in_project, run_on, small_policy, three_rows }
import ./helpers { Spelling }

test "a wrong command line exits with 2" {
  outcome = run_in_project("policy.json")
  expect outcome.exit_code == 2 and outcome.printed == ""
}

test "a missing file is reported" {
  expect run_in_project("policy.json lost.csv").refusal() == "policy.json: no such file or folder"
}

test "the amount paid is spelled like an amount in the files" (spelling: Spelling) {
  expect Amount.read(spelling.text())?.value.units == spelling.hundredths()
}

test "a wrong amount paid, or a second one, is a wrong command line" {
  command = each(
    "policy.json lost.csv --paid 1,200",
    "policy.json lost.csv --paid 1.200",
    "policy.json lost.csv --paid 1 200",
    "policy.json lost.csv --paid -5",
    "policy.json lost.csv --paid=-0.01",
    "policy.json lost.csv --paid $5",
    "policy.json lost.csv --paid 92233720368547758.08",
    "policy.json lost.csv --paid=",
    "policy.json lost.csv --paid",
    "--paid policy.json lost.csv",
    "--paid 100 policy.json lost.csv --paid 200",
    "policy.json lost.csv --paid 0 --paid 0",
  )

  outcome = run_on(small_policy, header + three_rows, command)
  expect outcome.exit_code == 2 and outcome.printed == ""
  expect outcome.errors[0].contains("paid")
}
