// The only tests that compare all of a report. The other files check just the lines that they're
// about.
import ../model
import ./runs { recorded, refusal_of, report_on, run_in_project }

test "the whole report is the one that a plain model gives" (written: model.Case) {
  if written.refused_line() is some(line) {
    message = refusal_of(written.policy_file(), written.inventory_file())
    expect message.starts_with("lost.csv: line {line}: ") and message.contains("receipt")
  }

  drawn = written.mended()
  report = report_on(drawn.policy_file(), drawn.inventory_file(), drawn.option())
  expect model.with_bars(report) == drawn.report()
}

// test/reports/record.sh describes these files, and writes them again after a change of wording.
test "each recorded report is given again, to the last space" {
  names = recorded.map(((name, _)) => name).filter(name => name.ends_with(".txt"))
  name = each(names)
  (_, bytes) = recorded.first_where(((other, _)) => other == name) else panic("it's listed")
  text = bytes.utf8_lossy()
  (arguments, some(report)) = text.cut('\n') else panic("the arguments have a line of their own")
  expect run_in_project(arguments).report() == report
}
