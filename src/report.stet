// Words and lays out an estimate for the family to read. It adds up and subtracts the figures that
// it's given, and leaves out lines that have nothing to say. The rules are in the other modules.
import unicode
import ./checks { Checks, Fraction, PriceOfOne }
import ./estimate { Estimate }
import ./inventory { IgnoredColumn, Row }
import ./names { RepeatedNames }
import ./policy { Policy, Usd }
import ./receipts { Obstacle, Outstanding, ReceiptLists }
import ./settlement { Settlement, payment, taken_off }
import ./shortcuts { Comparison, Shortcut }

fn shown(amount: Usd) -> Text { amount.text().with_commas() }

fn signed(change: Usd) -> Text {
  if change > 0 { "+{shown(change)}" } else { shown(change) }
}

fn ignored_line(column: IgnoredColumn) -> Text {
  number = column.position + 1
  if column.name.is_blank() { return "Column {number} was ignored." }
  "Column {number}, \"{column.name}\", was ignored."
}

fn fraction_line(fraction: Fraction) -> Text {
  "{fraction.category}: {fraction.field} is read as {fraction.rate}%, not as {fraction.meant}%."
}

fn price_of_one_line(receipt: PriceOfOne) -> Text {
  "Line {receipt.line}: the receipt of {shown(receipt.spent)} is read as the total for "
    + "{receipt.covers} things, which cost {shown(receipt.cost_of_all)} new."
}

fn checks_section(checks: Checks) -> Text? {
  lines = checks.ignored.map(column => ignored_line(column))
    + checks.fractions.map(fraction => fraction_line(fraction))
    + checks.prices_of_one.map(receipt => price_of_one_line(receipt))

  if lines.is_empty() { return none }

  // A table makes the names in these lines safe to show, as it does a row's.
  "PLEASE CHECK\n{unicode.format_table(lines.map(line => [line]), [])}"
}

fn both(label: Str, estimate: Estimate, cell: fn(Settlement) -> Text) -> List<Text> {
  [label, cell(estimate.now), cell(estimate.replaced)]
}

// How the report speaks of the total, and the lines that lead from there to the payment.
data TotalWording { line: List<Text>, lines_below: List<List<Text>>, same_as_total: Text }

// If nothing has been paid, the total is the payment, and the report only speaks of that.
fn total_wording(estimate: Estimate) -> TotalWording {
  paid = estimate.paid
  payment_line = both("Expected payment", estimate, settled => shown(payment(settled.total, paid)))
  if paid == 0 {
    return TotalWording { line: payment_line, lines_below: [], same_as_total: "the same" }
  }

  TotalWording {
    line: both("Total for the claim", estimate, settled => shown(settled.total)),
    lines_below: [
      both("Already paid", estimate, settled => signed(-taken_off(settled.total, paid))),
      payment_line,
    ],
    same_as_total: "the same as the total",
  }
}

fn payment_section(policy: Policy, estimate: Estimate, total: TotalWording) -> Text {
  var lines: List<List<Text>> = [
    ["PAYMENT", "Now", "After replacement"],
    both("Value of the belongings", estimate, settled => shown(settled.stages.value)),
    both("Over item limits", estimate, settled => {
      signed(settled.stages.within_item_limits - settled.stages.value)
    }),
    both("Over category limits", estimate, settled => {
      signed(settled.stages.within_category_limits - settled.stages.within_item_limits)
    }),
    both("Over the overall limit", estimate, settled => {
      signed(settled.stages.within_all_limits(policy) - settled.stages.within_category_limits)
    }),
    both("Deductible", estimate, settled => {
      signed(settled.total - settled.stages.within_all_limits(policy))
    }),
    total.line,
  ]

  lines.append(total.lines_below)
  var text = unicode.format_table(lines, [:left, :right, :right])
  text.add("\nThe deductible of {shown(policy.deductible)} is taken once, ")
  text.add("{policy.deductible_applies.wording}.\n")
  if policy.deductible_applies is not :after_limits {
    text.add("Amounts over the limits that follow count toward it, so less may show above.\n")
  }

  overpaid = estimate.paid - estimate.now.total
  if overpaid > 0 {
    text.add("The insurer has paid {shown(overpaid)} more than is due now.\n")
  }

  text
}

// A step that changed neither column gets no line.
fn change_line(label: Str, now: Usd, replaced: Usd) -> List<Text>? {
  if now == 0 and replaced == 0 { return none }
  [label, signed(now), signed(replaced)]
}

fn change_lines(now: Comparison, replaced: Comparison) -> List<List<Text>> {
  var lines = Shortcut.all.filter_map(shortcut => {
    change_line(shortcut.wording, now.change(shortcut), replaced.change(shortcut))
  })

  unexplained =
    change_line("Something else in the old module", now.unexplained, replaced.unexplained)
  if unexplained is some(line) { lines.insert(0, line) }
  lines
}

fn shortcuts_table(estimate: Estimate, changes: [List<Text>], total: TotalWording) -> Text {
  now = shown(estimate.old_now.old_estimate)
  replaced = shown(estimate.old_replaced.old_estimate)
  var lines: List<List<Text>> = [
    ["OLD SHORTCUTS", "Now", "After replacement"],
    ["Old estimate", now, replaced],
  ]

  lines.extend(changes)
  lines.push(total.line)
  unicode.format_table(lines, [:left, :right, :right])
}

fn shortcuts_section(estimate: Estimate, total: TotalWording) -> Text {
  changes = change_lines(estimate.old_now, estimate.old_replaced)
  var text = if changes.is_empty() {
    "The old estimate was {total.same_as_total}. No shortcut changed it.\n"
  } else {
    shortcuts_table(estimate, changes, total)
      + "\nEach amount is the change from undoing that shortcut, after those above it.\n"
  }

  first = estimate.first_figure
  if first != estimate.old_now.old_estimate {
    text.add("Before any receipt was submitted, the old estimate was {shown(first)}.\n")
  }

  text
}

// Names `count` of a row's things.
fn name_of(row: Row, count: Size, repeated: RepeatedNames) -> Text {
  line = if repeated.has(row) { ", line {row.line}" } else { "" }
  if row.quantity == 1 { return "{row.name}{line}" }
  if count == row.quantity { return "{row.name} ({count}){line}" }
  "{row.name} ({count} of {row.quantity}){line}"
}

fn receipt_name(estimate: Estimate, receipt: Outstanding) -> Text {
  row = estimate.appraisals[receipt.at].row
  name_of(row, receipt.batch.count_in(row), estimate.repeated_names)
}

fn receipt_status(estimate: Estimate, receipt: Outstanding) -> Text {
  row = estimate.appraisals[receipt.at].row
  match receipt.batch {
    :in_hand => "in hand"
    :not_bought => "if bought for {shown(row.cost_new * receipt.batch.count_in(row))}"
  }
}

fn useful_table(estimate: Estimate, useful: [(Outstanding, Usd)]) -> Text {
  var lines: List<List<Text>> = [["USEFUL RECEIPTS", "Releases", "Receipt"]]
  for (receipt, gain) in useful {
    lines.push([receipt_name(estimate, receipt), shown(gain), receipt_status(estimate, receipt)])
  }

  unicode.format_table(lines, [:left, :right])
}

fn useful_section(estimate: Estimate, useful: [(Outstanding, Usd)]) -> Text {
  var text = if useful.is_empty() {
    "No receipt would raise the payment by itself.\n"
  } else {
    useful_table(estimate, useful) + "\nEach amount is for that receipt alone.\n"
  }

  together = estimate.gain_from_all_receipts()
  if together > 0 {
    text.add("All the outstanding receipts together release {shown(together)}.\n")
  }

  text
}

fn no_gain_section(estimate: Estimate, no_gain: [(Outstanding, Obstacle)]) -> Text? {
  if no_gain.is_empty() { return none }

  var lines: List<List<Text>> = [["RECEIPTS THAT WOULD ADD NOTHING NOW", "Why"]]
  for (receipt, reason) in no_gain {
    held = if receipt.batch is :in_hand { ", in hand" } else { "" }
    lines.push(["{receipt_name(estimate, receipt)}{held}", reason.wording])
  }

  unicode.format_table(lines, [])
}

// The space keeps the digits in line with those of a marked amount.
fn marked_if_cut(allowed: Usd, claimed: Usd) -> Text {
  "{shown(allowed)}{if allowed < claimed { "*" } else { " " }}"
}

// In a table's last column, the space from marked_if_cut would end the line.
fn without_trailing_spaces(table_text: Str) -> Text { table_text.replace(" \n", "\n") }

fn categories_section(policy: Policy, estimate: Estimate) -> Text {
  var lines: List<List<Text>> = [["CATEGORIES", "Limit", "Now ", "After replacement "]]
  for at, category in policy.categories {
    now = estimate.now.categories[at]
    replaced = estimate.replaced.categories[at]
    lines.push([
      category.name,
      category.limit.map(limit => shown(limit)) else "none",
      marked_if_cut(now.allowed, now.within_item_limits),
      marked_if_cut(replaced.allowed, replaced.within_item_limits),
    ])
  }

  without_trailing_spaces(unicode.format_table(lines, [:left, :right, :right, :right]))
}

fn items_section(policy: Policy, estimate: Estimate) -> Text {
  var lines: List<List<Text>> = [
    ["ITEMS", "Category", "Cost new", "Worn value", "Now ", "After replacement "],
  ]

  // A settlement has an amount for each thing, and a row's things are together there.
  var start = 0
  for appraisal in estimate.appraisals {
    row = appraisal.row
    things = appraisal.things()
    end = start + things.size
    now = estimate.now.things[start..end].sum()
    replaced = estimate.replaced.things[start..end].sum()
    lines.push([
      name_of(row, row.quantity, estimate.repeated_names),
      policy.categories[row.category].name,
      shown(row.cost_new * row.quantity),
      shown(appraisal.worn_value * row.quantity),
      marked_if_cut(now, things.sum(thing => thing.loss_now().amount)),
      marked_if_cut(replaced, things.sum(thing => thing.loss_replaced().amount)),
    ])

    start = end
  }

  without_trailing_spaces(unicode.format_table(lines, [
    :left,
    :left,
    :right,
    :right,
    :right,
    :right,
  ]))
    + "\n* Cut to its limit. An item's amount is before its category's limit and the deductible.\n"
}

pub fn render(policy: Policy, estimate: Estimate) -> Text {
  total = total_wording(estimate)
  lists = ReceiptLists(estimate.verdicts)
  sections: List<Text?> = [
    checks_section(estimate.checks),
    payment_section(policy, estimate, total),
    shortcuts_section(estimate, total),
    useful_section(estimate, lists.useful),
    no_gain_section(estimate, lists.no_gain),
    categories_section(policy, estimate),
    items_section(policy, estimate),
  ]

  sections.filter_map(section => section).join("\n")
}
