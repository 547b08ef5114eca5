// Lays out an estimate for the family to read.
import unicode
import ./checks { Checks, Fraction, PriceOfOne }
import ./estimate { Estimate }
import ./inventory { IgnoredColumn, Row }
import ./names { RepeatedNames }
import ./policy { Category, Percent, Policy, Usd }
import ./receipts { Obstacle, Outstanding, ReceiptLists }
import ./settlement { Settlement, payment, taken_off }
import ./shortcuts { Comparison, Shortcut }

fn shown(amount: Usd) -> Text { amount.text().with_commas() }

fn signed(change: Usd) -> Text {
  if change > 0 { "+{shown(change)}" } else { shown(change) }
}

fn ignored_line(column: IgnoredColumn) -> Text {
  number = column.position + 1
  if column.name.is_blank() { return "Column {number} was ignored." }
  "Column {number}, \"{column.name}\", was ignored."
}

fn fraction_line(fraction: Fraction) -> Text {
  "{fraction.category}: {fraction.field} is read as {fraction.rate}%, not as {fraction.meant}%."
}

fn price_of_one_line(receipt: PriceOfOne) -> Text {
  "Line {receipt.line}: the receipt of {shown(receipt.spent)} is read as the total for "
    + "{receipt.covers} things, which cost {shown(receipt.cost_of_all)} new."
}

fn checks_section(checks: Checks) -> Text {
  lines = checks.ignored.map(column => ignored_line(column))
    + checks.fractions.map(fraction => fraction_line(fraction))
    + checks.prices_of_one.map(receipt => price_of_one_line(receipt))

  if lines.is_empty() { return "" }

  // A table makes the names in these lines safe to show, as it does a row's.
  "PLEASE CHECK\n{unicode.format_table(lines.map(line => [line]), [])}\n"
}

fn both(label: Str, estimate: Estimate, cell: fn(Settlement) -> Text) -> List<Text> {
  [label, cell(estimate.now), cell(estimate.replaced)]
}

// The whole claim is only the payment to expect if none of it has been paid.
fn total_line(estimate: Estimate) -> List<Text> {
  label = if estimate.paid == 0 { "Expected payment" } else { "Total for the claim" }
  both(label, estimate, settled => shown(settled.total))
}

fn payment_section(policy: Policy, estimate: Estimate) -> Text {
  var lines: List<List<Text>> = [
    ["PAYMENT", "Now", "After replacement"],
    both("Value of the belongings", estimate, settled => shown(settled.stages.value)),
    both("Over item limits", estimate, settled => {
      signed(settled.stages.within_item_limits - settled.stages.value)
    }),
    both("Over category limits", estimate, settled => {
      signed(settled.stages.within_category_limits - settled.stages.within_item_limits)
    }),
    both("Over the overall limit", estimate, settled => {
      signed(settled.stages.within_all_limits(policy) - settled.stages.within_category_limits)
    }),
    both("Deductible", estimate, settled => {
      signed(settled.total - settled.stages.within_all_limits(policy))
    }),
    total_line(estimate),
  ]

  paid = estimate.paid
  if paid > 0 {
    lines.append([
      both("Already paid", estimate, settled => signed(-taken_off(settled.total, paid))),
      both("Expected payment", estimate, settled => shown(payment(settled.total, paid))),
    ])
  }

  var text = unicode.format_table(lines, [:left, :right, :right])
  text.add("\nThe deductible of {shown(policy.deductible)} is taken once, ")
  text.add("{policy.deductible_applies.wording}.\n")
  if policy.deductible_applies is not :after_limits {
    text.add("Amounts over the limits that follow count toward it, so less may show above.\n")
  }

  if paid > estimate.now.total {
    text.add("The insurer has paid {shown(paid - estimate.now.total)} more than is due now.\n")
  }

  text
}

// A step that changed neither column gets no line.
fn change_line(label: Str, now: Usd, replaced: Usd) -> List<Text>? {
  if now == 0 and replaced == 0 { return none }
  [label, signed(now), signed(replaced)]
}

fn change_lines(now: Comparison, replaced: Comparison) -> List<List<Text>> {
  var lines = Shortcut.all.filter_map(shortcut => {
    change_line(shortcut.wording, now.change(shortcut), replaced.change(shortcut))
  })

  unexplained =
    change_line("Something else in the old module", now.unexplained, replaced.unexplained)
  if unexplained is some(line) { lines.insert(0, line) }
  lines
}

fn shortcuts_section(estimate: Estimate) -> Text {
  changes = change_lines(estimate.old_now, estimate.old_replaced)
  if changes.is_empty() {
    same = if estimate.paid == 0 { "the same" } else { "the same as the total" }
    return "The old estimate was {same}. No shortcut changed it.\n"
  }

  var lines: List<List<Text>> = [
    ["OLD SHORTCUTS", "Now", "After replacement"],
    [
      "Old estimate",
      shown(estimate.old_now.old_estimate),
      shown(estimate.old_replaced.old_estimate),
    ],
  ]

  lines.append(changes)
  lines.push(total_line(estimate))
  unicode.format_table(lines, [:left, :right, :right])
    + "\nEach amount is the change from undoing that shortcut, after those above it.\n"
}

// A family was first given the old module's figure for worn values alone.
fn first_figure_line(estimate: Estimate) -> Text {
  if estimate.first_figure == estimate.old_now.old_estimate { return "" }
  "Before any receipt was submitted, the old estimate was {shown(estimate.first_figure)}.\n"
}

// Names `count` of a row's things.
fn name_of(row: Row, count: Size, repeated: RepeatedNames) -> Text {
  line = if repeated.has(row) { ", line {row.line}" } else { "" }
  if row.quantity == 1 { return "{row.name}{line}" }
  if count == row.quantity { return "{row.name} ({count}){line}" }
  "{row.name} ({count} of {row.quantity}){line}"
}

fn receipt_name(estimate: Estimate, receipt: Outstanding) -> Text {
  row = estimate.appraisals[receipt.at].row
  name_of(row, receipt.batch.count_in(row), estimate.repeated_names)
}

fn receipt_status(estimate: Estimate, receipt: Outstanding) -> Text {
  row = estimate.appraisals[receipt.at].row
  match receipt.batch {
    :in_hand => "in hand"
    :not_bought => "if bought for {shown(row.cost_new * receipt.batch.count_in(row))}"
  }
}

fn useful_table(estimate: Estimate, useful: [(Outstanding, Usd)]) -> Text {
  var lines: List<List<Text>> = [["USEFUL RECEIPTS", "Releases", "Receipt"]]
  for (receipt, gain) in useful {
    lines.push([receipt_name(estimate, receipt), shown(gain), receipt_status(estimate, receipt)])
  }

  unicode.format_table(lines, [:left, :right])
}

fn useful_section(estimate: Estimate, useful: [(Outstanding, Usd)]) -> Text {
  var text = if useful.is_empty() {
    "No receipt would raise the payment by itself.\n"
  } else {
    useful_table(estimate, useful) + "\nEach amount is for that receipt alone.\n"
  }

  together = estimate.gain_from_all_receipts()
  if together > 0 {
    text.add("All the outstanding receipts together release {shown(together)}.\n")
  }

  text
}

fn no_gain_section(estimate: Estimate, no_gain: [(Outstanding, Obstacle)]) -> Text? {
  if no_gain.is_empty() { return none }

  var lines: List<List<Text>> = [["RECEIPTS THAT WOULD ADD NOTHING NOW", "Why"]]
  for (receipt, reason) in no_gain {
    held = if receipt.batch is :in_hand { ", in hand" } else { "" }
    lines.push(["{receipt_name(estimate, receipt)}{held}", reason.wording])
  }

  unicode.format_table(lines, [])
}

// The space keeps the digits in line with those of a marked amount.
fn marked_if_cut(allowed: Usd, claimed: Usd) -> Text {
  "{shown(allowed)}{if allowed < claimed { "*" } else { " " }}"
}

fn categories_section(policy: Policy, estimate: Estimate) -> Text {
  var lines: List<List<Text>> = [["CATEGORIES", "Limit", "Now ", "After replacement "]]
  for at, category in policy.categories {
    now = estimate.now.categories[at]
    replaced = estimate.replaced.categories[at]
    lines.push([
      category.name,
      category.limit.map(limit => shown(limit)) else "none",
      marked_if_cut(now.allowed, now.within_item_limits),
      marked_if_cut(replaced.allowed, replaced.within_item_limits),
    ])
  }

  unicode.format_table(lines, [:left, :right, :right, :right])
}

fn items_section(policy: Policy, estimate: Estimate) -> Text {
  var lines: List<List<Text>> = [
    ["ITEMS", "Category", "Cost new", "Worn value", "Now ", "After replacement "],
  ]

  // A settlement has an amount for each thing, and a row's things are together there.
  var start = 0
  for appraisal in estimate.appraisals {
    row = appraisal.row
    things = appraisal.things()
    end = start + things.size
    now = estimate.now.things[start..end].sum()
    replaced = estimate.replaced.things[start..end].sum()
    lines.push([
      name_of(row, row.quantity, estimate.repeated_names),
      policy.categories[row.category].name,
      shown(row.cost_new * row.quantity),
      shown(appraisal.worn_value * row.quantity),
      marked_if_cut(now, things.sum(thing => thing.loss_now().amount)),
      marked_if_cut(replaced, things.sum(thing => thing.loss_replaced().amount)),
    ])

    start = end
  }

  unicode.format_table(lines, [:left, :left, :right, :right, :right, :right])
    + "\n* Cut to its limit. An item's amount is before its category's limit and the deductible.\n"
}

pub fn render(policy: Policy, estimate: Estimate) -> Text {
  lists = ReceiptLists(estimate.verdicts)
  sections: [Text?; 6] = [
    payment_section(policy, estimate),
    shortcuts_section(estimate) + first_figure_line(estimate),
    useful_section(estimate, lists.useful),
    no_gain_section(estimate, lists.no_gain),
    categories_section(policy, estimate),
    items_section(policy, estimate),
  ]

  text = checks_section(estimate.checks) + sections.filter_map(section => section).join("\n")
  text.lines().map(line => "{line.trim_end()}\n").join("")
}
