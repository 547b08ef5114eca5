// A plain model of the whole command, from README.md and NOTES.md. It writes the two files for a
// drawn case, and works out the report that they should give. It uses nothing from the program, and
// counts in cents and hundredths.

// Steps often tie with each other or with a limit, and half of one ends in half a cent.
pub type Amount = steps(Steps) | cents(Cents)
pub type Steps = Int where 0 <= it <= 8
pub type Cents = Int where 0 <= it <= 300_000

pub type Percent = none_worn | an_eighth | half | fraction(Steps) | hundredths(Hundredths)
pub type Age = whole(Steps) | hundredths(Hundredths)
pub type Hundredths = Int where 0 <= it <= 10_000
pub type Position = Int where 0 <= it <= 2

fn Amount.units(self) -> Int {
  match self {
    :steps(count) => count * 25_025
    :cents(count) => count
  }
}

fn Percent.units(self) -> Int {
  match self {
    :none_worn => 0
    :an_eighth => 1250
    :half => 5000
    :fraction(eighths) => eighths * 100 / 8
    :hundredths(count) => count
  }
}

fn Age.units(self) -> Int {
  match self {
    :whole(years) => years * 100
    :hundredths(count) => count
  }
}

pub table Stage          | words: Str {
  before_item_limits     | "before the item limits"
  before_category_limits | "before the category limits"
  before_overall_limit   | "before the overall limit"
  after_limits           | "after all the limits"
}

pub data Group { item_limit: Amount?, limit: Amount?, wear_per_year: Percent, max_wear: Percent? }

pub type Paper = not_bought | in_hand(Amount) | submitted(Amount)
pub type Count = Int where 1 <= it <= 5

pub table Name | written: Str | trimmed: Str {
  lamp         | "Lamp"       | "Lamp"
  padded       | " Lamp\t"    | "Lamp"
  lower        | "lamp"       | "lamp"
}

// The paper's amount is drawn for one thing, so that shares tie too. A row adds some odd cents.
pub data Row {
  name: Name?,  // none for one that no other row has
  empty_lines_above: Position,
  group: Position,
  cost: Amount,
  age: Age,
  paper: Paper,
  count: Count?,
  covers: Count?,  // only written if it suits the row
  odd_cents: Steps,
}

data Thing { row: Int, group: Position, cost: Amount, age: Age, paper: Paper, share: Int }

fn Row.quantity(self) -> Int { @count else 1 }

fn Row.receipt_covers(self) -> Int? {
  covers = try @covers
  if @paper is :not_bought or covers > @quantity() { none } else { covers }
}

fn Row.covered(self) -> Int { @receipt_covers() else @quantity() }

fn Row.spent(self) -> Int {
  match @paper {
    :not_bought => 0
    :in_hand(price) | :submitted(price) => price.units() * @covered() + @odd_cents % @covered()
  }
}

fn Row.bought(self) -> Int {
  if @spent() == 0 { 0 } else { @covered() }
}

fn Row.is_refused(self) -> Bool {
  if @spent() > 0 { return @spent() < @covered() }
  @paper is :submitted(_) or @receipt_covers() is not none
}

// What's been paid is often near the total for Now, where a cent changes the report.
pub type Paid = amount(Amount) | past_the_total(Amount) | a_cent_short | a_cent_over

pub table Heading | written: Str     | shown: Str? {
  quantity_lost   | "Quantity lost"  | "Quantity lost"
  spaced          | "receipt covers" | "receipt covers"
  padded          | " Room\u{a0}"    | "Room"
  unsafe          | "a\u{1b}[2J\tb"  | "a\u{fffd}[2J\u{fffd}b"
  unnamed         | ""               | none
  invisible       | " \u{200b}"      | none
}

pub table Remark | cell: Str   | is_blank: Bool {
  word           | "den"       | false
  zero           | "0"         | false
  spaces         | " \t\u{a0}" | true
  quoted         | `""`        | true
}

// A column that the command doesn't use. Its cells are empty, apart from some in the first rows.
pub data UnusedColumn { heading: Heading, remarks: [Remark?; 3] }

pub data Case {
  half_overall_limit: Amount,
  twice_deductible: Amount,
  stage: Stage,
  item_limit: Amount?,
  groups: [Group; 3],
  rows: List<Row>,
  paid: Paid?,
  others: [UnusedColumn?; 3],  // one before the command's own columns, and two after them
}

fn Case.line(self, at: Int) -> Int { 1 + @rows[..at + 1].sum(row => row.empty_lines_above + 1) }

pub fn Case.refused_line(self) -> Int? { @line(try @rows.find_where(row => row.is_refused())) }

// The same case, with a cent for each thing on any receipt that would be refused.
pub fn Case.mended(self) -> Case {
  var mended = self
  for edit row in mended.rows {
    if not row.is_refused() { continue }
    row.paper = if row.paper is :submitted(_) { :submitted(:cents(1)) } else { :in_hand(:cents(1)) }
  }

  mended
}

fn Case.things(self) -> List<Thing> {
  var things = List<Thing>()
  for at, row in @rows {
    var left = row.spent()
    for done in 0..row.quantity() {
      waiting = row.bought() - done
      share = if waiting > 0 { left.ceil_div(waiting) } else { 0 }
      left -= share
      things.push(Thing {
        row: at,
        group: row.group,
        cost: row.cost,
        age: row.age,
        paper: if waiting > 0 { row.paper } else { :not_bought },
        share,
      })
    }
  }

  things
}

// The positions of a row's things.
fn Case.places(self, row: Int) -> List<Int> {
  var places = List<Int>()
  for at, thing in @things() {
    if thing.row == row { places.push(at) }
  }

  places
}

fn Case.overall_limit(self) -> Int { @half_overall_limit.units() * 2 }
fn Case.deductible(self) -> Int { @twice_deductible.units() / 2 }

const group_names = ["Furniture", "Jewelry", "Art"]

fn plain(units: Int) -> Text { "{units / 100}.{(units % 100).zero_pad(2)}" }

fn field(name: Str, units: Int?) -> Text {
  if units is some(given) { "\"{name}\": {plain(given)}, " } else { "" }
}

pub fn Case.policy_file(self) -> Text {
  categories = List.filled_by(@groups.size, at => {
    group = @groups[at]
    `{`
      + field("item_limit", group.item_limit?.units())
      + field("limit", group.limit?.units())
      + field("wear_per_year", group.wear_per_year.units())
      + field("max_wear", group.max_wear?.units())
      + "\"name\": \"{group_names[at]}\"}"
  })

  `{`
    + field("overall_limit", @overall_limit())
    + field("deductible", @deductible())
    + field("item_limit", @item_limit?.units())
    + "\"deductible_applies\": \"{@stage.name}\", \"categories\": [{categories.join(", ")}]}"
}

// Names count down, so that sorting by them isn't the same as keeping the inventory's order.
fn Case.name(self, at: Int) -> Text { @rows[at].name?.trimmed else "Thing {@rows.size - at}" }

fn Case.label(self, at: Int, count: Int) -> Text {
  quantity = @rows[at].quantity()
  some_of = if count < quantity { "{count} of " } else { "" }
  label = @name(at) + if quantity == 1 { "" } else { " ({some_of}{quantity})" }
  for other in 0..@rows.size {
    if other != at and @name(other) == @name(at) { return "{label}, line {@line(at)}" }
  }

  label
}

const heading = "item,category,cost_new,age_years,receipt,submitted"

fn cells(group: Position, cost: Amount, age: Age, paper: Paper, spent: Int) -> Text {
  receipt = match paper {
    :not_bought => ","
    :in_hand(_) => "{plain(spent)},no"
    :submitted(_) => "{plain(spent)},yes"
  }

  "{group_names[group]},{plain(cost.units())},{plain(age.units())},{receipt}"
}

fn or_blank(count: Int?) -> Text { count.map(given => "{given}") else "" }

fn Case.with_others(self, own: Str, cell: fn(UnusedColumn) -> Text) -> Text {
  var line = Text(own)
  for at, slot in @others {
    other = slot else continue
    line = if at == 0 { "{cell(other)},{line}" } else { "{line},{cell(other)}" }
  }

  line + "\n"
}

pub fn Case.inventory_file(self) -> Text {
  var text = @with_others("{heading},quantity,receipt_covers", other => other.heading.written)
  for at, row in @rows {
    text += "\n".repeat(row.empty_lines_above)
    own = "{row.name?.written else @name(at)},"
      + "{cells(row.group, row.cost, row.age, row.paper, row.spent())},"
      + "{or_blank(row.count)},{or_blank(row.receipt_covers())}"

    text += @with_others(own, other => if at < 3 { other.remarks[at]?.cell else "" } else { "" })
  }

  text
}

// The same things, one to a row.
pub fn Case.written_out_file(self) -> Text {
  var text = "{heading}\n"
  for thing in @things() {
    text.add("Thing,{cells(thing.group, thing.cost, thing.age, thing.paper, thing.share)}\n")
  }

  text
}

fn Case.worn_value(self, thing: Thing) -> Int {
  group = @groups[thing.group]
  most = (group.max_wear?.units() else 10_000) * 100
  millionths_left = 1_000_000 - min(thing.age.units() * group.wear_per_year.units(), most)
  (thing.cost.units() * millionths_left + 500_000) / 1_000_000
}

// What each thing counts for, if these outstanding receipts are submitted too.
fn Case.values(self, is_sent: fn(Int) -> Bool) -> List<Int> {
  things = @things()
  List.filled_by(things.size, at => {
    thing = things[at]
    spent = match thing.paper {
      :not_bought => if is_sent(at) { thing.cost.units() } else { 0 }
      :in_hand(_) => if is_sent(at) { thing.share } else { 0 }
      :submitted(_) => thing.share
    }

    spent.clamp(@worn_value(thing), thing.cost.units())
  })
}

fn within(cents: Int, limit: Amount?) -> Int { min(cents, limit?.units() else cents) }

data Column {
  values: List<Int>,
  counted: List<Int>,  // each thing, after its item limits
  claimed: [Int; 3],   // each group, before and after its limit
  allowed: [Int; 3],
  cuts: [Int; 3],  // what the item, category and overall limits took off
  borne: Int,      // how much of the deductible the limits didn't absorb
  total: Int,
}

fn Case.column(self, take values: List<Int>) -> Column {
  var counted = List<Int>(), claimed = [0; 3], allowed = [0; 3]
  for at, thing in @things() {
    amount = within(within(values[at], @item_limit), @groups[thing.group].item_limit)
    counted.push(amount)
    claimed[thing.group] += amount
    allowed[thing.group] = within(claimed[thing.group], @groups[thing.group].limit)
  }

  covered = min(allowed.sum(), @overall_limit())
  cuts = [values.sum() - counted.sum(), counted.sum() - allowed.sum(), allowed.sum() - covered]
  borne = (@deductible() - cuts[Int(@stage)..].sum()).clamp(0, covered)
  Column { values, counted, claimed, allowed, cuts, borne, total: covered - borne }
}

fn Case.paid_cents(self) -> Int {
  total = @column(@values(_ => false)).total
  match @paid {
    none => 0
    some(:amount(given)) => given.units()
    some(:past_the_total(extra)) => total + extra.units() / 7
    some(:a_cent_short) => max(total - 1, 0)
    some(:a_cent_over) => total + 1
  }
}

pub fn Case.option(self) -> Text {
  if @paid is none { "" } else { " --paid {plain(@paid_cents())}" }
}

fn Case.payment(self, column: Column) -> Int { max(column.total - @paid_cents(), 0) }

const shortcuts = [
  "Took the deductible from first items only",
  "Took a deductible in every category",
  "Gave each item the whole category limit",
  "Ignored where the deductible applies",
]

// Goes down the list as the old module does, but with the first `mended` shortcuts put right.
fn Case.old_total(self, column: Column, mended: Int) -> Int {
  if mended == shortcuts.size { return column.total }

  var total = 0, used = [0; 3], deductibles = [@deductible(); 3]
  for at, thing in @things() {
    amount =
      within(used[thing.group] + column.counted[at], @groups[thing.group].limit) - used[thing.group]
    if mended >= 3 { used[thing.group] += amount }

    edit left = deductibles[if mended >= 2 { 0 } else { thing.group }]
    taken = min(amount, left)
    left = if mended >= 1 { left - taken } else { 0 }
    total += amount - taken
  }

  min(total, @overall_limit())
}

fn money(cents: Int) -> Text {
  sign = if cents < 0 { "-" } else { "" }
  "{sign}{(cents.abs() / 100).with_commas()}.{(cents.abs() % 100).zero_pad(2)}"
}

fn change(cents: Int) -> Text {
  if cents > 0 { "+{money(cents)}" } else { money(cents) }
}

fn starred(after: Int, before: Int) -> Text {
  if after == before { money(after) } else { "{money(after)}*" }
}

fn row(label: Str, columns: [Column], cell: fn(Column) -> Text) -> Text {
  "{label} | {cell(columns[0])} | {cell(columns[1])}\n"
}

fn Case.checks_part(self) -> Text {
  var text = "", column = 0
  for at, slot in @others {
    if at == 1 { column += 8 }
    other = slot else continue
    column += 1
    if other.remarks.first_items(@rows.size).all(remark => remark?.is_blank else true) { continue }
    name = other.heading.shown.map(shown => ", \"{shown}\",") else ""
    text += "Column {column}{name} was ignored.\n"
  }

  for at, group in @groups {
    rates: [Percent?; 2] = [group.wear_per_year, group.max_wear]
    for which, name in ["wear_per_year", "max_wear"] {
      units = rates[which]?.units() else continue
      if units is not 1..=100 { continue }
      text += "{group_names[at]}: {name} is read as {plain(units)}%, not as {units}%.\n"
    }
  }

  for at, listed in @rows {
    count = listed.bought()
    one = listed.cost.units()
    if count < 2 or 2 * listed.spent() >= one + one * count { continue }
    text += "Line {@line(at)}: the receipt of {money(listed.spent())} is read as the total for "
    text += "{count} things, which cost {money(one * count)} new.\n"
  }

  if text == "" { "" } else { "PLEASE CHECK\n{text}\n" }
}

fn Case.payment_part(self, columns: [Column]) -> Text {
  var text = "PAYMENT | Now | After replacement\n"
  text += row("Value of the belongings", columns, column => money(column.values.sum()))
  for at, limits in ["item limits", "category limits", "the overall limit"] {
    text += row("Over {limits}", columns, column => money(-column.cuts[at]))
  }

  text += row("Deductible", columns, column => money(-column.borne))
  if @paid_cents() != 0 {
    text += row("Total for the claim", columns, column => money(column.total))
    text += row("Already paid", columns, column => money(@payment(column) - column.total))
  }

  text += row("Expected payment", columns, column => money(@payment(column)))
  text += "\nThe deductible of {money(@deductible())} is taken once, {@stage.words}.\n"
  if @stage != :after_limits {
    text += "Amounts over the limits that follow count toward it, so less may show above.\n"
  }

  over = @paid_cents() - columns[0].total
  if over <= 0 { return text }
  text + "The insurer has paid {money(over)} more than is due now.\n"
}

fn Case.undoing(self, column: Column, shortcut: Int) -> Int {
  @old_total(column, shortcut + 1) - @old_total(column, shortcut)
}

fn Case.shortcuts_part(self, columns: [Column]) -> Text {
  var changes = ""
  for at, words in shortcuts {
    if columns.all(column => @undoing(column, at) == 0) { continue }
    changes += row(words, columns, column => change(@undoing(column, at)))
  }

  is_paid = @paid_cents() != 0
  if changes == "" {
    if is_paid {
      return "The old estimate was the same as the total. No shortcut changed it.\n"
    }

    return "The old estimate was the same. No shortcut changed it.\n"
  }

  last = if is_paid { "Total for the claim" } else { "Expected payment" }
  "OLD SHORTCUTS | Now | After replacement\n"
    + row("Old estimate", columns, column => money(@old_total(column, 0)))
    + changes
    + row(last, columns, column => money(column.total))
    + "\nEach amount is the change from undoing that shortcut, after those above it.\n"
}

fn Case.first_figure_part(self, now: Column) -> Text {
  first = @old_total(@column(@things().map(thing => @worn_value(thing))), 0)
  if first == @old_total(now, 0) { return "" }
  "Before any receipt was submitted, the old estimate was {money(first)}.\n"
}

fn Case.reason(self, places: [Int], now: Column, sent: Column) -> Str {
  if sent.total != now.total { return "what's already been paid covers it" }

  things = @things()
  if places.all(at => now.values[at] == things[at].cost.units()) { return "no wear was held back" }
  if sent.values == now.values { return "it's for no more than the worn value" }
  if sent.total == 0 and sent.borne > 0 { return "the deductible would still take the whole claim" }

  if sent.counted == now.counted { return "the item is at its limit" }
  if sent.allowed == now.allowed { return "its category is at its limit" }
  "the claim is at the overall limit"
}

fn Case.receipts_part(self, now: Column, replaced: Column) -> Text {
  var useful = List<(Int, Int, Text)>(), useless = ""
  things = @things()
  for at in 0..@rows.size {
    in_hand = @places(at).filter(place => things[place].paper is :in_hand(_))
    not_bought = @places(at).filter(place => things[place].paper is :not_bought)
    price = money(not_bought.sum(place => things[place].cost.units()))
    for (places, status) in [(in_hand, Text("in hand")), (not_bought, "if bought for {price}")] {
      if places.is_empty() { continue }
      sent = @column(@values(other => places.has(other)))
      gain = @payment(sent) - @payment(now)
      label = @label(at, places.size)
      if gain == 0 {
        held = if status == "in hand" { ", in hand" } else { "" }
        useless += "{label}{held} | {@reason(places, now, sent)}\n"
      } else {
        useful.push((-gain, places[0], "{label} | {money(gain)} | {status}\n"))
      }
    }
  }

  var text = if useful.is_empty() {
    "No receipt would raise the payment by itself.\n"
  } else {
    "USEFUL RECEIPTS | Releases | Receipt\n"
      + useful.sorted().map(entry => entry.2).join("")
      + "\nEach amount is for that receipt alone.\n"
  }

  if @payment(replaced) != @payment(now) {
    together = money(@payment(replaced) - @payment(now))
    text += "All the outstanding receipts together release {together}.\n"
  }

  if useless == "" {
    text
  } else {
    "{text}\nRECEIPTS THAT WOULD ADD NOTHING NOW | Why\n{useless}"
  }
}

fn Case.details_part(self, columns: [Column]) -> Text {
  var text = "CATEGORIES | Limit | Now | After replacement\n"
  for at, group in @groups {
    label = "{group_names[at]} | {group.limit.map(limit => money(limit.units())) else "none"}"
    text += row(label, columns, column => starred(column.allowed[at], column.claimed[at]))
  }

  text += "\nITEMS | Category | Cost new | Worn value | Now | After replacement\n"
  things = @things()
  for at, listed in @rows {
    places = @places(at)
    cost = money(places.sum(place => things[place].cost.units()))
    worn = money(places.sum(place => @worn_value(things[place])))
    label = "{@label(at, places.size)} | {group_names[listed.group]} | {cost} | {worn}"
    text += row(label, columns, column => {
      is_cut = places.any(place => column.counted[place] < column.values[place])
      money(places.sum(place => column.counted[place])) + if is_cut { "*" } else { "" }
    })
  }

  text
    + "\n* Cut to its limit. An item's amount is before its category's limit and the deductible.\n"
}

// The report, with a bar in place of the padding between cells.
pub fn Case.report(self) -> Text {
  columns = [@column(@values(_ => false)), @column(@values(_ => true))]
  parts = [
    @payment_part(columns),
    @shortcuts_part(columns) + @first_figure_part(columns[0]),
    @receipts_part(columns[0], columns[1]),
    @details_part(columns),
  ]

  @checks_part() + parts.join("\n")
}

pub fn with_bars(report: Str) -> Text {
  var text = ""
  for line in report.lines() {
    cells = line.split_text("  ").filter(cell => cell != "").map(cell => cell.trim_start())
    text += "{cells.join(" | ")}\n"
  }

  text
}
