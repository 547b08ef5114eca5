// A policy's limits, deductible and wear rates, and the file that gives them.
import json { Json }
import unicode
import ./numbers

pub type Usd = Decimal(2)
pub type Money = Usd where it >= 0, "can't be negative"

pub type Rate = Decimal(2)
pub type Percent = Rate where 0 <= it <= 100, "must be from 0 to 100"

// The limits apply from the inside out: item, category, overall. This is where among them the
// deductible comes off.
pub table Placement      | wording: Str {
  before_item_limits     | "before the item limits"
  before_category_limits | "before the category limits"
  before_overall_limit   | "before the overall limit"
  after_limits           | "after all the limits"
}

pub data Category {
  name: Text,
  item_limit: Money?,  // for each thing in the category
  limit: Money?,       // for all of them together
  wear_per_year: Percent,
  max_wear: Percent = 100,
}

pub data Policy {
  overall_limit: Money,
  deductible: Money,
  deductible_applies: Placement,
  item_limit: Money?,  // for each thing, whatever its category
  categories: List<Category>,
}

pub Policy is Json

pub data RepeatedCategory { name: Text }

RepeatedCategory is Shown {
  fn text(self) -> LogLine { "the category {@name} is listed twice" }
}

// The decoder takes a number in quotes too, so every field counts as one unless it's listed here.
const fields_of_words = ["deductible_applies", "name"]

fn check_numbers(node: json.Node) {
  match node.value() {
    :number(written) | :text(written) => if not numbers.is_plain(written) {
      fail node.error("must be a plain number with at most two decimal places")
    }
    :list(items) => for item in items { check_numbers(item) }
    :object(members) => for member in members {
      // With member.value, a message would have * in place of the field's name.
      if not fields_of_words.has(member.name) { check_numbers(node.at(member.name)) }
    }
    :missing | :null | :bool(_) | :raw => {}
  }
}

// An unknown field is refused, since a misspelled limit would otherwise be no limit.
pub fn parse(source: [u8]) -> Policy {
  policy = json.decode_strict<Policy>(source)
  check_numbers(json.parse(source).root())

  var seen = Set<Text>()
  for category in policy.categories {
    if not seen.add(unicode.name_key(category.name)) {
      fail RepeatedCategory { name: category.name }
    }
  }

  policy
}

// Returns the position of the category with this name, in any case.
pub fn Policy.find_category(self, name: Str) -> Size? {
  key = unicode.name_key(name)
  @categories.find_where(category => unicode.name_key(category.name) == key)
}

// Where the policy and the category both have an item limit, both hold.
pub fn Policy.item_limit_in(self, category: Category) -> Money? {
  general = @item_limit else return category.item_limit
  min(general, category.item_limit else general)
}
