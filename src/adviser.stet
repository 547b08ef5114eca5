// The calls into the adviser's older module, adviser/contents.py. adviser.py answers the port.
import glue
import ./inventory { Age }
import ./policy { Money, Percent, Usd }
import ./settlement { Loss }

pub data CategoryLimits { item_limit: Money?, limit: Money? }

pub port Adviser {
  worn_value(cost_new: Money, age: Age, wear_per_year: Percent, max_wear: Percent) readonly -> Usd
    fails glue.LibraryError

  // The old settlement, shortcuts and all. A loss's category is a position in `categories`.
  settle(
    losses: [Loss],
    categories: [CategoryLimits],
    deductible: Money,
    overall_limit: Money,
  ) readonly -> Usd fails glue.LibraryError
}
