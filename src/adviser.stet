// The calls into the adviser's older module, adviser/contents.py. adviser.py answers the port.
import glue
import ./inventory { Age }
import ./policy { Money, Percent, Usd }

pub port Adviser {
  worn_value(cost_new: Money, age: Age, wear_per_year: Percent, max_wear: Percent) readonly -> Usd
    fails glue.LibraryError
}
