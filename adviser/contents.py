"""The adviser's older estimate of a household contents claim.

It reduces each value for age, and then goes down the list applying limits item by item, as the
adviser's paper worksheets did. The settlement takes shortcuts. Don't mend them here: families were
given these figures, and the command runs this code to show them what has changed.

Amounts are Decimals with two places. A policy is a dict:

    {"overall_limit": ..., "deductible": ..., "categories": {name: category, ...}}

A category has "item_limit" and "limit", either of which may be None, and "wear_per_year" and
"max_wear", which are percentages.
"""

from decimal import ROUND_HALF_UP, Decimal, localcontext

CENT = Decimal("0.01")
ZERO = Decimal("0.00")


def worn_value(cost, age_years, wear_per_year, max_wear):
    """Returns what an item was worth: its cost new, less the same share for each year of age."""
    with localcontext(prec=60):  # Enough digits that only the last step rounds.
        wear = min(age_years * wear_per_year, max_wear)
        return (cost * (100 - wear) / 100).quantize(CENT, ROUND_HALF_UP)


def settle(lines, policy):
    """Returns the payment for a list of (category name, value) pairs."""
    total = ZERO
    started = set()
    for name, value in lines:
        category = policy["categories"][name]
        for limit in (category["item_limit"], category["limit"]):
            if limit is not None:
                value = min(value, limit)

        # Each category had its own worksheet, with the deductible on its first line.
        if name not in started:
            started.add(name)
            value = max(value - policy["deductible"], ZERO)

        total += min(value, policy["overall_limit"] - total)
    return total


def estimate(items, policy):
    """Returns the payment for a list of (category name, cost new, age in years) triples."""
    lines = []
    for name, cost, age_years in items:
        category = policy["categories"][name]
        value = worn_value(cost, age_years, category["wear_per_year"], category["max_wear"])
        lines.append((name, value))
    return settle(lines, policy)
