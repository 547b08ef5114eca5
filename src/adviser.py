"""The Python side of adviser.stet."""

import contents


def worn_value(cost_new, age, wear_per_year, max_wear):
    return contents.worn_value(cost_new, age, wear_per_year, max_wear)


def settle(losses, categories, deductible, overall_limit):
    policy = {
        "overall_limit": overall_limit,
        "deductible": deductible,
        "categories": {
            position: {"item_limit": category.item_limit, "limit": category.limit}
            for position, category in enumerate(categories)
        },
    }
    return contents.settle([(loss.category, loss.amount) for loss in losses], policy)
