"""The Python side of adviser.stet."""

import contents


def worn_value(cost_new, age, wear_per_year, max_wear):
    return contents.worn_value(cost_new, age, wear_per_year, max_wear)
