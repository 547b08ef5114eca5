#!/usr/bin/env python3
"""Pins what the adviser's module does, shortcuts included."""

import sys
import unittest
from decimal import Decimal as D
from pathlib import Path

sys.dont_write_bytecode = True
sys.path.insert(0, str(Path(__file__).resolve().parent.parent / "adviser"))
import contents


def category(item_limit=None, limit=None):
    return {"item_limit": item_limit, "limit": limit, "wear_per_year": D(10), "max_wear": D(80)}


POLICY = {
    "overall_limit": D(10000),
    "deductible": D(500),
    "categories": {"furniture": category(), "jewelry": category(D(1000), D(1500))},
}


class Valuation(unittest.TestCase):
    def test_each_year_takes_the_same_share(self):
        self.assertEqual(contents.worn_value(D(1000), D("2.5"), D(10), D(80)), D(750))

    def test_wear_stops_at_its_maximum(self):
        self.assertEqual(contents.worn_value(D(1000), D(40), D(10), D(80)), D(200))

    def test_half_a_cent_rounds_up(self):
        self.assertEqual(contents.worn_value(D("0.05"), D(5), D(10), D(80)), D("0.03"))


class Settlement(unittest.TestCase):
    def test_wear_comes_off_before_the_limits(self):
        self.assertEqual(contents.estimate([("jewelry", D(4000), D(5))], POLICY), D(500))

    def test_the_overall_limit_holds(self):
        self.assertEqual(contents.settle([("furniture", D(9000))] * 2, POLICY), D(10000))

    def test_a_category_can_pass_its_limit(self):
        self.assertEqual(contents.settle([("jewelry", D(1000))] * 3, POLICY), D(2500))

    def test_each_category_pays_a_deductible(self):
        lines = [("furniture", D(900)), ("jewelry", D(900))]
        self.assertEqual(contents.settle(lines, POLICY), D(800))

    def test_the_order_changes_the_total(self):
        lines = [("furniture", D(900)), ("furniture", D(100))]
        self.assertEqual(contents.settle(lines, POLICY), D(500))
        self.assertEqual(contents.settle(lines[::-1], POLICY), D(900))


unittest.main()
