#!/usr/bin/env python3
"""Checks that the report of $PROGRAM has the figure that the old module's own `estimate` gives."""

import json
import os
import random
import re
import subprocess
import sys
from decimal import Decimal as D
from pathlib import Path

ROOT = Path(__file__).resolve().parent.parent
sys.dont_write_bytecode = True
sys.path.insert(0, str(ROOT / "adviser"))
import contents

POLICY_FILE = ROOT / "sample" / "policy.json"
given = json.loads(POLICY_FILE.read_text(), parse_int=D)
policy = given | {
    "categories": {
        category["name"]: {"item_limit": given["item_limit"], "limit": None} | category
        for category in given["categories"]
    }
}


def figure(report, label):
    found = re.search(rf"^{label} +([\d,]+\.\d\d)", report, re.MULTILINE)
    return found and D(found[1].replace(",", ""))


rng = random.Random(1)
shapes = set()
for _ in range(40):
    items, sheet = [], "item,category,cost_new,age_years,receipt,submitted\n"
    for _ in range(rng.choice([1, 1, 3, 20])):
        name = rng.choice(list(policy["categories"]))
        cost, age = D(rng.randrange(300_000)) / 100, D(rng.randrange(1000)) / 100
        receipt = rng.choice([",", f"{cost},no", f"{cost},yes", "1,yes"])
        items.append((name, cost, age))
        sheet += f"Thing,{name},{cost},{age},{receipt}\n"

    Path("drawn.csv").write_text(sheet)
    report = subprocess.check_output([os.environ["PROGRAM"], POLICY_FILE, "drawn.csv"], text=True)
    own_line = figure(report, "Before any receipt was submitted, the old estimate was")
    in_table = figure(report, "Old estimate")

    # With no table, the report says that the old estimate was the same as the payment.
    old_now = figure(report, "Expected payment") if in_table is None else in_table
    first = contents.estimate(items, policy)
    assert own_line == (None if first == old_now else first), sheet
    shapes.add((own_line is None, in_table is None))

assert len(shapes) == 4, "the line has to be drawn with and without the table, and left out of both"
