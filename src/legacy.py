"""The Python side of legacy.stet."""
from __future__ import annotations

from decimal import Decimal

import subtotals as vendor
from stet import Entry


def subtotals(chart: list[str], entries: list[Entry]) -> dict[str, Decimal]:
    rows = ((entry.account, entry.amount.debits, entry.amount.credits) for entry in entries)
    return vendor.subtotals(chart, rows)
