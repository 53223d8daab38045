"""The accounting package's original subtotals, written for Brazilian charts of accounts.

    1 Ativo    2 Passivo e patrimônio líquido    3 Receitas    4 Custos e despesas

This is the reference that the account tree is compared with, so its assumptions stay as they are.
"""
from decimal import Decimal

CREDIT_GROUPS = ("2", "3")


def subtotals(chart, entries):
    """Returns a dict with the amount to print for each account number in `chart`.

    `entries` yields (number, debit, credit). An entry counts toward every account that its number
    starts with, so 1.1.2.01 counts toward 1, 1.1, 1.1.2 and itself.
    """
    balances = {}
    for number, debit, credit in entries:
        balances[number] = balances.get(number, 0) + debit - credit

    totals = {number: Decimal("0.00") for number in chart}
    for number, balance in balances.items():
        sign = -1 if number.startswith(CREDIT_GROUPS) else 1
        for length in range(1, len(number) + 1):
            if number[:length] in totals:
                totals[number[:length]] += sign * balance

    return totals
