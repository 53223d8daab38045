# files: legacy/subtotals.py
