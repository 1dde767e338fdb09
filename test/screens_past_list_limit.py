#!/usr/bin/env python3
"""Makes a handbook with more pages than one list holds, each with a long title and opening. Adding
them is slow, so this is a script of its own, which runs beside screens_past_search_limits.py."""
from helpers.screens import check_oversized

check_oversized("Many pages", 21_000, "{{a}}" * 40, "{{z}}" * 4 + "{{a}}")
