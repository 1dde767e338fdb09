#!/usr/bin/env python3
"""Makes a handbook too large by its number of pages, each with a long title and opening."""
from screens import check_oversized

check_oversized("Many pages", 21_000, "{{a}}" * 40, "{{z}}" * 4 + "{{a}}")
