#!/usr/bin/env python3
"""Makes a handbook too large to search, in each way that its pages can grow. The finder and a
search may say so, and every other screen has to work."""
from helpers.screens import check_oversized

check_oversized("Many lines", 700, "Page", "\n" * 19_990 + "{{a}}")
check_oversized("Long lines", 400, "Page", "{{a}}" * 4000)
check_oversized("Invisible openings", 400, "Page", "{{z}}" * 4000)
check_oversized("Many copies", 12, "Page", "!" * 490)
check_oversized("Many steps", 3000, "Page", "*" * 1000)
