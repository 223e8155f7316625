#!/usr/bin/env python3
"""Fills the memory with each directory that a revocation has to search, and then ends every grant."""
import sys
from directories import SEARCHED, grow, hire_managers
from service import Server, call, call_many, small_company

MEMORY_MB = int(sys.argv[1]) if len(sys.argv) > 1 else 32
NAME_SIZES = [0, 64] if len(sys.argv) > 1 else [64]  # Short names take far longer to fill it.

for shape in SEARCHED:
    for name_size in NAME_SIZES:
        with Server(MEMORY_MB):
            tokens, (a, b, c) = small_company()
            managers, one_round = hire_managers(name_size)
            made = len(call_many(one_round))
            grow(shape, managers, name_size)

            assert call(tokens["olga"], "POST", f"/grants/{b}/revoke", None, 200)["ended"] == [b, c]
            assert len(call(tokens["olga"], "POST", f"/grants/{a}/revoke", None, 200)["ended"]) == made + 1
