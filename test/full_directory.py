#!/usr/bin/env python3
"""Fills the memory with each directory that a revocation has to search, and then ends every grant."""
import sys
from api import revoke
from directories import SEARCHED, grow, hire_batch_of_managers
from service import LONGEST, Server, call, call_many, small_company

MEMORY_MB = int(sys.argv[1]) if len(sys.argv) > 1 else 32
NAME_SIZES = [0, LONGEST] if len(sys.argv) > 1 else [LONGEST]  # Short names take far longer to fill it.

for shape in SEARCHED:
    for name_size in NAME_SIZES:
        with Server(MEMORY_MB):
            tokens, (a, b, c) = small_company()
            managers, one_round = hire_batch_of_managers(name_size)
            made = len(call_many(one_round))
            grow(shape, managers, name_size)

            assert call(revoke(tokens["olga"], b))["ended"] == [b, c]
            assert len(call(revoke(tokens["olga"], a))["ended"]) == made + 1
