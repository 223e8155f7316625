"""Directories of many shapes, for the scripts beside this file.

Each shape gives batches of requests for as long as it's asked. Try its names at their shortest,
which makes the most rows, and at their longest, which makes the largest.
"""
from itertools import count
from api import (add_entitlement, add_group, add_owner, add_person, grant, hand_over, join,
                 remove_member, separate)
from service import COMPANY_END, call, call_many, call_until_full, hire, padded

BATCH = 300


def names(kind, name_size):
    """Gives batches of new names."""
    for first in count(0, BATCH):
        yield [padded(f"{kind}{number:x}", name_size) for number in range(first, first + BATCH)]


def managers_in_many_groups(managers, name_size):
    for groups in names("g", name_size):
        for group in groups:
            yield [add_group(group)]
            yield [join(name, group) for name in managers]


def managers_in_many_groups_that_may_delegate(managers, name_size):
    for groups in names("g", name_size):
        for group in groups:
            yield [add_group(group)]
            yield [join(name, group) for name in managers] + [join(group, "managers")]


def one_manager_in_every_group(managers, name_size):
    for groups in names("g", name_size):
        yield [add_group(group) for group in groups]
        yield [join(managers[0], group) for group in groups]


def one_manager_in_every_group_that_may_delegate(managers, name_size):
    for groups in names("g", name_size):
        yield [add_group(group) for group in groups]
        yield [join(managers[0], group) for group in groups] + [join(group, "managers") for group in groups]


def groups_inside_groups(managers, name_size):
    inner = managers
    for groups in names("g", name_size):
        yield [add_group(group) for group in groups]
        yield [join(member, group) for member, group in zip(inner, groups)]
        inner = groups


def many_owners(managers, name_size):
    for people in names("p", name_size):
        yield [add_person(name) for name in people]
        yield [add_owner(name, "pay") for name in people]


def a_manager_who_keeps_changing_groups(managers, name_size):
    groups = next(names("g", name_size))
    yield [add_group(group) for group in groups]
    while True:
        yield [join(managers[0], group) for group in groups]
        yield [remove_member(managers[0], group) for group in groups]


def many_people(managers, name_size):
    for people in names("p", name_size):
        yield [add_person(name) for name in people]


def many_groups(managers, name_size):
    for groups in names("g", name_size):
        yield [add_group(name) for name in groups]


def long_descriptions(managers, name_size):
    for duties in names("e", name_size):
        yield [add_entitlement(name, [], description="x" * 1_000) for name in duties]


def entitlements_with_many_owners(managers, name_size):
    for duties in names("e", name_size):
        yield [add_entitlement(name, managers) for name in duties]


def many_conflicts(managers, name_size):
    rivals = next(names("r", name_size))
    yield [add_entitlement(name, []) for name in rivals]
    for duties in names("e", name_size):
        for duty in duties:
            yield [add_entitlement(duty, [])]
            yield [separate(duty, rival) for rival in rivals]


def ownerships_handed_to_and_fro(managers, name_size):
    one, other = next(names("p", name_size))[:2]
    yield [add_person(one), add_person(other)]
    yield [add_entitlement(name, [one]) for name in next(names("e", name_size))]
    while True:
        for person, successor in [(one, other), (other, one)]:
            yield [hand_over(person, successor)]


# A revocation has to search these.
SEARCHED = [managers_in_many_groups, managers_in_many_groups_that_may_delegate,
            one_manager_in_every_group, one_manager_in_every_group_that_may_delegate,
            groups_inside_groups, many_owners, a_manager_who_keeps_changing_groups]
OTHERS = [many_people, many_groups, long_descriptions, entitlements_with_many_owners,
          many_conflicts, ownerships_handed_to_and_fro]


def hire_managers(managers, holders):
    """Adds them to `small_company`, and returns a grant for each to make, to their own holder."""
    tokens = hire(managers)
    call_many([join(name, "managers") for name in managers])
    return [grant(token, "pay", to, COMPANY_END) for token, to in zip(tokens, holders)]


def hire_batch_of_managers(name_size):
    """Returns their names too."""
    managers = next(names("m", name_size))
    return managers, hire_managers(managers, reversed(managers))


def grow(shape, managers, name_size):
    """Goes on until a change is refused for memory."""
    changes = 0
    for batch in shape(managers, name_size):
        accepted = len(call_until_full(batch))
        changes += accepted
        if accepted < len(batch):
            return print(f"{shape.__name__}, with names of {name_size}: {changes} changes")


def do_everyday_work():
    """Adds 1,000 people with a membership each, which managers mustn't be able to stop."""
    group = padded("newcomers")
    people = [padded(f"new{number}") for number in range(1_000)]
    call(add_group(group))
    call_many([add_person(name) for name in people], is_keyed=True)
    call_many([join(name, group) for name in people], is_keyed=True)
