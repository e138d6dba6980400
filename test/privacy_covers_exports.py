#!/usr/bin/env python3
"""Fails if the server has an export that src/privacy.stet says nothing about.

Those proofs cover only the calls that they list, so a new export would be left out unnoticed.
"""
import pathlib
import re
import sys

# These are about accounts. They're covered only by the scenes in src/access.tests.
NOT_PROVED = {
    "account.change_password", "account.is_buyer", "account.join", "account.sign_in",
    "people.invite", "people.list", "people.set_disabled", "people.set_role", "people.withdraw",
    "reset.send_link", "reset.set_password",
}

source = pathlib.Path(__file__).resolve().parent.parent / "src"
exports = {
    f"{file.stem}.{name}"
    for file in source.rglob("*.stet")
    for name in re.findall(r"^export \w+ (\w+)", file.read_text(), re.MULTILINE)
}
proved = set(re.findall(r"(\w+\.\w+)\(user\b", (source / "privacy.stet").read_text()))

if exports != proved | NOT_PROVED:
    sys.exit(f"Update src/privacy.stet or this script for: {sorted(exports ^ (proved | NOT_PROVED))}")
