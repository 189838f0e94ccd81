#!/usr/bin/env python3
"""Fails if src/secrecy.stet leaves out a query, since nothing would then prove that it ignores the boat."""
import pathlib
import re

src = pathlib.Path(__file__).resolve().parent.parent / "src"
proofs = re.sub(r"//.*", "", (src / "secrecy.stet").read_text())
queries = [
    f"{file.stem}.{name}"
    for file in sorted(src.rglob("*.stet"))
    for name in re.findall(r"\bexport query (\w+)", file.read_text())
]

assert "games.show" in queries, "no longer finds the queries"
missing = [query for query in queries if not re.search(rf"=> {re.escape(query)}\(", proofs)]
assert not missing, f"Give these a case in src/secrecy.stet: {', '.join(missing)}"
