#!/usr/bin/env python3
"""Tables whose calls are asked 100 questions or more."""
from helpers.hard_tables import all_of, check_quick, numbered
from helpers.tables import Row

checks = numbered("Check", 200)
check_quick("one row with 200 conditions", checks, [Row(all_of(checks, "yes"), "Approve", 1)], 200 + 2)

checks = numbered("Check", 120)
fixes = [Row(all_of(checks[:at], "yes") | {text: ["no"]}, f"Fix {at}", 1) for at, text in enumerate(checks)]
check_quick("a checklist that most callers pass", checks, fixes + [Row(all_of(checks, "yes"), "Escalate", 10_000)], 2 * 120 + 1)

signs = numbered("Sign", 120)
warnings = [Row({text: ["yes"]}, "Freeze", 1) for text in signs]
check_quick("warning signs that few callers have", signs, warnings + [Row(all_of(signs, "no"), "Carry on", 10_000)], 120 + 2)

faults = numbered("Fault", 100)
rows = [Row(all_of(faults, "no") | {text: ["yes"]}, f"Mend {text}", 1) for text in faults]
check_quick("thousands of quiet forks", faults, rows, 100 * 101 // 2 + 100 + 1)
