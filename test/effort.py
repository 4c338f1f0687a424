#!/usr/bin/env python3
"""Small tables that are hard to plan still get their charts in seconds."""
import random

from picture import Picture
from tables import Row, Table

YES_NO = ["yes", "no"]


def check_quick(name, questions, rows, box_count=None):
    """Each takes under 10 seconds, so the limit leaves room for a slow machine."""
    print(name, flush=True)
    picture = Picture(Table({text: YES_NO for text in questions}, rows).csv(), seconds=40)
    assert box_count in (None, len(picture.boxes)), len(picture.boxes)


def numbered(word, count):
    return [f"{word} {number}" for number in range(count)]


def all_of(questions, answer):
    return {text: [answer] for text in questions}


checks = numbered("Check", 200)
check_quick("one row with 200 conditions", checks, [Row(all_of(checks, "yes"), "Approve", 1)], 200 + 2)

checks = numbered("Check", 120)
fixes = [Row(all_of(checks[:at], "yes") | {text: ["no"]}, f"Fix {at}", 1) for at, text in enumerate(checks)]
check_quick("a checklist that most callers pass", checks, fixes + [Row(all_of(checks, "yes"), "Escalate", 10_000)], 2 * 120 + 1)

signs = numbered("Sign", 120)
warnings = [Row({text: ["yes"]}, "Freeze", 1) for text in signs]
check_quick("warning signs that few callers have", signs, warnings + [Row(all_of(signs, "no"), "Carry on", 10_000)], 120 + 2)

faults = numbered("Fault", 100)
rows = [Row(all_of(faults, "no") | {text: ["yes"]}, f"Mend {text}", 1) for text in faults]
check_quick("thousands of quiet forks", faults, rows, 100 * 101 // 2 + 100 + 1)

uses, owes = numbered("Uses service", 24), numbered("Owes for service", 24)
debts = [Row(all_of(pair, "yes"), "Collect", 1) for pair in zip(uses, owes)]
check_quick("two questions for each service", uses + owes, debts + [Row(all_of(uses, "no"), "Offer one", 1)], 3 * 24 + 2)


def check_topics(seed):
    """Each of 24 topics has its own few questions. Other rows cut across the topics, and nothing is in order."""
    rng = random.Random(seed)
    topics = [numbered(f"Topic {at} question", rng.randrange(2, 4)) for at in range(24)]
    firsts = [topic[0] for topic in topics]
    rows = [Row(all_of(topic, "yes"), "Escalate", rng.randrange(1, 100)) for topic in topics]
    rows += [
        [Row(all_of(firsts, "no"), "Carry on", 100)],
        [Row(all_of([text, "Flagged"], "yes"), "Escalate", 5) for text in firsts],
        [Row(all_of(firsts[:at], "no") | all_of([text, "Flagged"], "yes"), "Escalate", 5) for at, text in enumerate(firsts)],
    ][seed % 3]
    questions = sum(topics, ["Flagged"])
    rng.shuffle(questions)
    rng.shuffle(rows)
    check_quick(f"topics {seed}", questions, rows)


for seed in range(3):
    check_topics(seed)
