#!/usr/bin/env python3
"""Tables whose charts are only small if questions that belong together are asked together."""
import random

from helpers.hard_tables import all_of, check_quick, numbered
from helpers.tables import Row

uses, owes = numbered("Uses service", 24), numbered("Owes for service", 24)
debts = [Row(all_of(pair, "yes"), "Collect", 1) for pair in zip(uses, owes)]
check_quick("two questions for each service", uses + owes, debts + [Row(all_of(uses, "no"), "Offer one", 1)], 3 * 24 + 2)


def check_topics(seed):
    """Each of 24 topics has its own few questions. Other rows cut across the topics, and nothing is in order."""
    rng = random.Random(seed)
    topics = [numbered(f"Topic {at} question", rng.randrange(2, 4)) for at in range(24)]
    firsts = [topic[0] for topic in topics]
    rows = [Row(all_of(topic, "yes"), "Escalate", rng.randrange(1, 100)) for topic in topics]
    rows += [
        [Row(all_of(firsts, "no"), "Carry on", 100)],
        [Row(all_of([text, "Flagged"], "yes"), "Escalate", 5) for text in firsts],
        [Row(all_of(firsts[:at], "no") | all_of([text, "Flagged"], "yes"), "Escalate", 5) for at, text in enumerate(firsts)],
    ][seed % 3]
    questions = sum(topics, ["Flagged"])
    rng.shuffle(questions)
    rng.shuffle(rows)
    check_quick(f"topics {seed}", questions, rows)


for seed in range(3):
    check_topics(seed)
