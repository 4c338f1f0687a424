"""Tables of cases, and a slow, obvious reading of them that shares nothing with the program."""
import itertools
from collections import namedtuple
from fractions import Fraction

# `conditions` maps each question that the row cares about to the answers that it allows.
Row = namedtuple("Row", "conditions action count")

YES_NO = ["yes", "no"]


def fits(row, caller):
    return all(caller[question] in allowed for question, allowed in row.conditions.items())


class Table:
    def __init__(self, questions, rows):
        """`questions` maps each question to all of its answers."""
        self.questions, self.rows = questions, rows

    def csv(self):
        lines = [[f"{text} [{'|'.join(answers)}]" for text, answers in self.questions.items()] + ["Action", "Count"]]
        for row in self.rows:
            cells = ["|".join(row.conditions.get(text, [])) for text in self.questions]
            lines.append(cells + [row.action, str(row.count)])
        return "\n".join(",".join(cells) for cells in lines)

    def callers(self):
        return [dict(zip(self.questions, answers)) for answers in itertools.product(*self.questions.values())]

    def action_for(self, caller):
        [action] = {row.action for row in self.rows if fits(row, caller)} or ["Not covered"]
        return action

    def shares(self):
        """The exact share of the calls that each of `callers` has."""
        callers, total = self.callers(), sum(row.count for row in self.rows)
        shares = [Fraction(0)] * len(callers)
        for row in self.rows:
            fitting = [at for at, caller in enumerate(callers) if fits(row, caller)]
            for at in fitting:
                shares[at] += Fraction(row.count, total * len(fitting))
        return shares


def full_table(question_count, action_for):
    """It has yes-or-no questions, and a row for every caller."""
    table = Table({f"Q{number}": YES_NO for number in range(question_count)}, [])
    for caller in table.callers():
        table.rows.append(Row({text: [answer] for text, answer in caller.items()}, action_for(caller), 1))
    return table


def patternless_table(rng, question_count):
    """Each caller gets any of four actions, so there's little to skip or share."""
    return full_table(question_count, lambda _: f"Action {rng.randrange(4)}")


def overlap(first, second):
    return all(set(allowed) & set(second.conditions.get(text, allowed)) for text, allowed in first.conditions.items())


def random_row(rng, questions, action_count):
    conditions = {
        text: rng.sample(answers, rng.randrange(1, len(answers)))
        for text, answers in questions.items()
        if rng.random() < 0.7
    }
    action = f"Do what it says on page {rng.randrange(action_count)} of the handbook"
    return Row(conditions, action, rng.choice([0, 1, rng.randrange(100), rng.randrange(100), rng.randrange(5000)]))


def sound_table(rng, questions, tries=30, action_count=5):
    """A table with no conflicts, though rows with the same action may overlap."""
    rows = [random_row(rng, questions, action_count)._replace(count=rng.randrange(1, 100))]
    for _ in range(tries):
        row = random_row(rng, questions, action_count)
        if all(row.action == kept.action or not overlap(row, kept) for kept in rows):
            rows.append(row)
    return Table(questions, rows)
