"""Texts in mixed scripts, which know which of their pieces have to read from the left."""
import csv
import io
from collections import namedtuple

from helpers.picture import draw
from helpers.viewer import is_visible

LRE, RLE, PDF, LRO, RLO, LRI, RLI, PDI = "\u202a\u202b\u202c\u202d\u202e\u2066\u2067\u2069"
STRAY_MARKS = [LRE, RLE, PDF, LRO, RLO, LRI, RLI, PDI, "\u2068", "\u200e", "\u200f", "\u061c"]

# A piece with a `stand_in` has to read from the left. That's a pattern for something plainer, which
# would take the same place among its neighbors: a character for each of the piece's, between two marks.
# `role` marks a whole code, and the three pieces of one that's interrupted.
Piece = namedtuple("Piece", "text stand_in role", defaults=[None, None])

RIGHT_TO_LEFT = ["اطلب", "من", "فرنك", "العميل", "رمز؟", "بـ", "שלח", "הודעה", "ߞߏߝߐߟߌ"]
LEFT_TO_RIGHT = ["Dial", "Vodafone", "Cash", "the", "balance", "код", "请拨打"]
OTHERS = ["/", "5", "10 500", "0800-123-456", "٠٨٠٠ ١٢٣", "2.5", "20%", "(24)"]
DIGITS = ["0123456789", "0123456789", "٠١٢٣٤٥٦٧٨٩", "۰۱۲۳۴۵۶۷۸۹"]


def groups(rng, digits, most):
    return ["".join(rng.choices(digits, k=rng.randrange(1, 5))) for _ in range(rng.randrange(2, most + 1))]


def joined_number(rng):
    digits = rng.choice(DIGITS)
    number = Piece(rng.choice("\u00a0\u202f").join(groups(rng, digits, 3)), ("", digits[0], ""))
    return [number, Piece(rng.choice(["", "", "", f".{digits[5]}", f"-{digits[2]}", "%"]))]


def oddly_joined_number(rng):
    """Unicode's own rule doesn't keep these together."""
    gap = rng.choice(["\u00a0\u00a0", "\u00a0\u200f", "\u200e\u202f", "\u00a0\u200e", "\u200b\u00a0\u061c"])
    return [Piece(rng.choice([gap.join(groups(rng, rng.choice(DIGITS), 3)), "12\u00a0٣٤٥"]), ("", "0", ""))]


def marked_number(rng):
    digits, opener, closer = rng.choice([(digits, LRE, PDF) for digits in DIGITS] + [(DIGITS[0], LRI, PDI)])
    number = rng.choice(["", "+"]) + rng.choice([" ", " ", " - "]).join(groups(rng, digits, 9))
    return [Piece(opener + number + closer, (opener, "0", closer))]


def keys(rng):
    return "*".join(groups(rng, rng.choice(DIGITS), 3))


def code(rng):
    text = rng.choice(["*", "*", "#", "*#", "**", ""]) + keys(rng) + rng.choice(["#", "#", "*", "", "\u200f#", "*\u202a12\u202c#"])
    return [Piece(text, ("", "x" if LRE in text else "0", ""), "whole")]


def code_with_latin_word(rng):
    return [Piece(f"*{keys(rng)}*{rng.choice(['PIN#', 'PIN*1#', 'PIN'])}", ("", "x", ""), "whole")]


def interrupted_code(rng):
    first, last = f"*{keys(rng)}*", rng.choice([f"*{keys(rng)}#", "*#", "#1"])
    return [Piece(first, ("", "0", ""), "first"), Piece(rng.choice(RIGHT_TO_LEFT), None, "word"), Piece(last, ("", "0", ""), "last")]


KEPT = [joined_number, oddly_joined_number, marked_number, code, code, code_with_latin_word, interrupted_code]


def sentence(rng, is_messy):
    """A messy one has stray direction marks, and words that run together."""
    share, pieces = rng.choice([0, 0.3, 0.5, 0.9, 1]), []
    for _ in range(rng.randrange(1, 9)):
        if rng.random() < 0.35:
            before, after = rng.choice([("", "")] * 4 + [("(", ")"), ("", "،"), ("", ":")])
            pieces += [Piece(before), *rng.choice(KEPT)(rng), Piece(after)]
        else:
            pieces.append(Piece(rng.choice(OTHERS if rng.random() < 0.2 else RIGHT_TO_LEFT if rng.random() < share else LEFT_TO_RIGHT)))
        pieces.append(Piece(rng.choice([" ", " ", "", " " + rng.choice(STRAY_MARKS), rng.choice(STRAY_MARKS)]) if is_messy else " "))
    return pieces + [Piece(rng.choice(RIGHT_TO_LEFT + LEFT_TO_RIGHT))] * rng.randrange(2)


def typed(pieces):
    return "".join(piece.text for piece in pieces)


def visible(text):
    return "".join(filter(is_visible, text))


class Sample:
    """A table with one question, and a title. `texts` has their pieces, and each tab's, by their visible characters."""

    def __init__(self, rng, is_messy):
        self.texts = {}

        def text(ending=""):
            while True:
                pieces = sentence(rng, is_messy) + [Piece(ending)]
                if visible(typed(pieces)) not in self.texts:
                    self.texts[visible(typed(pieces))] = pieces
                    return pieces

        # With many actions, the question becomes a list on paper.
        title, question = text(), text("?")
        actions = [text() for _ in range(rng.choice([2, 12]))]
        answers = [text() for _ in range(len(actions) + 1)]
        self.expected = set(self.texts)

        # The last answer shares the first one's tab.
        tab = answers[0] + [Piece(" or ")] + answers[-1]
        self.texts[visible(typed(tab))] = tab
        self.expected -= {visible(typed(answer)) for answer in (answers[0], answers[-1])}

        file = io.StringIO()
        listed = f" [{' | '.join(map(typed, answers))}]" * rng.randrange(2)
        csv.writer(file).writerow([typed(question) + listed, "Action"])
        csv.writer(file).writerows([typed(answer), typed(action)] for answer, action in zip(answers, actions * 2))
        self.title, self.table = typed(title), file.getvalue()

    def chart(self, options):
        return draw(self.table, ["--title", self.title, *options])
