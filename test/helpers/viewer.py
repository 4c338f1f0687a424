"""The order in which a viewer shows a line of an SVG picture, by Unicode's bidirectional algorithm.

The comments give the rules' numbers in UAX 9. slow/shown.py compares this with Chromium.
"""
import unicodedata

EMBEDDINGS, ISOLATES = ("LRE", "RLE", "LRO", "RLO"), ("LRI", "RLI", "FSI")
NEUTRALS = ("B", "S", "WS", "ON", "PDI", *ISOLATES)
OPENING = {")": "(", "]": "[", "}": "{"}


def is_visible(letter):
    return not letter.isspace() and unicodedata.category(letter) != "Cf"


def direction(level):
    return "R" if level % 2 else "L"


def match_isolates(kinds):
    """BD9."""
    ends, waiting = {}, []
    for at, kind in enumerate(kinds):
        if kind in ISOLATES:
            waiting.append(at)
        elif kind == "PDI" and waiting:
            ends[waiting.pop()] = at
    return ends


def first_strong(kinds, at, ends):
    """P2, for the isolate that starts at `at`."""
    end, at = ends.get(at, len(kinds)), at + 1
    while at < end and kinds[at] not in ("L", "R", "AL"):
        at = ends.get(at, end) + 1 if kinds[at] in ISOLATES else at + 1
    return "R" if at < end and kinds[at] != "L" else "L"


def explicit_levels(kinds, ends):
    """X1 to X9, short of the limit on depth. Returns the levels of what's left, and applies overrides to `kinds`."""
    stack, levels = [(0, "")], {}
    for at, kind in enumerate(kinds):
        if kind == "PDI" and any(opener in ISOLATES for _, opener in stack):
            while stack.pop()[1] not in ISOLATES:
                pass
        if kind == "PDF" and stack[-1][1] in EMBEDDINGS:
            stack.pop()
        level, opener = stack[-1]
        if kind in EMBEDDINGS + ISOLATES:
            wanted = first_strong(kinds, at, ends) if kind == "FSI" else kind[0]
            stack.append((level + 1 + (direction(level + 1) != wanted), kind))
        if kind not in (*EMBEDDINGS, "PDF", "BN"):
            levels[at] = level
            kinds[at] = opener[0] if opener in ("LRO", "RLO") else kind
    return levels


def sequences(levels, ends):
    """X10. Each is a list of positions."""
    found, paused, last = [], {}, None
    for at, level in levels.items():
        if at in paused:
            sequence = paused[at]
        elif level != last:
            found.append(sequence := [])
        sequence.append(at)
        last = level
        if at in ends:
            paused[ends[at]] = sequence
    return found


def runs_of(kinds, wanted):
    start = None
    for at, kind in enumerate([*kinds, None]):
        if kind in wanted and start is None:
            start = at
        elif kind not in wanted and start is not None:
            yield start, at
            start = None


def resolve_numbers(kinds):
    """W1 to W7. The first and last of `kinds` are the directions around the sequence."""
    strong = kinds[0]
    for at, kind in enumerate(kinds):
        if kind == "NSM":
            kinds[at] = "ON" if kinds[at - 1] in ("PDI", *ISOLATES) else kinds[at - 1]
        strong = kind if kind in ("L", "R", "AL") else strong
        kinds[at] = "R" if kind == "AL" else "AN" if (kinds[at], strong) == ("EN", "AL") else kinds[at]
    for at in range(1, len(kinds) - 1):
        if kinds[at - 1] == kinds[at + 1] and (kinds[at - 1], kinds[at]) in (("EN", "ES"), ("EN", "CS"), ("AN", "CS")):
            kinds[at] = kinds[at - 1]
    for start, end in list(runs_of(kinds, ("ET",))):
        if "EN" in (kinds[start - 1], kinds[end]):
            kinds[start:end] = ["EN"] * (end - start)
    for at, kind in enumerate(kinds):
        strong = kind if kind in ("L", "R") else strong
        kinds[at] = "ON" if kind in ("ES", "ET", "CS") else "L" if (kind, strong) == ("EN", "L") else kind


def side(kind):
    return "R" if kind in ("EN", "AN") else kind


def resolve_neutrals(kinds, letters, usual):
    """N0 to N2."""
    pairs, waiting = [], []
    for at, letter in enumerate(letters):
        if kinds[at] == "ON" and letter in OPENING.values():
            waiting.append(at)
        elif kinds[at] == "ON" and any(letters[start] == OPENING.get(letter) for start in waiting):
            while letters[start := waiting.pop()] != OPENING[letter]:
                pass
            pairs.append((start, at))
    for start, end in sorted(pairs):
        if inside := {side(kind) for kind in kinds[start:end]} & {"L", "R"}:
            before = next(side(kind) for kind in reversed(kinds[:start]) if side(kind) in ("L", "R"))
            kinds[start] = kinds[end] = usual if usual in inside else before
    for start, end in list(runs_of(kinds, NEUTRALS)):
        kinds[start:end] = [side(kinds[end]) if side(kinds[start - 1]) == side(kinds[end]) else usual] * (end - start)


def from_the_left(line):
    """Numbers the line's visible characters from 0, and returns those numbers as they're shown."""
    kinds = [unicodedata.bidirectional(letter) for letter in line]
    ends = match_isolates(kinds)
    explicit, levels = explicit_levels(kinds, ends), {}
    for sequence in sequences(explicit, ends):
        level = explicit[sequence[0]]
        before = [explicit[at] for at in explicit if at < sequence[0]][-1:]
        after = [explicit[at] for at in explicit if at > sequence[-1] and kinds[sequence[-1]] not in ISOLATES][:1]
        own = [direction(max([level, *before])), *(kinds[at] for at in sequence), direction(max([level, *after]))]
        resolve_numbers(own)
        resolve_neutrals(own, [" ", *(line[at] for at in sequence), " "], direction(level))
        for at, kind in zip(sequence, own[1:]):
            levels[at] = level + (kind != "R" if level % 2 else {"L": 0, "R": 1}.get(kind, 2))

    # L2.
    order = sorted(levels)
    for level in range(max(levels.values(), default=0), 0, -1):
        for start, end in list(runs_of([levels[at] >= level for at in order], (True,))):
            order[start:end] = reversed(order[start:end])
    visible = [at for at, letter in enumerate(line) if is_visible(letter)]
    return [visible.index(at) for at in order if is_visible(line[at])]


def shown(line):
    """Its visible characters, from the left."""
    letters = [letter for letter in line if is_visible(letter)]
    return "".join(letters[at] for at in from_the_left(line))
