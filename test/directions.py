#!/usr/bin/env python3
"""Checks that every line of a text reads in that text's direction, wherever it's drawn and however it's wrapped."""
import os
import random
import re
import subprocess
import unicodedata
import xml.etree.ElementTree as ElementTree

from helpers.picture import SVG

# Arabic, Urdu, Hebrew, Dhivehi, N'Ko, Adlam, English, Russian, Amharic and Hindi.
WORDS = ["الرسالة", "ٹیلیفون", "ההודעה", "މެސެޖުން", "ߞߏߝߐߟߌ", "𞤀𞤣𞤤𞤢𞤥", "message", "сообщение", "መልእክቶች", "समाचार"]
CODE = "*150*00#"
FOREIGN = [CODE, "0800", "PIN", "(24)", "رمز"]


def marked(line):
    """It runs from right to left, except for the code."""
    return "\u202b" + line.replace(CODE, f"\u202d{CODE}\u202c") + "\u202c"


def check_language(rng, word):
    def sentence():
        words = [word] * rng.randrange(2, 12)
        words.insert(rng.randrange(len(words) + 1), rng.choice(FOREIGN))
        return " ".join(words)

    title, question, answer, action = (sentence() for _ in range(4))
    table = f"{question},Action\n{answer},{action}\n"
    svg = subprocess.check_output([os.environ["PROGRAM"], "-", "--title", title], input=table.encode(), stderr=subprocess.DEVNULL)
    texts = [[span.text for span in text] for text in ElementTree.fromstring(svg).iter(SVG + "text")]

    is_right_to_left = unicodedata.bidirectional(word[0]) in ("R", "AL")
    found = []
    for lines in texts:
        bare = [re.sub("[\u202b-\u202d]", "", line) for line in lines]
        is_ours = " ".join(bare) in (title, question, answer, action)
        found += [" ".join(bare)] * is_ours
        assert lines == [marked(line) if is_ours and is_right_to_left else line for line in bare], lines
    assert sorted(found) == sorted([title, question, answer, action]), table


for word in WORDS:
    for seed in range(20):
        check_language(random.Random(seed), word)
