#!/usr/bin/env python3
"""Checks that every line of a text reads in that text's direction, wherever it's drawn and however it's wrapped."""
import os
import random
import subprocess
import unicodedata
import xml.etree.ElementTree as ElementTree

from picture import SVG

# Arabic, Urdu, Hebrew, Dhivehi, N'Ko, Adlam, English, Russian, Amharic and Hindi.
WORDS = ["الرسالة", "ٹیلیفون", "ההודעה", "މެސެޖުން", "ߞߏߝߐߟߌ", "𞤀𞤣𞤤𞤢𞤥", "message", "сообщение", "መልእክቶች", "समाचार"]
FOREIGN = ["*150*00#", "0800", "PIN", "(24)", "رمز"]


def check_language(rng, word):
    def sentence():
        words = [word] * rng.randrange(2, 12)
        words.insert(rng.randrange(len(words) + 1), rng.choice(FOREIGN))
        return " ".join(words)

    title, question, answer, action = (sentence() for _ in range(4))
    table = f"{question},Action\n{answer},{action}\n"
    svg = subprocess.check_output([os.environ["PROGRAM"], "-", "--title", title], input=table.encode(), stderr=subprocess.DEVNULL)
    texts = [[span.text for span in text] for text in ElementTree.fromstring(svg).iter(SVG + "text")]

    is_right_to_left = unicodedata.bidirectional(word[0]) in ("R", "AL")
    found = []
    for lines in texts:
        bare = [line.strip("\u202b\u202c") for line in lines]
        is_ours = " ".join(bare) in (title, question, answer, action)
        found += [" ".join(bare)] * is_ours
        assert lines == [f"\u202b{line}\u202c" if is_ours and is_right_to_left else line for line in bare], lines
    assert sorted(found) == sorted([title, question, answer, action]), table


for word in WORDS:
    for seed in range(20):
        check_language(random.Random(seed), word)
