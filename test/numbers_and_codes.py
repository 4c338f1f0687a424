#!/usr/bin/env python3
"""Checks what an agent sees of some numbers and dial codes, in the picture and on paper."""
import html
import re

from helpers.picture import run
from helpers.viewer import is_visible, shown


def check(action, *lines):
    """`lines` are what's seen from the left, with each right-to-left word written as it's typed."""
    for options in [], ["--paper", "A4"]:
        chart = run(f'Action\n"{action}"', options=options).stdout
        text = re.search("<g class='action'>.*?</text>", chart)[0]
        seen = [shown(html.unescape(line)) for line in re.findall("<tspan .*?>(.*?)</tspan>", text)]
        backwards = [re.sub("[\u05d0-\u05ea\u0621-\u064a]+", lambda word: word[0][::-1], line) for line in lines]
        assert seen == ["".join(filter(is_visible, line)) for line in backwards], (action, seen)


DIAL, FROM, REFUND, FRANCS, CALL, AT = "اطلب", "من", "أعد", "فرنك", "اتصل", "على"
THE_CLIENT, CALLING, TOMORROW = "العميل", "الاتصال", "غدا"

check(f"{REFUND} 10\u00a0500 {FRANCS}", f"{FRANCS} 10 500 {REFUND}")
check(f"{CALL} {AT} 0800\u202f123\u202f456", f"0800 123 456 {AT} {CALL}")
check(
    f"{DIAL} {FROM} {THE_CLIENT} {CALLING} {AT} \u202a+255 22 123 4567\u202c {TOMORROW}",
    f"{THE_CLIENT} {FROM} {DIAL}",
    f"+255 22 {AT} {CALLING}",
    f"{TOMORROW} 123 4567",
)

# Ordinary spaces and hyphens don't keep a number together.
check(f"{REFUND} 10 500 {FRANCS}", f"{FRANCS} 500 10 {REFUND}")
check(f"{CALL} 0800-123-456", f"456-123-0800 {CALL}")

# Unicode's own rules would reverse each of these.
check(f"{REFUND} 10\u00a0\u200f500.25 {FRANCS}", f"{FRANCS} 10 500.25 {REFUND}")
check(f"{CALL} \u202a\u0661\u0662 \u0663\u0664\u202c", f"\u0661\u0662 \u0663\u0664 {CALL}")
check(f"{REFUND} \u202e10\u00a0500\u202c", f"10 500 {REFUND}")

# These spans touch each other, or another number.
check(f"{CALL} \u202a{FROM} \u202c\u202a12 34\u202c", f"{FROM} 12 34 {CALL}")
check(f"{CALL} 1\u00a0\u00a02/\u206634 56\u2069", f"34 56 1 2/ {CALL}")

OR, NUMBER, SUM = "أو", "الرقم", "المبلغ"

check(f"{DIAL} *150*00# {FROM} Vodafone Cash", f"{FROM} *150*00# {DIAL}", "Vodafone Cash")
check(f"Check the balance / {DIAL} *150*00#", "Check the balance /", f"*150*00# {DIAL}")
check(f"Please / {DIAL} *150*PIN", f"Please / {DIAL} *150*PIN")
check(f"{DIAL} \u202c*150*PIN {FROM}", f"*150*PIN {DIAL} {FROM}")
check("\u202e*150*0000000000000000000000000000000000000000*PIN", "*150*00000000000000000", "0" * 21, "00*PIN")
check("Dial *\u0661\u0665*\u0660#", "Dial *\u0661\u0665*\u0660#")

# A viewer turns these brackets around as it draws them.
check(f"Please / {DIAL} (*150#)", f"Please / )*150#( {DIAL}")

# A code that an Arabic word interrupts is shown a run at a time.
check(f"{DIAL} *9*7*{NUMBER}*{SUM}#", DIAL, f"#{SUM}*{NUMBER}*9*7*")
check(f"{DIAL} *150#{OR}*151#", f"*151#{OR}*150# {DIAL}")
check(f"{DIAL} *9*{NUMBER}# Vodafone Cash", f"#{NUMBER}*9* {DIAL}", "Vodafone Cash")
check(f"Dial *150#{OR}*151#", f"Dial *150#{OR}*151#")
check(f"Or dial *9*{NUMBER}#", f"Or dial *9*{NUMBER}#")

# Stars for emphasis aren't a code.
check(f"Please **{DIAL}** now", f"Please **{DIAL}** now")
