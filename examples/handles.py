"""Prints made-up inspection records for door handles: python3 examples/handles.py [COUNT]

Cavity 3 is bad, above all with lot L-2207. The new press is better than the old one on either
finish, but it looks worse, because it's given most of the chrome, which is harder to get right.
"""
import random
import sys

count = int(sys.argv[1]) if len(sys.argv) > 1 else 6000
draw = random.Random(1).random


def pick(choices):
    return choices[int(draw() * len(choices))]


print("serial,cavity,shift,lot,press,finish,result")
for number in range(count):
    cavity = pick("12345678")
    shift = pick(["day", "evening", "night"])
    lot = "trial" if draw() < 0.002 else pick(["L-2204", "L-2205", "L-2206", "L-2207", "L-2208"])
    press = pick(["old", "new"])
    finish = "chrome" if draw() < (0.8 if press == "new" else 0.1) else "satin"

    risk = (0.12 if finish == "chrome" else 0.035) * (0.55 if press == "new" else 1)
    if cavity == "3":
        risk *= 8 if lot == "L-2207" else 3
    if lot == "trial":
        risk = 0.5
    result = "fail" if draw() < risk else "pass"

    if draw() < 0.02:
        lot = ""
    if draw() < 0.003:
        result = ""
    print(f"H{number:06},{cavity},{shift},{lot},{press},{finish},{result}")
