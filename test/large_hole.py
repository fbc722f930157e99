#!/usr/bin/env python3
"""Pastes a 1,500 m hole with 30 elements into the built site, and checks the exported file."""
import csv, io, sys
from fractions import Fraction

sys.dont_write_bytecode = True
import driving

SAMPLES, ELEMENTS = 1500, 30

STEPS = """
await timed("paste the rocks", () => enter("rocks", tables.rocks))
await timed("paste the assays", () => enter("assays", tables.assays))
await timed("edit the assays", () => enter("assays", tables.assays + "\\n"))
await timed("edit the survey", () => enter("survey", "Depth,Azimuth,Dip\\n0,90,-60"))
await timed("show the strips", () => button("Strips").click())
await timed("show the whole hole", () => button("Whole hole").click())
await timed("export", () => button("Export CSV").click())
"""


def result(sample, element):
    return "NS" if (sample + element) % 41 == 0 else f"{(sample * sample + element) % 17}.{sample % 97}"


def tables():
    rocks = ["From\tTo\tRock"] + [f"{i * 5}.3\t{i * 5 + 5}.3\tR{i * 7 % 12}" for i in range(SAMPLES // 5)]
    assays = ["From\tTo\t" + "\t".join(f"E{e}_ppm" for e in range(ELEMENTS))]
    for i in range(SAMPLES):
        assays.append(f"{i}\t{i + 1}\t" + "\t".join(result(i, e) for e in range(ELEMENTS)))
    return {"rocks": "\n".join(rocks), "assays": "\n".join(assays)}


def check_grade(row, top, base, element):
    name, sampled, metal = f"E{element}_ppm", 0, 0
    for sample in range(top // 1000, min(base // 1000 + 1, SAMPLES)):
        if result(sample, element) != "NS":
            length = min(base, sample * 1000 + 1000) - max(top, sample * 1000)
            sampled += length
            metal += Fraction(result(sample, element)) * length
    assert Fraction(row[f"{name}_sampled_m"]) * 1000 == sampled, (name, top)
    if sampled == 0:
        assert row[name] == "", (name, top)
    else:
        assert abs(Fraction(row[name]) - metal / sampled) <= Fraction("0.000005"), (name, top)


def check(exported, parts):
    """`parts` are how far below each rock's top its intervals begin, in millimeters."""
    rows = list(csv.DictReader(io.StringIO(exported)))
    assert sum(Fraction(row["Length"]) for row in rows) == SAMPLES + Fraction("0.3")
    # Every 5 m rock is cut in three, below 0.3 m that has samples and no rock.
    cuts = [300 + 5000 * rock + part for rock in range(SAMPLES // 5) for part in parts]
    depths = [0] + cuts + [SAMPLES * 1000 + 300]
    spans = [(Fraction(row["From"]) * 1000, Fraction(row["To"]) * 1000) for row in rows]
    assert spans == list(zip(depths, depths[1:]))
    rocks = [f"R{rock * 7 % 12}" for rock in range(SAMPLES // 5) for _ in range(3)]
    assert [row["Rock"] for row in rows] == ["Not logged"] + rocks
    for element in range(ELEMENTS):
        for row, top, base in zip(rows, depths, depths[1:]):
            check_grade(row, top, base, element)
        name = f"E{element}_ppm"
        grades = [Fraction(result(i, element)) for i in range(SAMPLES) if result(i, element) != "NS"]
        graded = [(Fraction(row[name]), Fraction(row[f"{name}_sampled_m"])) for row in rows if row[name]]
        assert sum(length for _, length in graded) == len(grades), name
        metal = sum(grade * length for grade, length in graded)
        assert abs(metal - sum(grades)) <= len(grades) * Fraction("0.000005"), name


def staggered_tables():
    """Every other element is sampled half a meter lower, so only the hole's ends are inside no sample."""
    rocks, assays = tables()["rocks"], [tables()["assays"].split("\n")[0]]
    for half in range(2 * SAMPLES - 1):
        results = ["1" if element % 2 == half % 2 else "" for element in range(ELEMENTS)]
        assays.append("\t".join([str(half / 2), str(half / 2 + 1), *results]))
    return {"rocks": rocks, "assays": "\n".join(assays)}


def check_staggered(answer):
    bases = [Fraction(row["To"]) * 1000 for row in csv.DictReader(io.StringIO(answer["exported"]))]
    # The cuts in the lower half all land at the last sample's base.
    boundaries = [300 + 5000 * rock for rock in range(SAMPLES // 5 + 1)]
    assert bases == sorted(boundaries + [SAMPLES * 1000])
    assert answer["times"]["edit the assays"] <= 10_000


if __name__ == "__main__":
    check(driving.run(STEPS, tables())["exported"], (0, 1667, 3334))
    check(driving.run(driving.KEEP_WHOLE + STEPS, tables())["exported"], (0, 1700, 3700))
    check_staggered(driving.run(driving.KEEP_WHOLE + STEPS, staggered_tables()))
