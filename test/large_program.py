#!/usr/bin/env python3
"""Pastes 200 holes of 300 m into the built site, and checks the totals, the file and the waits."""
import csv, io, itertools, sys
from fractions import Fraction

sys.dont_write_bytecode = True
import driving

HOLES, METERS, ELEMENTS = 200, 300, ["Au_ppm", "Ag_ppm", "Cu_ppm", "As_ppm"]

STEPS = """
const totals = () => [...frame.contentDocument.querySelectorAll(".totals dd")].map(it => it.textContent)
const tick = () => frame.contentDocument.querySelector("tbody input").click()
for (const table in tables) await timed(`paste the ${table}`, () => enter(table, tables[table]))
await timed("edit the assays", () => enter("assays", tables.assays + "\\n"))
await timed("open the Holes tab", () => button("Holes").click())
seen.all = totals()
await timed("untick a hole", tick)
seen.all_but_first = totals()
await timed("tick it again", tick)
await timed("export", () => (button("Export ticked holes").click(), file))
await timed("go back to the tables", () => button("Tables").click())
await timed("edit the assays again", () => enter("assays", tables.assays))
enter("assays", tables.assays.replace("HoleID", "Name"))
await timed("open the tab with assays that name no holes", () => button("Holes").click())
seen.messages = [...frame.contentDocument.querySelectorAll(".panel p")].map(it => it.textContent)
"""


def name(hole):
    """The holes aren't in their names' order."""
    return f"KGD{hole * 37 % HOLES:03}"


def result(hole, meter, element):
    mix = hole * 7 + meter * meter + element
    return "NS" if mix % 41 == 0 else "<0.02" if mix % 13 == 0 else f"{mix % 17}.{mix % 97 + 1}"


def grades(hole, element):
    results = [result(hole, meter, element) for meter in range(METERS)]
    return [Fraction("0.01" if text == "<0.02" else text) for text in results if text != "NS"]


def tables():
    rocks, assays = ["HoleID,From,To,Rock"], ["HoleID,From,To," + ",".join(ELEMENTS)]
    survey, collar = ["HoleID,Depth,Azimuth,Dip"], ["HoleID,East,North,RL"]
    for hole in range(HOLES):
        contacts = [0] + [f"{12 * i + (hole + i) % 5}.{i % 10}" for i in range(1, 25)] + [METERS]
        for i, (top, base) in enumerate(zip(contacts, contacts[1:])):
            rocks.append(f"{name(hole)},{top},{base},R{(hole + i) % 9}")
        for meter in range(METERS):
            results = ",".join(result(hole, meter, element) for element in range(len(ELEMENTS)))
            assays.append(f"{name(hole)},{meter},{meter + 1},{results}")
        survey += [f"{name(hole)},{depth},90,{depth // 30 - 60}" for depth in range(0, METERS + 1, 30)]
        collar.append(f"{name(hole)},356000,{6594000 + 25 * hole},370")
    texts = {"rocks": rocks, "assays": assays, "survey": survey, "collar": collar}
    return {kind: "\n".join(lines) for kind, lines in texts.items()}


def check_file(exported):
    rows = list(csv.DictReader(io.StringIO(exported)))
    holes = [list(own) for _, own in itertools.groupby(rows, lambda row: row["HoleID"])]
    assert [own[0]["HoleID"] for own in holes] == [name(hole) for hole in range(HOLES)]
    assert sum(Fraction(row["Length"]) for row in rows) == 60_000
    for hole, own in enumerate(holes):
        assert [row["From"] for row in own] + ["300.000"] == ["0.000"] + [row["To"] for row in own]
        assert {row["Mid_North"] for row in own} == {f"{6594000 + 25 * hole}.000"}
        for element, heading in enumerate(ELEMENTS):
            graded = [(Fraction(row[heading]), Fraction(row[f"{heading}_sampled_m"])) for row in own if row[heading]]
            pasted = grades(hole, element)
            assert sum(length for _, length in graded) == len(pasted), (hole, heading)
            metal = sum(grade * length for grade, length in graded)
            assert abs(metal - sum(pasted)) <= len(pasted) * Fraction("0.000005"), (hole, heading)
    return holes


def check_totals(shown, holes, first):
    length, intervals, share, metal, mean = [Fraction(text.replace(",", "").strip(" m%")) for text in shown]
    pasted = [grade for hole in range(first, HOLES) for grade in grades(hole, 0)]
    assert (length, intervals) == (METERS * (HOLES - first), sum(len(own) for own in holes[first:]))
    assert abs(share - 100 * len(pasted) / length) <= Fraction("0.05")
    assert metal == sum(pasted) and abs(mean - metal / len(pasted)) <= Fraction("0.000505")


def check_run(answer):
    holes = check_file(answer["exported"])
    check_totals(answer["seen"]["all"], holes, 0)
    check_totals(answer["seen"]["all_but_first"], holes, 1)
    unnamed, unlisted = answer["seen"]["messages"]
    assert unnamed.startswith("The Assays table names no holes") and "too many shared rows" in unlisted
    for step in ["open the Holes tab", "export", "open the tab with assays that name no holes"]:
        assert answer["times"][step] <= 10_000, step
    assert answer["times"]["untick a hole"] <= 1000
    return holes


def check_samples_are_whole(holes):
    """Each sample is a meter, and each contact is protected."""
    for own in holes:
        for upper, lower in zip(own, own[1:]):
            assert upper["To"].endswith(".000") or upper["Rock"] != lower["Rock"], upper


if __name__ == "__main__":
    check_run(driving.run(STEPS, tables()))
    check_samples_are_whole(check_run(driving.run(driving.KEEP_WHOLE + STEPS, tables())))
