#!/usr/bin/env python3
"""Pastes 200 holes that the page can't tell apart, and checks that Strips doesn't freeze."""
import sys

sys.dont_write_bytecode = True
import driving, large_program

STEPS = """
for (const table in tables) enter(table, tables[table])
await pause()
await timed("open Strips", () => button("Strips").click())
await timed("show the whole hole", () => button("Whole hole").click())
await timed("export", () => (button("Export CSV").click(), file))
await timed("reload and reach the tables", async () => {
  await new Promise(done => (frame.onload = done, frame.contentWindow.location.reload()))
  while (!button("Whole hole")) await pause()
  frame.contentDocument.body.offsetHeight
  button("Tables").click()
  while (!frame.contentDocument.getElementById("table-assays")) await pause()
})
seen.kept = frame.contentDocument.getElementById("table-assays").value == tables.assays
"""


def check(tables, choices=""):
    answer = driving.run(choices + STEPS, tables)
    assert answer["seen"]["kept"]
    assert answer["times"]["open Strips"] <= 5000
    assert answer["times"]["show the whole hole"] <= 5000
    assert answer["times"]["reload and reach the tables"] <= 10_000


def without_holes(table):
    return "\n".join(line.partition(",")[2] for line in table.split("\n"))


def staggered(assays):
    """Each hole is sampled 3 mm lower than the last, so its rows are overlaps and not retests."""
    lines = assays.split("\n")
    for i, line in enumerate(lines[1:]):
        name, top, base, results = line.split(",", 3)
        shift = f".{i // large_program.METERS * 3:03}"
        lines[i + 1] = ",".join([name, top + shift, base + shift, results])
    return "\n".join(lines)


if __name__ == "__main__":
    program = large_program.tables()
    assays = program["assays"]
    check({**program, "assays": assays.replace("HoleID", "Hole_Code")})
    check({**program, "assays": without_holes(assays)})
    check({kind: table.replace("HoleID", "Name") for kind, table in program.items()})
    check({**program, "assays": without_holes(staggered(assays))}, driving.KEEP_WHOLE)
