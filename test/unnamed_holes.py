#!/usr/bin/env python3
"""Pastes 200 holes that the page can't tell apart, and checks that Strips doesn't freeze."""
import sys

sys.dont_write_bytecode = True
import driving, large_program

STEPS = """
for (const table in tables) enter(table, tables[table])
await pause()
await timed("open Strips", () => button("Strips").click())
await timed("show the whole hole", () => button("Whole hole").click())
await timed("export", () => (button("Export CSV").click(), file))
await timed("reload and reach the tables", async () => {
  await new Promise(done => (frame.onload = done, frame.contentWindow.location.reload()))
  while (!button("Whole hole")) await pause()
  frame.contentDocument.body.offsetHeight
  button("Tables").click()
  while (!frame.contentDocument.getElementById("table-assays")) await pause()
})
seen.kept = frame.contentDocument.getElementById("table-assays").value == tables.assays
"""


def check(tables):
    answer = driving.run(STEPS, tables)
    assert answer["seen"]["kept"]
    assert answer["times"]["open Strips"] <= 5000
    assert answer["times"]["reload and reach the tables"] <= 10_000


if __name__ == "__main__":
    program = large_program.tables()
    check({**program, "assays": program["assays"].replace("HoleID", "Hole_Code")})
