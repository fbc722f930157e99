import test_tabs { css, role }
import ../helpers { open_small_hole, open_tables }

with test_tabs

test "the notes say what was done to each row that was changed" {
  tab = open_small_hole()
  tab.click(role(:tab, "Notes"))

  expect tab.texts(css("td.wrap")) == [
    "Au at 1–3.5 m runs across 0.5 m of lost core, which gets no grade.",
    "BAS at 0–7 m gives up 1.5 m to CL and QV.",
    "Au at 3.5–5 m was 8, then 12. It counts as 12.",
    "Au at 3.5–5 m gives up 0.5 m to a sample that overlaps it.",
  ]

  tab.click("Assays, line 5")
  expect tab.is_focused("Assays")
}

test "Notes lists what was left out, then what to check, and then what was settled, by depth" {
  tab = open_tables(
    "From,To,Rock\n0,3,BAS\n1,2,QV\n3.5,4,CL\n4,6,BAS",
    "From,To,Au\n0,2,<0.02\n0,2,3\n1,2,0\n3,5,>10\n5,6,oops",
    "Depth,Azimuth,Dip\n0,90,-60",
  )
  tab.click(role(:tab, "Notes 1 left out"))

  expect tab.texts(css("tbody td:nth-child(-n+3)")).chunks(3).list().map(row => row.join(" | "))
    == [
      "Left out | Assays, line 6 | Au is “oops”, which isn't a grade, so it counts as unsampled.",
      "Check | Rock log | No rock is logged at 3–3.5 m.",
      "Check | Assays, line 4 | Au is exactly 0 in 1 row. If that means it wasn't sampled, say so in stage 2.",
      "Check | Assays, line 5 | Au at 3–3.5 m is over range. It counts as 10, which is too low.",
      "Check | Assays, line 5 | Au at 4–5 m is over range. It counts as 10, which is too low.",
      "Check | Collar | This hole has no collar, so positions are measured from its top.",
      "Settled | Assays, line 3 | Au at 0–2 m was below detection, then 3. It counts as 3.",
      "Settled | Assays, line 2 | Au at 0–2 m gives up 1 m to a sample that overlaps it.",
      "Settled | Rock log, line 2 | BAS at 0–3 m gives up 1 m to QV.",
      "Settled | Assays, line 5 | Au at 3–5 m runs across 0.5 m of lost core, which gets no grade.",
    ]
}

test "samples within what's taken as lost core are pointed out, until it's called a rock" {
  tab = open_tables("From,To,Rock\n0,4,CL", "From,To,Au\n1,2,5", helpers.survey, helpers.collar)
  tab.click("Notes 1 to check")
  expect tab.texts(css("td.wrap"))[0]
    == "CL at 0–4 m is taken as lost core, so its samples don't count. If it's a rock, say so in stage 1."

  tab.type("Role of CL", "Protect")
  expect tab.is_visible("Every row was used just as it was pasted.")
}
