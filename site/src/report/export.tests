import ../rules/cut
import ../rules/settings { Settings }
import ../rules/survey { Vector }
import ../tables/cells
import ../tables/pasted { Pasted }

fn exported(tables: Pasted, name: Str, settings: Settings = Settings {}) -> Text {
  drilled = hole.read(tables).hole(name)
  recut = pipeline.run(drilled.units, drilled.elements, settings) else panic("it has rows")
  write(drilled, recut, survey.course(drilled.readings, drilled.collar else Vector {}, true), ',')
}

test "each interval has its grades, its sampled share and its position" {
  tables = Pasted {
    rocks: "From,To,Rock\n0,3,BAS\n3,3.5,CL\n3.5,4,BAS\n4,5,QV",
    assays: "From,To,Au,Cu\n0,1.5,1,NS\n1.5,2.5,3,\n4,5,>10,<5",
    survey: "Depth,Azimuth,Dip\n0,90,-30",
    collar: "Hole,East,North,RL\nDD1,100,200,300",
  }

  expect exported(tables, "DD1").lines() == [
    "HoleID,From,To,Length,Rock,Lost_m,Au,Au_sampled_m,Au_sampled_pct,Cu,Cu_sampled_m,Cu_sampled_pct,"
      + "Mid_East,Mid_North,Mid_RL,Top_East,Top_North,Top_RL,Base_East,Base_North,Base_RL,Over_range",
    "DD1,0.000,2.000,2.000,BAS,0.000,1.5,2.000,100,,0.000,0,"
      + "100.866,200.000,299.500,100.000,200.000,300.000,101.732,200.000,299.000,",
    "DD1,2.000,4.000,2.000,BAS,0.500,3,0.500,25.0,,0.000,0,"
      + "102.598,200.000,298.500,101.732,200.000,299.000,103.464,200.000,298.000,",
    "DD1,4.000,5.000,1.000,QV,0.000,10,1.000,100,2.5,1.000,100,"
      + "103.897,200.000,297.750,103.464,200.000,298.000,104.330,200.000,297.500,Au",
  ]
}

test "positions are blank with no readings, and are called offsets with no collar" {
  lines = exported(Pasted { rocks: "From,To,Rock\n0,1,=QV" }, "").lines()

  expect lines[0].contains("Lost_m,Mid_East_offset,")
  expect csv.rows(lines[1], ',')
    == [["", "0.000", "1.000", "1.000", "'=QV", "0.000"] + List.filled(10, Text(""))]
}

type Usual = Int where 500 <= it <= 12_000

test "the file's own figures add up, however the example is cut" (
  length: Usual,
  leftover: cut.Leftover,
) {
  var reader =
    csv.named_reader(exported(pasted.example, "KGD042", Settings { length, leftover }), ',')
  var bottom = 0, sampled = 0, metal = 0
  while reader.next() {
    expect cells.depth(reader.get("From") else "") == bottom
    bottom += cells.depth(reader.get("Length") else "") else panic("every row has a length")
    with_grade = cells.depth(reader.get("Au_ppm_sampled_m") else "") else panic("and a sampled one")
    grade = cells.grade(reader.get("Au_ppm") else "")
    expect (grade is none) == (with_grade == 0)
    sampled += with_grade
    metal += Int(with_grade) * (grade else 0)
  }

  // These totals were worked out from the example's tables, a millimeter at a time.
  expect (bottom, sampled) == (120_400, 100_450)
  expect (metal - 10_696_250_000).abs() <= sampled / 2
}
