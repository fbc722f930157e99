// Recognizes columns by their headings, as the common drill hole databases spell them.

// The likeliest spellings come first, in case a table has several. Those with no comma between them
// are equally likely, so the leftmost column is taken.
pub table Field | label: Str | spellings: Str {
  hole          | "Hole"     | hole_spellings
  from          | "From"     | "from, mfrom, depthfrom, fromdepth, geolfrom, sampfrom, samplefrom, top, start"
  to            | "To"       | "to, mto, depthto, todepth, geolto, sampto, sampleto, bottom, base, end"
  rock          | "Rock"     | "rock, rocktype, rockcode, lith, lith1, litho, lithology, lithcode, lith1code, geology, code, unit, domain"
  depth         | "Depth"    | "depth, at, md, distance, surveydepth, measureddepth"
  azimuth       | "Azimuth"  | "azimuthgrid, gridazimuth, azigrid, azimuth, azim, azi, az, bearing, brg"
  dip           | "Dip"      | "dip, inclination, incl, plunge"
  east          | "East"     | "east, easting, x, xcollar, mgaeast"
  north         | "North"    | "north, northing, y, ycollar, mganorth"
  level         | "RL"       | "rl, elevation, elev, z, zcollar"
}

// A table without its column of holes is still read, as one hole, so this one mustn't be missed.
// Site_ID is last, since some databases call a hole a site, but in others a site has many holes.
const hole_spellings = """
  holeid, hole, bhid, dhid, holename, holeno, holenumber, drillhole,
  drillholeid drillholename drillholeno drillholenumber
  borehole boreholeid boreholename boreholeno boreholenumber
  dh dhname dhno dhnumber bh bhname bhno bhnumber ddh ddhid ddhname ddhno ddhnumber,
  siteid
  """

const separators = ascii_set_where(c => c is not 'a'..='z' | '0'..='9' | '%')

fn words_in(heading: Str) -> List<Text> {
  heading.lower_ascii()
    .replace("g/t", "gpt")
    .replace("%", " pct")
    .replace("°", " deg")
    .replace("\u{a0}", " ")
    .split_in(separators)
    .filter(word => not word.is_empty())
    .map(word => Text(word))
}

pub fn find(field: Field, headings: [Text]) -> Size? {
  keys = headings.map(heading => words_in(heading).join(""))
  for rank in field.spellings.split(',') {
    equals = rank.words().list()
    found = keys.find_where(key => is_spelled(key, equals))
    if found is not none { return found }
  }

  none
}

// A spelling that has a rank to itself may end in its unit, as "From (m)" does, though one that's
// in feet isn't found. The others may not, so "DH (m)" names no hole.
fn is_spelled(key: Str, equals: [Str]) -> Bool {
  if equals is [only] { key.strip_prefix(only) is some("" | "m" | "deg") } else { equals.has(key) }
}

// The column of each of these fields that has one.
pub fn find_each(fields: [Field], headings: [Text]) -> Map<Field, Size> {
  Map.of_pairs(fields.filter_map(field => (field, try find(field, headings))))
}

const analytes = """
  ag al as au b ba be bi c ca cd ce cl co cr cs cu dy er eu f fe ga gd ge hf hg ho in ir k la li lu
  mg mn mo na nb nd ni os p pb pd pr pt rb re rh ru s sb sc se si sm sn sr ta tb te th ti tl tm u v
  w yb zn zr al2o3 cao cr2o3 feo fe2o3 k2o li2o mgo mno na2o nb2o5 p2o5 sio2 so3 ta2o5 tio2 u3o8
  v2o5 wo3 loi treo gold silver copper lead zinc nickel cobalt iron grade assay
  """
const units = "ppm ppb gpt gt pct pc perc percent"

// These are words in headings that name an element or a unit, but hold something other than grades.
const not_grades = """
  method batch job lab date id no number type code status dl lod limit recovery rec rqd moisture
  """

fn is_among(word: Str, list: Str) -> Bool { list.words().list().has(word) }

// Sample numbers and weights are numbers too, so a column of grades has to look like one.
pub fn is_grade(heading: Str) -> Bool {
  words = words_in(heading)
  first = words.first() else return false
  if words.any(word => is_among(word, not_grades)) { return false }

  is_among(first, analytes)
    or is_among(first.trim_end_chars(ascii_set("0123456789")), analytes)
    or words[1..].any(word => is_among(word, units))
    or units.words().list().any(unit => is_among(first.trim_suffix(unit), analytes))
}

expect find(:from, ["HoleID", "Depth_From (m)", "Depth_To (m)"]) == 1
expect find(:from, ["From_ft", "To_ft"]) is none
expect find(:rock, ["Code", "Lith1"]) == 1
expect find(:to, ["Top", "Total"]) is none

expect is_grade(
  each("Au", "Au_ppm", "Au (g/t)", "AUPPM", "Au1", "Cu %", "SiO2", "AuEq_gpt", "Grade")
)

expect not is_grade(each("", "SampleID", "Weight_kg", "Au_Method", "Recovery %", "Length", "SG"))

test "a hole's column is found by any usual word for a hole, with any usual word for its name" {
  hole = each("Hole", "Drillhole", "Drill Hole", "Borehole", "DH", "BH", "DDH")
  gap = each("", "_", " ", "\u{a0}")
  name = each("", "ID", "Name", "No.", "Number", "#")

  expect find(:hole, ["Hole_Depth", "Sample_ID", "{hole}{gap}{name}"]) == 2
}

expect find(:hole, ["DH (m)", "Site_ID"]) == 1

// A spreadsheet's headings aren't always plain ASCII.
expect find(:dip, ["Azimuth (°)", "Dip (°)"]) == 1
expect is_grade("Au\u{a0}ppm")

test "a site's column never takes the place of a hole's, and names the hole if there's none" {
  site = Text(each("Site_ID", "SITEID", "Site id"))
  usual = ["Hole", "Drillhole", "Borehole", "DH", "BH", "DDH"].flat_map(
    word => ["", "ID", "_Name", " No.", "_Number"].map(ending => "{word}{ending}")
  )
  hole = each(usual)

  expect find(:hole, [site, "From", hole]) == 2 and find(:hole, [hole, "From", site]) == 0
  expect find(:hole, ["From", site]) == 1
}
