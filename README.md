# Drill Logs to Even Intervals

A geologist logs a drill hole's rocks over one set of depths, and a lab measures its metal content,
or grade, over another. This page merges the two tables and recuts the hole into intervals of even
length. It exports each interval with its rock, its grades and its position underground. It all runs
in the browser, and nothing that you paste leaves it.

- **A protected boundary** is a change of rock that no interval may cross, so that a rich vein isn't
  averaged with the barren rock beside it. Every rock is protected until you choose to blend it.
- **Lost core** is a stretch of the hole from which no rock came up. It has length, but no grade.
- **The sampled share** is the part of an interval's length that has a grade. The interval's grade
  is the mean of that part alone, so core that was lost or never sampled doesn't count as zero.

## Recut a hole

Run `stet run --watch` in this folder, and open http://127.0.0.1:8080. That needs Stet, and Node
22.15 or later. Stet's pages are experimental, and this one has only been tried in Chromium.

The page opens on a made-up gold hole. Press **Paste your own**, and paste in these four tables,
with their headings. You can also paste cells from a spreadsheet, or drop a CSV file on a table.

The **Rock log** has 4 m of basalt, with half a meter of lost core in it, and then a quartz vein.

```csv
HoleID,From,To,Rock
DD1,0,1,BAS
DD1,1,1.5,CL
DD1,1.5,4,BAS
DD1,4,5,QV
```

The **Assays** are the lab's results for gold. The first is below detection, the third wasn't
sampled, and the last is over the range that the lab can measure.

```csv
HoleID,From,To,Au
DD1,0,1,<0.2
DD1,1.5,3,2
DD1,3,4,NS
DD1,4,5,>10
```

The **Direction readings** say that the hole heads east, and 30° down.

```csv
HoleID,Depth,Azimuth,Dip
DD1,0,90,-30
```

The **Collar** is where the hole starts on the mine's grid. RL is its height.

```csv
HoleID,East,North,RL
DD1,100,200,300
```

The five stages on the left have the choices, and start by cutting lengths of 2 m. Leave them as
they are, and press **Export CSV**, which saves this as `DD1-intervals.csv`. **Copy** puts the same
table on the clipboard, for a spreadsheet.

```csv
HoleID,From,To,Length,Rock,Lost_m,Au,Au_sampled_m,Au_sampled_pct,Mid_East,Mid_North,Mid_RL,Top_East,Top_North,Top_RL,Base_East,Base_North,Base_RL,Over_range
DD1,0.000,2.000,2.000,BAS,0.500,0.73333,1.500,75.0,100.866,200.000,299.500,100.000,200.000,300.000,101.732,200.000,299.000,
DD1,2.000,4.000,2.000,BAS,0.000,2,1.000,50.0,102.598,200.000,298.500,101.732,200.000,299.000,103.464,200.000,298.000,
DD1,4.000,5.000,1.000,QV,0.000,10,1.000,100,103.897,200.000,297.750,103.464,200.000,298.000,104.330,200.000,297.500,Au
```

The first interval has 1 m that counts as 0.1, which is half the detection limit, and 0.5 m of 2.
The rest was lost, so its grade is 1.1 ÷ 1.5, and it's 75% sampled. The vein has an interval to
itself, since the boundary at 4 m is protected.

| Columns | What they hold |
|-|-|
| `HoleID` | The hole's name, which is blank if no table gives one |
| `From`, `To`, `Length` | The interval's depths and length, in meters |
| `Rock` | Its rock, such as `BAS`, `BAS + QV` for a blend, `Not logged` or `Lost core` |
| `Lost_m` | The meters of lost core in it |
| `Au` | Its grade, in the assays' own unit, which is blank if none of it was sampled |
| `Au_sampled_m`, `Au_sampled_pct` | Its sampled length and share. Each element has these two and a grade |
| `Mid_East` to `Base_RL` | The East, North and RL of its middle, its top and its base |
| `Over_range` | The elements whose grades there rest on an over-range result |

On the page, **Strips** draws the hole before and after, and a click on it shows the working behind
an interval. **Intervals** has the result as a table. **Notes** lists what was left out, what looks
doubtful, and what was settled for the element that's showing.

## What is proved, and what is only tested

These are proved of a recut hole, for all rows and all choices.

- **No interval crosses a protected boundary.** If an interval has any of a protected rock, then
  apart from lost core it has nothing else.
- **Lengths add up.** The intervals lie end to end over the logged length, in whole millimeters,
  with no gap or overlap. None is empty, and every element has the same intervals.
- **Unsampled core never counts as zero.** Core has a grade just where it wasn't lost, and a row has
  a result under the choices. An interval's grade is the length-weighted mean of that core alone,
  and an interval with none has no grade.
- **Recutting preserves grade times length.** The total for the settled samples equals the total for
  the intervals exactly. If no two results share any depth, that's the sum of each row's grade times
  its length, less any lost core in it. Grades are then rounded to five decimals, which moves the
  total by at most 0.000005 for each sampled meter.
- **Grades are the lab's.** Each [result](#results) counts as the choices say, and so do
  [retests and overlaps](#retests-and-overlaps). A sample's grade is never below the lowest of its
  own tests, or above the highest.
- **Lost core is the rock log's.** An interval's `Lost_m` is the length that the log has as lost
  there, and it's the same for every element.
- **The cuts are where they should be,** by the rules for [lengths](#lengths) and for
  [whole samples](#whole-samples).

Those proofs start from one hole's rows, once they've been read, so they can't tell if a row was
misread or missed. They stop at the intervals' numbers, before those are written as text. They take
rocks and lost core as they stand once the rock log's overlaps are settled.

Some of the rules around the recutting are proved in part.

| This is proved | This is only tested |
|-|-|
| A number that means "not sampled" never becomes a grade or a limit. | The right text is read as that number, and codes such as `NS` are recognized. |
| An over-range test never gives way to a lower one at the same depths without a note to check. | The note has the right words, and the page lists it. |
| A grade is written as a blank just when it has no sampled core, and a share as 0 or 100 only if it's exactly that. | They're put in the right row and column. |
| The samples that count as split are just those with a cut inside them, which include every sample that feeds two intervals. | Stage 4 shows that count. |
| If a table names its holes, each hole gets just its own rows. If one doesn't, there's no program's file. | The column of holes is recognized. |
| The Hole list has no name twice. If the ticked holes have rows to recut, a program's file has each once, in that order, and no other. | Their cells are those of their own exports. The list misses no hole, or else the export asks. |
| A program's file never mixes offsets and grid positions. | The headings' words and the positions' numbers are right. |
| A hole's length, sampled length and grade times length are the sums for its intervals, before their grades are rounded. The totals add those up, and their mean is weighted by sampled length. | The page adds up the ticked holes, and the written file agrees. |
| Ticking or unticking some holes changes no other hole's tick. | Ticks and the chosen hole are kept. |
| Nothing is exported or copied until the page has checked whether to ask first. This rests on Stet's experimental model of pages. | It asks when it should, and stops on Cancel. |

The rest is only tested.

- Reading the text, putting a hole together and writing the export are tested on generated tables,
  where every cell is compared with a slow model that decides each millimeter by itself. Generated
  programs are compared with each hole's own export, and with the totals. Other tables have stray
  quotes, slipped cells, several rows of headings or names that differ, to see that no row or hole
  vanishes without a word.
- Positions are compared with the textbook's formula at each reading, and with straight lines and
  arcs that were worked out by hand.
- Page tests read back the notes, the drawings, the controls and the figures for small holes, and
  see that the recutting is given the choices that are showing.
- Tests also cover planned collars, what the stages offer, which codes start out as lost core, which
  intervals are marked as over range, and that an average is as late as its last test.
- Three scripts run [large tables](#size-and-speed) through the built site, in Chromium.

It isn't proved that the page never panics. Indexes, sums and ranges that the compiler can't prove
safe are checked as it runs, and the proofs are about the calls that return.

## The rules

### Reading the tables

- **The needed columns** are those of the example, apart from `HoleID`. Common spellings such as
  `Depth_From` and `Lith` work, and each table says which columns it's reading. The assays have a
  column for each element, such as `Au_ppm` or `Cu %`, and `Au1` and `Au2` are separate elements.
- **Numbers** have a decimal point, and may have commas between thousands. Depths are meters up to
  15,000, and are rounded to the millimeter. Grades go up to 1,000,000, and are rounded to five
  decimals as they're read, so one under 0.000005 is a plain `0`.
- **A row that can't be read** is left out and listed, and exporting without it has to be confirmed.
  A row of the rock log or the assays is in every hole's Notes, unless it names a hole in the Hole
  list. A reading or a collar is in every hole's, unless it names one that some good row names too.
- **A short row is read from the left,** and its last cells are taken to be blank. So if it has lost
  a cell in the middle, those after it are read under the wrong headings, with no note. Under
  `From,To,SampleID,Au,Cu`, the row `2,4,2,600` gives Au 600.
- **Batches** can be pasted one under another if their headings are the same. Other headings are
  left out and listed, with every row below them, even if they were only a remark.
  - A later row counts as headings if it has no numbers and names all of the table's needed columns,
    or if it has two different words, each beginning with a letter, where From and To belong. For
    readings that's Depth and Azimuth, and for collars East and North. Words that differ only in
    case are the same.
  - Any other bad row, such as `m,m,ppm` or `NULL,NULL,5`, costs only itself. So a batch is read by
    the first one's headings if it has none, if its own are unknown and have a blank in one of those
    places, or if they're among rows that ditto marks run over.
- **A cell such as `"Bucky" quartz`,** which begins with a pair of quotes and has more after them,
  is read as it's written. If there's a separator or a line break between the two quotes, cells may
  have run together, so the table is refused.
- **Ditto marks** read as quotes, so the rows from one mark to the next are left out and listed,
  even if both are in one row. A table is refused if a mark has no partner, or its headings have a
  pair. A ditto mark and a later inch mark, as in `",5,2"`, can run cells together with no note.
  These quoted cells are taken for ditto marks, even if they were meant:
  - One that begins and ends with the table's separator, spaces aside.
  - One of several lines that lists numbers, with no spaces after its commas.
  - One of several lines that has a whole row's separators, and a line break or a separator at each
    end.

### Holes and their names

- **With a `HoleID` column,** the tables can hold many holes, which are chosen from the Hole list at
  the top of the page. `Site_ID` names the hole only in a table that has no other heading that the
  page knows for holes, such as `Drillhole_ID`, `Borehole` or `DDH`. So it's taken in place of one
  that the page doesn't know, such as `Hole_Code`.
- **A table that has rows but names no holes** is taken whole for whichever hole is showing, and for
  that hole's own export.
  - Across a program, that would count the same samples in every hole, or start them all from one
    collar. So the Holes tab then has no totals, its two buttons are disabled, and a message says
    which table needs a HoleID column. The holes are listed, unless that would mean going through
    more than five million repeated rows and results, which would freeze the page.
  - If it's the rock log, and two or more of its rows begin at its shallowest depth, a note says
    that it may hold several holes. That's only a guess: one hole's top may be logged twice, and
    holes that begin at different depths aren't noticed.
- **Case** doesn't tell two holes or two rocks apart, so `Cl` is lost core too. Each is shown and
  exported as it's first written, looking in the rock log, and then the assays, the direction
  readings and the collar. A rock has that spelling in every hole, and rows that are left out don't
  count. Where one hole's rock log writes a code in two ways, there's a note to check. Here and
  everywhere else, case is ignored only for A to Z, so `Kärr1` and `KÄRR1` are two holes.
- **A slip in a hole's name** changes no row, since the page can't know what was meant. Instead, a
  hole that has no rows of assays has a note that says so. If the rock log names holes, and the
  assays name any that it doesn't, every hole has a note that counts them, names the first five, and
  links to the first such line.
- **A hole whose rocks and assays were all left out** is missing from the Hole list and from a
  program's file, and the export asks first.
- **A planned hole's collar** has a name, with East, North and RL all blank. It gives no collar,
  erases none, and isn't left out, and the Collar table says how many there are. It doesn't put its
  hole in the Hole list, or count as a good row that names it. A partly blank row is left out.

### Rocks and lost core

- **The logged length** runs from the shallowest depth in the rock log or the assays to the deepest,
  so samples beyond the log keep their metal. Depths with no rock are "Not logged", and act as a
  blended rock.
- **A boundary is protected** if the rock on either side of it is. Stage 1 sets each rock to
  Protect, Blend or Lost.
- **Lost core** is a code that's set to Lost, as CL, NR, LOSS, VOID and the like are at first. A
  sample that runs across it counts only for the core that was recovered. Inside one rock it only
  lowers the sampled share. At a protected boundary or an end of the hole, it gets intervals of its
  own.
- **Overlaps in the rock log** are settled by stage 1's choice, so a row of lost core that loses an
  overlap isn't lost there.

### Results

- **Below detection** is `<0.01`, `-0.01`, or a code such as `BDL` or `X`. A code takes the lowest
  limit in that hole's own rows of the column, since another hole may have gone to another lab. A
  limit that you give is used instead, for every hole. If there's neither it's unsampled, unless
  such results count as zero. Half a limit is rounded up to five decimals.
- **Not sampled** is a blank, a code such as `NS`, `IS` or `LNR`, the number -9 however it's
  written, or a number from -99 down. None of those is ever a grade or the limit that BDL takes, but
  `<9` is a limit. They erase no overlapping sample's grade, so with `0,4,9` and `1,2,NS`, all four
  meters count as 9, with no note. `ND` is refused, since labs disagree about it.
- **A plain `0`** is a result, with a note to check it.
- **Over range,** such as `>10`, is passed over only if another test of that sample is a plain
  number at or above its limit, or is over a higher limit. Otherwise it's a test like any other,
  worth its limit, and a grade that it goes into is marked as over range, even by an average.
  - If it stands beside a lower result, there's a note to check, whichever of them counts. One that
    was passed over gets that note too if the sample then counts as less than its limit, as the
    latest of `>10`, `25` and `5` does.
  - Where it loses to resplits or another overlapping sample, there's no note to check, and their
    grades aren't marked.

### Retests and overlaps

- **A retest** is a row with exactly the same depths as another, and the latest is the one furthest
  down the table. Each element is settled by itself, so a blank in a retest erases nothing.
- **Other shared depths are overlaps.** They're settled after retests, so a sample is as late as the
  test that counts, and an average is as late as its last test.
- **The choice starts at "Shorter row wins".** So resplits, which are shorter samples within a
  longer one, beat the sample that they came from. Of two rows that are equally short, the later
  wins.

### Lengths

The cutting starts again at each protected boundary, and on each side of lost core that has
intervals of its own, and nowhere else. Stage 4's Leftover choice says how each stretch is cut,
before any cut is moved to keep a sample whole.

- **If leftovers are spread,** the intervals are equal to within a millimeter. Their number is the
  stretch divided by the length asked for, rounded, and at least one.
- **If they're joined,** each has that length but the last, which takes in a leftover of under half.
  Whether they're spread or joined, an interval is from half to one and a half times that length, to
  the millimeter, unless its whole stretch is shorter.
- **If they're kept,** each has that length but the last, which may be shorter.

### Whole samples

Stage 4's Samples choice starts at "May be split". With "Keep them whole", a sample feeds two
intervals only across a protected boundary, or the lost core that has intervals of its own at one.

- **A depth is inside a sample** if, for any element, that sample gives its grade to some core above
  the depth and to some below it, once retests and overlaps are settled. Lost core or a resplit may
  lie between. A sample that gives its grade to no core, as when resplits cover it, holds no cut
  back.
- **The cuts are first worked out by length.** Each that's inside a sample then moves to the nearest
  depth that's inside none, or to the shallower of two that are equally near. The rest stay, and
  none is added. Cuts that land at the same depth become one, so intervals may be much longer or
  shorter than the length asked for.
- **A protected boundary never moves,** and nor do the ends of lost core that has intervals of its
  own. To keep a sample whole there, set the rocks on both sides to Blend. Any other cut in that
  sample moves, even one within that lost core, and even if the nearest depth is beyond the
  boundary.
- **The line under stage 4's title** says, under either choice, how many samples of the element
  that's showing have a cut inside them. A protected boundary is a cut, and a sample counts once
  however many it has. One cut can split two samples, such as a resplit and the sample around it.

### Positions

Positions are by minimum curvature, and the hole is straight above its first reading and below its
last. Azimuths are taken to be on the collar's grid. Without readings, the positions are blank.
Without a collar, they're offsets from the top of the hole, and their headings end in `_offset`.

### A whole drilling program

- **The Holes tab** shows when the Hole list has two or more holes. Each has a row, with a tick box,
  its name, its logged length and number of intervals, and its sampled share, grade × metres and
  mean for the element that's showing. The row counts its Left out and Check notes, and says "On the
  grid", "No collar" or "No readings", which is also what it says if both are missing. The name
  opens the hole's strips, and a count opens its Notes. The columns sort.
- **Holes start ticked,** and one box ticks or unticks them all. The totals are for the ticked
  holes. Export CSV and Copy are for the chosen hole, and take no notice of ticks.
- **The stages** offer every rock and choice that any ticked hole would, while that tab is open. The
  line under each stage's title is about the chosen hole. If the ticked holes' BDLs take different
  limits, the field for that is blank until you give one for them all.
- **Export ticked holes** saves `program-intervals.csv`, and **Copy ticked holes** copies the same
  with tabs. There's one row of headings, and then the holes in the Hole list's order, however the
  tab is sorted. Each has just the rows of its own export, apart from the next rule. With no hole
  ticked, or nothing to recut, both are disabled.
- **Offsets and grid positions never share a file.** If any ticked hole has a collar, even with no
  readings, the headings are the grid's, and a hole without one has blank positions. If none has,
  they're all offsets.
- **It asks once before it goes on,** and says why, if either of these is so:
  - Something was left out that shows in a ticked hole's Notes. Each such thing counts once, however
    many holes show it.
  - Some ticked holes would have positions and others wouldn't. It counts those without, and names
    the first five.

### What the browser keeps

- **The choices** are for every hole and every export, and are kept between visits until you press
  Reset the stages. That leaves the ticks, which are kept by name, in any case. The tables and the
  chosen hole are kept too, though two browser tabs that are open together can each show their own
  hole.
- **A browser keeps only about 5 MB.** Larger tables can be worked on and exported, but the page
  says that they couldn't be saved, and a reload brings back the last that could.
- **Undo** is offered for ten seconds after clearing or replacing the tables, or resetting the
  stages.

### Size and speed

The two strips of rows as they were pasted draw at most eight side by side, and a line above them
counts any that aren't drawn, anywhere in the hole. Those may include the row that counts. The
settled strips, the intervals and the export take every row into account.

- **A 1,500 m hole with 30 elements** takes about half a second for an edit to the assays. With 50
  holes of 300 m, that takes two or three. test/large_hole.py checks the long hole's depths, rocks
  and grades.
- **200 holes of 300 m with four elements** take about a second for the Holes tab or the export, and
  two for an edit to the assays. A tick is immediate. test/large_program.py checks the file and the
  totals.
- **With samples kept whole,** both are about as quick, even when the elements' samples are
  staggered and a cut has to move 750 m.
- **If those 200 holes aren't named** in the assays, or in any table, Strips opens in about a
  second, and Tables can be reached three or four after a reload. test/unnamed_holes.py times that.

## The code

    stet prove          # proves the claims
    stet test --scripts # runs the tests, some of them in Chromium
    stet release        # writes the site to site/dist

It's all in site/src/. The first three folders here know nothing of the page.

- **tables/** reads what's pasted. records.stet splits the text, with the help of quotes.stet.
  sheet.stet decides which records are rows, and says why any is left out. rows.stet reads a row's
  cells by their headings, table.stet keeps the rows by hole, and drilling.stet reads the four
  tables with all of those.
- **rules/** recuts a hole, and has most of the claims. Start at `Recut` and `run` in pipeline.stet.
  audit.stet and losses.stet have only proofs, and model.tests is the slow model.
- **report/** picks out a hole, and works out the export, a program's summaries and the drawings'
  geometry. Its notes/ has a file for each kind of note.
- **work.stet and screen.stet** have the page's state, and **views/** draws it in app.stet's frame.
- **end_to_end/** has page tests that follow a rule from the pasted text to the export, a file for
  each subject. The other tests are beside their code, and helpers.tests has what they share.

The page uses Stet's look, data table, code field, tabs, dialog, toasts, uploads and icons. It
leaves out these parts:

- extra/zoomable enlarges a picture both ways, and the strips have to stretch only in depth while
  their text keeps its size.
- extra/panes isn't needed, since the columns stack on a phone, and have nothing to resize.
- extra/data_table's grid needs a paste to fit its cells, and these tables come in any shape.
- extra/data_table's own tick boxes start empty and go with the table, and holes have to start
  ticked and be kept.
- widgets/tooltips isn't needed, since a block on a strip takes no focus and has the browser's own
  title.
- extra/undo isn't needed, since the text fields have the browser's Undo, and a toast undoes the
  rest.
