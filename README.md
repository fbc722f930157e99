# Drill Logs to Even Intervals

A drill hole's rocks are logged over one set of depths, and its assays over another. This page
merges the two into regular lengths with weighted grades, and exports each interval with its
position underground and the share of it that was sampled. It all runs in the browser, which also
keeps the tables, choices and ticks between visits. A browser keeps only about 5 MB. Larger tables
can still be worked on and exported, but the page says that they couldn't be saved, and a reload
brings back the last that could.

It's written in Stet, whose pages are experimental. It has only been tried in Chromium.

    stet run --watch    # serves it at http://127.0.0.1:8080, and needs Node 22.15 or later
    stet prove          # proves the claims
    stet test --scripts # runs the tests, some of them in Chromium
    stet release        # writes the site to site/dist

## Using it

The page opens on a made-up gold hole. Press **Paste your own**, and paste each table from a
spreadsheet with its headings, or drop a CSV file on it. Set the five stages on the left. **Strips**
shows the hole before and after, and a click on it shows the working behind an interval. **Notes**
lists what was left out, what looks doubtful, and what was settled for the element that's showing.
Then **Export CSV**, or **Copy**. Clearing or replacing the tables, and resetting the stages, can be
undone for ten seconds.

The two strips of rows as they were pasted draw at most eight side by side, and a line above them
counts any that aren't drawn, anywhere in the hole. Those may include the row that counts. The
settled strips, the intervals and the export take every row into account.

| Table | Columns |
|-|-|
| Rock log | From, To, Rock |
| Assays | From, To, and one for each element, such as `Au_ppm` or `Cu %` |
| Direction readings | Depth, Azimuth, Dip. Without them, positions are blank |
| Collar | East, North, RL. Without it, positions are offsets from the top of the hole |

Common spellings such as `Depth_From` and `Lith` work, and each table says which columns it's
reading. With a `HoleID` column, the tables can hold many holes. `Site_ID` names the hole only in a
table that has no other heading that the page knows for holes, such as `Drillhole_ID`, `Borehole` or
`DDH`. So it's still taken in place of one that the page doesn't know, such as `Hole_Code`.

Batches can be pasted one under another if their headings are the same. Rows under other headings
are left out and listed, to the end of the table.

## A whole drilling program

- **The Holes tab** shows when the Hole list has two or more holes. Each has a row, with a tick box,
  its name, its logged length and number of intervals, and its sampled share, grade × metres and mean
  for the element that's showing. The row counts its Left out and Check notes, and says "On the
  grid", "No collar" or "No readings", which is also what it says if both are missing. The name opens
  the hole's strips, and a count opens its Notes. The columns sort.
- **The totals** are for the ticked holes, and their mean is weighted by sampled length.
- **The stages** offer every rock and choice that any ticked hole would, while that tab is open.
  The line under each stage's title is still about the chosen hole. If the ticked holes' BDLs take
  different limits, the field for that is blank until you give one for them all.
- **Holes start ticked,** and one box ticks or unticks them all. Ticks are kept between visits, by
  name in any case, and Reset the stages leaves them. The chosen hole is kept too, though two
  browser tabs that are open together can each show their own.
- **Export ticked holes** saves `program-intervals.csv`, and **Copy ticked holes** copies the same
  with tabs. There's one row of headings, and then the holes in the Hole list's order, however the
  tab is sorted. Each has just the rows of its own export, apart from the next rule. With no hole
  ticked, or nothing to recut, both are disabled. Export CSV and Copy take no notice of ticks.
- **Offsets and grid positions never share a file.** If any ticked hole has a collar, the headings
  are the grid's, and a hole without one has blank positions. If none has, they're all offsets.
  A collar counts for that even if its hole has no readings.
- **It asks once before it goes on,** and says why, if either of these is so:
  - Something was left out that shows in a ticked hole's Notes. Each such thing counts once, however
    many holes show it.
  - Some ticked holes would have positions and others wouldn't. It counts those without, and names
    the first five.
- **A table that has rows but names no holes** is taken for whichever hole is showing. Across a
  program, that would count the same samples in every hole, or start them all from one collar. So
  while any table is like that, the tab has no totals, its two buttons are disabled, and a message
  says which table needs a HoleID column. The holes are still listed, unless that would mean going
  through more than five million repeated rows and results, which would freeze the page.

## Keeping samples whole

Stage 4's **Samples** is "May be split" or "Keep them whole". It starts at "May be split", also in a
browser that has kept earlier choices. Like the others, it's for every hole and every export, is kept
between visits, and goes back with Reset the stages.

- **A depth is inside a sample** if, for any element, that sample gives its grade to some core above
  the depth and to some below it, once retests and overlaps are settled. Lost core or a resplit may
  lie between. A sample that gives its grade to no core, as when resplits cover it, holds no cut
  back.
- **With "Keep them whole",** the cuts are first worked out from the length and the Leftover choice.
  Each that's inside a sample then moves to the nearest depth that's inside none, or to the shallower
  of two that are equally near. Cuts that land at the same depth become one, so intervals may be much
  longer or shorter than the length asked for. Every element has the same intervals.
- **A protected boundary never moves,** so it still splits a sample that runs across it. Set the
  rocks on both sides to Blend to keep that sample whole. The ends of lost core that has intervals
  of its own don't move either. Any other cut in that sample moves as usual, even one within that
  lost core, and even if the nearest depth is beyond the boundary.
- **The line under stage 4's title** says, under either choice, how many samples of the element that's
  showing have a cut inside them. A protected boundary is a cut, and a sample counts once however many
  it has. One cut can split two samples, such as a resplit and the sample around it.

## The rules

These are proved for all rows and all choices. They're the claims in site/src/rules/, and most are
on `Recut` and `run` in pipeline.stet. The proofs start from one hole's rows, once they've been
read, so they can't tell if a row was misread or missed. They stop at the intervals' numbers, before
those are written as text. Rocks and lost core are as they stand once overlaps in the rock log are
settled, so a row of lost core that loses an overlap isn't lost there.

- **No interval crosses a protected boundary.** If an interval has any of a protected rock, then
  apart from lost core it has nothing else.
- **Lengths add up.** The intervals lie end to end over the logged length, in whole millimeters,
  with no gap or overlap. They begin at the shallowest row's top, and end at the deepest's base.
- **Grades are the lab's.** Traces, over-range results, retests and overlapping samples are settled
  by the choices, as the next section describes. A sample's grade is never below the lowest of its
  own tests, or above the highest.
- **Resplits count.** As the stages start, a sample wins over any longer one that contains it.
- **Unsampled core never counts as zero.** Core has a grade only where a row has a result under
  those choices, and never where it was lost. An interval's grade is the length-weighted mean of
  that core alone, and an interval with none has no grade.
- **Assayed core always has a grade,** unless it was lost.
- **Recutting preserves grade times length.** The total for the settled samples equals the total for
  the intervals exactly. If no two results share any depth, that's the sum of each row's grade
  times its length, less any lost core in it. Grades are then rounded to five decimals, which moves
  the total by at most 0.000005 for each sampled meter.
- **Lengths are regular,** until "Keep them whole" moves the cuts. The cutting starts again at each
  protected boundary, and on each side of lost core that has intervals of its own, and nowhere else.
  In each stretch between those:
  - If leftovers are spread, the intervals are equal to within a millimeter. Their number is the
    stretch divided by the length asked for, rounded, and at least one.
  - If they're joined, each has that length but the last, which takes in a leftover of under half.
  - Either way, an interval is from half to one and a half times that length, to the millimeter,
    unless its whole stretch is shorter.
  - If they're kept, each has that length but the last, which may be shorter.
- **With "Keep them whole", a sample feeds two intervals only across a protected boundary,** or
  across the lost core that has intervals of its own at one. Any other cut that's inside a sample
  moves to the nearest depth that's inside none, or to the shallower of two. The rest stay, and none
  is added.
- **No interval is empty,** and every element has the same intervals.
- **Lost core is the rock log's.** An interval's Lost_m is the length that the log has as lost there,
  and it's the same for every element.

These are proved beyond the pipeline:

- **An over-range test never gives way to a lower test at the same depths without a note to check.**
  The note's words, and that the page lists it, are only tested. Where it loses to resplits or another
  overlapping sample, there's no note to check, and their grades aren't marked as over range.
- **-9 never becomes a grade or a limit.** A cell whose number is -9, or from -99 down, is not
  sampled. Which text is that number is only tested, and so are codes such as `NS`.
- A grade is written as a blank just when it has no sampled core, and a share as 0 or 100 only if
  it's exactly that. Putting those in the right row and column is only tested.
- **If a table names its holes, each hole gets just its own rows.** Recognizing the column of holes
  is only tested. While a table names none, there's no program's file, but each hole's own export
  takes all of that table.
- **Each ticked hole is in a program's file once.** The Hole list has no name twice, whatever the
  case of its letters A to Z. If the ticked holes have rows to recut, each is written once, in that
  order, and no other is. It's only tested that their cells are those of their own exports, and that
  the list misses no hole. A hole whose rocks and assays were all left out is missing from both the
  list and the file, and it's only tested that the export then asks.
- **Offsets and grid positions never share a program's file.** Under the grid's headings only a hole
  with a collar is given positions, and under the others only a hole without one. The headings'
  words, and the positions' numbers, are only tested.
- **The totals are the intervals'.** A hole's length, sampled length and grade times length are the
  sums for its intervals, before their grades are rounded. The totals add those up, and their mean is
  weighted by sampled length. That the page adds up the ticked holes, and that the written file
  agrees, are only tested.
- The samples that count as split are just those with a cut inside them, and every sample that feeds
  two intervals is among them. That stage 4 shows that count, for the element that's showing, is
  only tested.
- Ticking or unticking some holes changes no other hole's tick.
- Nothing is exported or copied until the page has checked whether to ask first. That proof rests on
  Stet's experimental model of pages. That it asks when it should, and stops on Cancel, is only
  tested.

The rest is only tested:

- Reading the pasted text, putting a hole together from its rows, and writing the export. Drawn
  tables of two holes and two elements are exported under drawn choices, and every cell is compared
  with a slow model that decides each millimeter by itself (rules/model.tests). Others have stray
  quotes, slipped cells or several rows of headings, to see that no row vanishes without a word,
  or names that differ in case or between the tables. Drawn programs of three holes, with drawn
  ticks, collars and readings, are compared with each hole's own export, and with the totals. Others
  have unreadable rows in any table, to see that no logged or assayed hole is missing from the file
  unless it's unticked or the export asks.
- Planned collars, what the stages offer, and that ticks and the chosen hole are kept.
- Which codes start out as lost core, that an average stands at its last test's line, and which
  intervals are marked as over range.
- That the pipeline is given the choices that were made on the page, or those that it starts with.
- Positions, which are compared with the textbook's formula at each reading, and with straight lines
  and arcs that were worked out by hand.
- The notes, the drawings, the controls and the figures on the page. Page tests read them back for a
  small hole.
- A 1,500 m hole with 30 elements, which test/large_hole.py runs through the built site, checking
  each interval's depths, rock and grades. At that size, an edit to the assays takes about half a
  second. With 50 holes of 300 m, it takes two or three.
- 200 holes of 300 m with four elements, which test/large_program.py runs through the built site,
  checking the file and the totals. The Holes tab and the export each take about a second, a tick is
  immediate, and an edit to the assays takes about two seconds.
- Both of those with samples kept whole, which is about as quick. So is the large hole when its
  elements' samples are staggered, and a cut may have to move 750 m.
- Those 200 holes when the assays, or all the tables, name no holes (test/unnamed_holes.py). Strips
  opens in about a second, and after a reload Tables can be reached in three or four.

It isn't proved that the page never panics. Indexes, sums and ranges that the compiler can't prove
safe are checked as it runs, and the proofs are about the calls that return.

## How the rows are used

- **The logged length** runs from the shallowest depth in either table to the deepest, so samples
  beyond the rock log keep their metal. Depths with no rock are "Not logged", and act as a blended
  rock.
- **Every rock is protected** until it's set to Blend. A boundary is protected if the rock on either
  side of it is.
- **Lost core** is a rock code set to Lost, as CL, NR, LOSS, VOID and the like are at first. It has
  no grade even if a sample runs across it, so that sample counts only for the core that was
  recovered. Inside one rock it only lowers the sampled share. At a protected boundary or an end of
  the hole, it gets intervals of its own.
- **A retest** is a row with exactly the same depths as another, and the latest is the one furthest
  down the table. Other shared depths are overlaps. Each element is settled by itself, so a blank in
  a retest erases nothing. Columns such as `Au1` and `Au2` are separate elements.
- **Overlaps** between samples are settled after retests, so a sample is as late as the test that
  counts, and an average is as late as its last test. They start at "Shorter row wins", so resplits
  beat the sample that they came from, and of two rows that are equally short, the later wins. A
  browser that has kept another choice has that until the stages are reset.
- **Below detection** is `<0.01`, `-0.01`, or a code such as `BDL` or `X`. A code takes the lowest
  limit in that hole's own rows of the column, since another hole may have gone to another lab. A
  limit that you give is used instead, for every hole. If there's neither it's unsampled, unless
  traces count as zero. Half a limit is rounded up to five decimals.
- **Not sampled** is a blank, a code such as `NS`, `IS` or `LNR`, the number -9 however it's
  written, or a number from -99 down. None of those is ever the limit that BDL takes, but `<9` is a
  limit. `ND` is refused, since labs disagree about it. A plain `0` is a result, with a note to
  check it. `NS` and the like erase no overlapping sample's grade, so with `0,4,9` and `1,2,NS`, all
  four meters count as 9, with no note.
- **Over range,** such as `>10`, is passed over only if another test of that sample is a plain
  number at or above its limit, or is over a higher limit. Otherwise it's a test like any other,
  worth its limit, and a grade that it goes into is marked as over range, even by an average. If it
  stands beside a lower result, there's a note to check, whichever of them counts. One that was
  passed over gets that note too if the sample then counts as less than its limit, as the latest of
  `>10`, `25` and `5` does.
- **Positions** are by minimum curvature, and the hole is straight above its first reading and below
  its last. Azimuths are taken to be on the collar's grid.
- **Numbers** have a decimal point, and may have commas between thousands. Depths are meters up to
  15,000, and are rounded to the millimeter. Grades go up to 1,000,000, and are rounded to five
  decimals as they're read, so one under 0.000005 is a plain `0`.
- **A row that can't be read** is left out and listed, and exporting without it has to be confirmed.
  A row of the rock log or the assays is in every hole's Notes, unless it names a hole in the Hole
  list. A reading or a collar is in every hole's, unless it names one that some good row names too.
- **A short row is read from the left,** and its last cells are taken to be blank. So if it has lost
  a cell in the middle, those after it are read under the wrong headings, with no note. Under
  `From,To,SampleID,Au,Cu`, the row `2,4,2,600` gives Au 600.
- **A later row counts as headings** if it has no numbers and names all of the table's needed
  columns, or if it has two different words, each beginning with a letter, where From and To belong.
  For readings that's Depth and Azimuth, and for collars East and North. Words that differ only in
  case are the same. Unless it repeats the first row, it and every row below it are left out, even
  if it was only a remark. Any other bad row, such as `m,m,ppm` or `NULL,NULL,5`, costs only itself.
  So a batch is still read by the first one's headings if it has none, if its own are unknown and
  have a blank in one of those places, or if they're among rows that ditto marks run over.
- **A planned hole's collar** has a name, with East, North and RL all blank. It gives no collar,
  erases none, and isn't left out, and the Collar table says how many there are. It doesn't put its
  hole in the Hole list, or count as a good row that names it. A partly blank row is left out.
- **Case** doesn't tell two holes or two rocks apart, so `Cl` is lost core too. Each is shown and
  exported as it's first written, looking in the rock log, and then the assays, the direction
  readings and the collar. A rock has that spelling in every hole, and rows that are left out don't
  count. Where one hole's rock log writes a code in two ways, there's a note to check. Here and
  everywhere else, case is ignored only for A to Z, so `Kärr1` and `KÄRR1` are two holes.
- **A slip in a hole's name** changes no row, since the page can't know what was meant. There are
  three notes to check instead:
  - A hole that has no rows of assays says so.
  - If the rock log names holes, and the assays name any that it doesn't, every hole has a note that
    counts them, names the first five, and links to the first such line.
  - If the rock log names no holes, and two or more of its rows begin at its shallowest depth, it
    may hold several. That's only a guess: one hole's top may be logged twice, and holes that begin
    at different depths aren't noticed.
- **A cell such as `"Bucky" quartz`,** which begins with a pair of quotes and has more after them,
  is read as it's written. If there's a separator or a line break between the two quotes, cells may
  have run together, so the table is refused.
- **Ditto marks** read as quotes. The rows from one to the next are left out and listed, and one
  with no partner makes its table unreadable. A cell of several lines that lists numbers, with no
  spaces after its commas, can be taken for the same thing. So can one that has a whole row's
  separators, and a line break or a separator at each end.
- **Two ditto marks in one row** read as a quoted cell that begins and ends with the table's
  separator, spaces aside. Any row with such a cell is left out and listed, even if the cell was
  meant, and a table whose headings have one is refused. Other quoted cells are read as they stand,
  so a ditto mark and a later inch mark, as in `",5,2"`, can still run cells together with no note.

## The code

In site/src/, rules/ has the pipeline, tables/ reads what's pasted, and report/ works out the export,
the notes and the drawings' geometry. None of those knows about the page. work.stet and screen.stet
have its state, and views/ draws it. In rules/, audit.stet and losses.stet have only proofs.

It uses Stet's look, data table, code field, tabs, dialog, toasts, uploads and icons. It leaves out
these parts:

- extra/zoomable enlarges a picture both ways, and the strips have to stretch only in depth while
  their text keeps its size.
- extra/panes, since the columns stack on a phone, and have nothing that needs resizing.
- extra/data_table's grid, since a paste has to fit its cells, and these tables come in any shape.
- extra/data_table's own tick boxes, since their selection starts empty and goes with the table, and
  holes have to start ticked and be kept.
- widgets/tooltips, since a block on a strip takes no focus and only needs the browser's own title.
- extra/undo, since the text fields have the browser's Undo, and a toast undoes the rest.
