# Reviews

## 2027-01-09, at 5f68485

Everything here was seen in the built site, in Chromium. The stages are as they start unless it says
otherwise, and ` / ` stands for a line break.

**These were tried, and were right.** 500 random holes, with overlaps, retests, traces, over-range
results and lost core, under random choices that mostly kept samples whole, agreed with a separate
model in every depth, grade, sampled length, over-range mark and count of split samples. A sharply
bending hole's positions were within a millimeter of a numerical integration. So far as I could see,
Undo, reloads, two browser tabs, ticks in a sorted table, byte-order marks, ditto marks and a file cut
off inside a quote all behave. So do 3,000 short holes, and 200 long ones with every cell quoted or
with 80,000 unreadable cells, where no step took over six seconds.

### Bugs

**1. A second batch under other headings is read by the first batch's, so copper is exported as gold.**
- Input: the rock log is `From,To,Rock / 0,4,BAS`, and the assays are
  `From,To,Au,Cu / 0,2,1,500 / SAMP_FR,SAMP_TO,Cu,Au / 2,4,600,2`.
- Right answer: line 4 is left out and listed, and 2–4 m has no grade. README.md says "Rows under
  other headings are left out", and that's what happens if line 3 is `From,To,Cu,Au`.
- What it did: 2–4 m is exported with **Au 600 and Cu 2**. The export asks first, but Notes lists only
  line 3, the headings, which a person would expect to be dropped.
- Likewise, under a second row of `From_ft,To_ft,Au`, the row `10,20,5` is exported as 10–20 meters.
  And the rock log `From,To,Rock / 0,4,BAS / From,To,Weathering / 0,3,OX / 3,4,FR` is exported as OX
  and FR, with no BAS.

**2. A hole whose rows are all unreadable drops out of a program's file with no question, if it has a
collar.**
- Input: the rock log is `HoleID,From,To,Rock / A,0,2,BAS / B,0,2,BAS`, the assays are
  `HoleID,From,To,Au / A,0,2,1 / B,0,2,2 / C,0m,2m,30`, and the collar is
  `HoleID,East,North,RL / C,1,2,3`. Press Export ticked holes.
- Right answer: Notes lists line 4 and the export asks, as both do when the Collar table is empty.
  README.md says that exporting without an unreadable row has to be confirmed. Its exception leaves
  that to the row's own hole, but C isn't in the Hole list, so nobody is ever asked.
- What it did: the tab says "2 of 2 holes ticked" with 0 left out for each, no hole's Notes has the
  row, and the file is saved at once without C's 30 g/t. Only the Tables tab shows the bad line. It's
  the same if C's only row in the rock log has a blank Rock, and C has no assays.

**3. Strips freezes for minutes if a program's column of holes isn't recognized, and again on every
visit.**
- Input: 200 holes of 300 m, with a row of four elements for each meter, as in test/large_program.py.
  Head the assays' first column `Hole_Code` in place of `HoleID`, paste them, and open Strips.
- Right answer: the page answers within seconds, so that the heading can be mended. README.md gives
  this size as tested, and the Holes tab is guarded against the same slip. With `HoleID`, Strips opens
  in under half a second.
- What it did: it froze for **198 s**. The tables are kept and the page opens on Strips, so a reload
  froze for another **244 s** before Tables could be reached. With `Name` as that heading in all four
  tables, 50 holes took 11 s, 100 took 83 s and 200 took 238 s. Other work was running during some of
  these timings.

### For the owner to decide

Each of these follows README.md, or isn't ruled out by it, but could hurt. The worst come first.

1. **Should assays that name no holes get a note when they look like several?** With the rock log
   `HoleID,From,To,Rock / A,0,2,BAS` and the assays `Hole_Code,From,To,Au / A,0,2,1 / B,0,2,50`, hole
   A is exported at 50. B's row is taken for a retest, with only a Settled note and no question. The
   guess about holes that are run together only looks at the rock log.
2. **Should an over-range sample that loses to its resplits get a note to check?** The assays
   `0,2,>10 / 0,1,0.5 / 1,2,0.4` give 0.45, unmarked. The only note is a Settled one that doesn't
   mention `>10`. A lower retest at the same depths does get a note to check.
3. **Should lost core always win an overlap in the rock log?** With the rocks
   `0,1,BAS / 1,2,BAS / 0.2,1.8,CL` and the assay `0,2,10`, the shorter rows win. The export has no
   lost core and is 100% sampled, with only a Settled note.
4. **Should a row with too few cells be doubted?** Under `From,To,SampleID,Au,Cu`, the row `2,4,2,600`
   has lost its sample number, and is exported as Au 600 with no note. One with too many is left out.
5. **Should "Keep them whole" cut a sample at lost core inside it?** With the rocks
   `0,1.5,BAS / 1.5,1.6,CL / 1.6,4,BAS` and the assay `0,4,9`, the cut moves to 1.6. The one sample
   raises two intervals, and stage 4 says "0 samples split". So does `0,4,9` with a resplit `1,2,1`.
   That's the ticket's definition, but it's also what the ticket set out to stop.
6. **Should a cut move past a protected boundary?** With "Keep them whole", the rocks
   `0,6,BAS / 6,10,QV` and the assays `0,1,1 / 1,6.1,9 / 6.1,8,2 / 8,10,3`, the cut at 4 goes to 6.1.
   That leaves an interval of 0.1 m in the vein, at the grade of a sample that's nearly all basalt.
7. **Should typing the limit that's already showing set it for every hole?** If hole A's own limit is
   0.02 and B's is 0.2, typing 0.02 into A's "Limit for Au" does nothing, and B's BDL still counts as
   0.1. On the Holes tab that field starts blank.
8. **Should README.md say how much a browser can keep?** 200 holes of 300 m with 14 elements (5.4 MB)
   can be worked on, and the page says that they couldn't be saved. After a reload, the assays and
   the tables pasted after them are empty.

## 2027-01-09, at 427f7f5

This looked where the review above didn't, and doesn't repeat its findings. The code is the same.
Everything was seen in the built site, in Chromium, and inputs are written as they are above.

**These were tried, and were right.** About 960 random sets of tables, some with stray quotes and
control characters, were each followed by random clicks and choices, and nothing panicked. In 480 of
them, the program's file was compared with the ticked holes' own exports and with the totals, and it
agreed. The richest grades over 15,000 m add up exactly. Clicks on the strips at four zooms, the rock
filter, a note's link past a cell of two lines, a length that's typed just before Export, opening a
changed file again, files that aren't UTF-8, and names such as `__proto__` and `=1+1` all behave.
The page still opens if what the browser kept is damaged. Exporting 597,000 intervals took about ten
seconds, and no step took longer with 150,000 intervals in one hole, 75,000 samples in one hole, or
5,000 rock codes.

### Bugs

**1. Two ditto marks in one row move its cells along, so copper is exported as gold without a word.**
- Input: the rock log is `From,To,Rock / 0,4,BAS`, and the assays are
  `From,To,Type,Lab,Au,Cu / 0,2,HQ,ALS,1,500 / 2,4,",",2,600`. It's the same with tabs, as a
  spreadsheet would paste it.
- Right answer: line 3 is left out and listed, and the export asks, or else it's read as Au 2 and
  Cu 600. README.md says of ditto marks that "The rows from one to the next are left out and listed",
  and that's what happens when each row has only one.
- What it did: 2–4 m is exported with **Au 600 and no Cu**, and nothing is asked. Given readings and
  a collar, Notes says "Every row was used just as it was pasted."
- Likewise, with tabs, the rock log `From,To,Rock,Colour,Weathering / 0,2,BAS,grey,FR / 2,4,",green,"`
  exports 2–4 m as a rock called `green`.

**2. A `Site_ID` column is taken for the hole in place of `Drillhole_ID`, so holes are run together.**
- Input: the rock log is `Site_ID,Drillhole_ID,From,To,Rock / KAL,A,0,2,BAS / KAL,B,0,2,BAS`, and the
  assays are `Site_ID,Drillhole_ID,From,To,Au / KAL,A,0,2,50 / KAL,B,0,2,1`.
- Right answer: hole A at 50 and hole B at 1. The page knows `Drillhole_ID` as a column of holes, and
  `HoleID` does win over `Site_ID`.
- What it did: it exported one hole, KAL, at 1, and asked nothing. **A's 50 is lost** as a test that
  B's replaced, with only a Settled note. The Tables tab does say "Ignoring Drillhole_ID". No note to
  check says that holes were run together, though with readings and collars there are notes that
  those repeat.
- `Borehole`, `BoreholeID` and `DDH` lose to `Site_ID` too, even when they come first.

**3. Case does tell names apart if the letter has an accent.** This should be rare at this mine.
- Input: the rock log is `HoleID,From,To,Rock / Kärr1,0,1,Grès / Kärr1,1,2,GRÈS`, and the assays are
  `HoleID,From,To,Au / KÄRR1,0,2,5`. Press Export ticked holes.
- Right answer: one row, for Kärr1 at 0–2 m, of Grès at 5. README.md says "Case doesn't tell two holes
  or two rocks apart", and calls it proved that the Hole list "has no name twice, in any case".
- What it did: the list and the file have both Kärr1, with two rocks and no grade, and KÄRR1, as Not
  logged at 5. The total length is 4 m. A note to check does ask if the name is mistyped.

### For the owner to decide

Each of these follows README.md, or isn't plainly ruled out by it, but could hurt. The worst come
first.

1. **Should a longer sample give its grade to core that a row calls not sampled?** In the assays
   `0,1,0.1 / 1,20,30 / 2,20,NS`, the first 20 is a slip for 2. All of 2–20 m is exported at 30 and
   100% sampled, with no note about it of any kind.
2. **Should a blank or a standard count as a retest?** Under `From,To,Type,Au`, the rows
   `0,2,Core,30 / 0,2,BLANK,<0.01` give 0.005, with only a Settled note. No retest gets a note to
   check for being far from the first result, unless one of them is over range.
3. **Should a row with too many cells be doubted if the last is blank?** Under
   `From,To,Cu,Au,Comment`, the row `0,2,1,250,0.5,` has an unquoted 1,250. It's exported as Cu 1 and
   Au 250, with no note. With a comment, it would be left out.
4. **Should a collar of `-9,-9,-9` be a position?** That's the mine's code for a missing result. The
   hole is "On the grid", and is exported 6,600 km from the others, with no note and no question.
5. **Should a mean be marked as over range?** A hole whose only assay is `>10` shows `>10.000` for its
   interval, but a plain `10.000` for its mean, above the strips and on the Holes tab. README.md says
   that a grade that it goes into is marked. The hole does have a note to check.
6. **Should pasting over a table be undoable after a look at another tab?** Ctrl+Z brings the old
   table back at once, but not after going to Strips and back, and no Undo is offered.
7. **Should more batches be joined?** README.md says that they can be if their headings are the same.
   One is left out, though it's listed, if it has tabs under a file with commas, if its headings end
   in a blank cell, or if a batch with other headings came before it.
