# Notes

These are the rules that must always hold, and then the finer ones that neither SPEC.md nor README.md
gives. No question about the spec is open.

## Rules that must always hold
1. Every reading is in exactly one curve: none is lost, repeated or reordered.
2. Every reading carries the number of the line that it came from.
3. Converting a unit prefix moves the decimal point, and never changes a digit.
4. A reading with any mark that README.md lists is always marked as at the limit, in its table and
   wherever `--at` shows it, and "not measured" alone never marks one.
5. A run is never called complete when the file shows that it stopped early, as an abort message
   after it does. Only `--steps` can overrule the file, and only its count of sweeps.
6. My export and my earlier results are never overwritten, and I never get half a folder.
7. Readings that were taken at different steps never share a curve, whichever test stands above their
   heading. Nor do readings from two runs that were joined.
8. The order of the columns never decides whether a reading with `N/A` or `ERR` is kept.
9. A table with its own heading, in the forms that README.md gives, keeps that heading's titles and
   prefixes, and all of its readings and marks. No earlier table changes them, and nor does an abort
   message, or a sample's name in the forms that README.md gives.
10. A damaged line inside a pass stays in that pass, if it still ends with all of its numbers.
11. A curve carries just the names that held at each of its readings.
12. A worked-out step is exact, and never lies beyond the plan.
13. Labeling never changes a reading's values, line number or marks.
14. Changing a plan's name to another spelling of its quantity changes nothing but that spelling,
    unless the table has columns under two of them.
15. A run that the file shows to have stopped is never joined to its retry.
16. A heading, a row of units or a plan is never a reading.
17. Every value that `--at` shows is the one in that curve's table, on the line that's named, and `--at`
    changes no file and no summary line.

## Other rules
### Reading the export
- A reading is a line: all that was read at one point.
- A status letter that README.md doesn't list is kept and reported, and marks nothing.
- A column named Status or Compliance may have phrases, or lists such as `C/X`. A "no" or a "not"
  denies only its own item. `Current limit`, `Voltage limit`, `제한` and `한계` are also denied by
  within, below, off, 이내 or 아님, and the Korean two have to be whole words.
- Between spaces, `Compliance Status` is two titles if two spaces part them, or if the heading has only
  single spaces and the readings have a field for each.
- A hexadecimal status starts with `0x`, and is written as it came.
- A limit is never inferred: only the marks on a reading's own line count. A current that equals the
  compliance setting but has no mark isn't flagged.
- Tabs in front of a line's only cell stand for blank cells. In front of cells that have another
  separator, they're an indent.
- Decimal commas are counted among a column's cells that aren't blank, as far as the next heading or
  new setting.
- A line that starts with a word is a setting, unless it fits the table that it's in: it has numbers
  where the heading or the last whole reading has. After a message or a setting, its name has to be
  like that reading's (D1, D2), or be on the next line too.
- `N/A` and `ERR` have to be the whole cell, apart from a status, so `Errors,0` is a setting. So is
  `ERR,0` among other settings. A heading, a row of units or an abort message may start with them too.
- A torn line in a table is a reading. A cell in the wrong unit is left blank and quoted in the warning,
  like one that can't be read. Both keep any mark for the limit.
- A damaged line's swept value has to lie between its neighbors' if its numbers touch other text, if
  anything but `, ; |`, tabs, spaces and statuses comes between them, if a heading or a setting is beside
  it, or if it looked like a reading or a heading already. Beside both a heading and a new setting, it's
  a setting.
- A plan is a line that gives a start, a stop, a step or a count. One that ends by listing different numbers,
  as `Stop,2,9` does, can still be a damaged reading, by rule 10.
- A damaged line's number that isn't between its neighbors' is written, but doesn't place the reading.
  Its other cells, such as names and dates, are left blank. A `-` before a number is always its sign.
  Where statuses are numbers, it has to have its status too.
- A line whose cells are in their columns isn't repaired if the damage is in a number, as in `2.#` or
  `#.5`. Nor is one with a spare number, if its swept value suits as it stands.
- A heading that was appended to a torn reading starts a new run. That line stays a reading, and
  isn't in settings.csv.
- A last line that has no line ending and is shorter than the one above gets a warning.
- A cell's own prefix replaces its heading's. A unit that we don't know isn't converted, and in a
  compound unit such as mA/mm only the first prefix is. An overflow code is never converted.
- In brackets or a row of units, MA and UA show that any column is a current. NA and PA need a current's
  name. All four are read that way in settings too, but not in a cell, `--steps` or `--at`.
- A letter after a number is a unit if it's the column's unit, as V is for a voltage and C under
  `Q (pC)` or `T (°C)`. Otherwise C, T and V are statuses.
- `(V)` is a unit on a line with no number, and otherwise the mark for over range.
- A letter that's alone in a cell is a status, except in a column such as Die, Site or Device.
- Between spaces, a letter goes with the nearer number, unless the heading has a column of statuses
  or names for it. A V there is still the unit if the line's other numbers have theirs. A C that could
  be either a name or a status is a status.
- A table of another width doesn't take the heading above it. Words that are laid out like the table
  below aren't its heading if they're a message in the middle of a sweep, or a setting that the block
  above had too.
- In a sample's name or an abort message, a V or an I names a voltage or a current only with a terminal,
  a number or a usual subscript (Vds, V2, Ion). So `Sample,IGZO` and `Sample,A` are settings.
- Titles start with a voltage or a current if the first is in volts or amperes, is a symbol such as Vg or
  Idss, or ends with a word for one. `Current range`, `Sweep voltage` and `Item` don't. `Vb,GND` is a
  setting, and so is such a pair with on, off, auto, ground, open or floating. So is `ID,A7`.
- Right under such titles, a pair whose first cell has Sweep or Mode is a setting too.
- Between spaces, a whole number is part of a title after Ch, Channel, SMU or 채널. On a line with two
  units, it also is if all such numbers follow the same word, or as in `Voltage 1 (V)  Current 1 (A)`.
- A line with a word for a stop is a heading only if its other cells give a unit or name two voltages
  or currents. One symbol such as Vd will do too, but not between spaces.
- A title may have a colon or an equals sign only if it ends with its unit in brackets.

### Finding curves
- The swept column is the one that moves most regularly, and a voltage wins a close contest. Time is
  swept only if nothing else is. With nothing swept, a block is one curve, called "unswept".
- A stepped column holds still during each pass. Voltages and temperatures may be a little noisy.
- Unless it's a voltage or a temperature, a column that failed or was "not measured" in half of its
  readings or more is never stepped or fixed.
- A return may end before its start, and the reading after it then begins the next step. If the column doesn't
  keep its new value for a second reading, a change in a current, or one of under 2% (20 mV near 0),
  is taken for noise.
- A reading whose swept cell failed is placed as if it had the value that the block's other sweeps
  have there, or else as if an even sweep had gone on through it. Failing both, it's placed as if it
  had the value of the one above, so a lone sweep whose last cell failed hasn't reached its stop.
- If a reading's stepped cell failed between two steps, the swept values decide: a step begins and
  ends like its neighbors. If they leave a doubt, the reading gets a sweep of its own.
- A stepped column that's blank in half of its readings or more keeps the value that was last written.
- A pass is outward if it moves away from where its sweep began, whether up or down. So
  0 → 2 → -2 → 0 is four curves. A new step always begins with an outward pass.
- If a turning point was read twice, each pass gets one of its readings.
- A new run begins at new columns or settings, when the steps begin again, or at a heading between
  sweeps. Headings don't count if each step has one, or if some fall inside a pass, as on pages.
  One where the sweep sets out again as it first did isn't inside a pass, even after a short return.
- The readings between two headings show a sweep if a voltage takes two steps of over 2% (20 mV near 0),
  or one such step in just two readings, or if a column moves mostly in even steps. Failing those, they
  sweep their clock. Readings that show no sweep stay with the test above, unless they lead into the one below.
- Two tests are told apart if each holds what the other sweeps. If one only measures that, or sweeps a second
  voltage, a swept column also has to jump or fly back at the heading, and so has a swept clock. `--swept`
  changes their roles, and not where they're divided.
- Both tests keep the names and the values such as `T=300K` that stand above the first.
- A message in the middle of a sweep doesn't end it, unless it's an abort message, and a heading
  follows it or the sweep sets out again. After its first reading, the sweep only has to set out. Later it
  has to take an even step. An abort message after a sweep's first reading always begins a run.
- A voltage or a temperature that differs between blocks with the same columns labels their curves.

### Names
- A key starts its cell, apart from a comment's mark, or follows another setting's value and has `:` or
  `=`. So `T=300K Sample=A` gives a name, and `Points per sample: 10` doesn't.
- Quotes around a whole cell aren't part of a name. A heading gives no name, even with no readings under it.
- A tab ends a name even right after a colon, so `Sample:` and a tab clear the sample.
- A first name and a cleared one are changes too. A name that's given again as it was isn't.
- A name is never read as a value, so `Sample: 300K` labels its curves only once.
- Names and steps share 120 bytes of a file's name. The longest names are shortened first.

### Steps from settings or by hand
- A plan with no quantity's name, or for Primary or VAR1, is the swept column's. So is one that starts
  as that column does, if its title is only Voltage or V, or is missing, unless it's VAR2's.
- A plan may have a channel in front of a voltage's name, as in `SMU2 Gate`, and its label leaves that
  out. With another word, as in `Back gate`, it's another quantity.
- A column holds such a voltage if its title has one of the names, as `Gate bias` and `GateV(1)` have, and
  a setting sets it if its name ends with one. `Gate (nA)`, `Gate leakage` and `Gate = 10 mA` aren't
  voltages.
- If a voltage has columns under two names, a plan under a third judges neither, and gives no steps.
- For a plan such as Bias to give way to the swept column, their units mustn't differ. That column has
  a plan of its own only if it has a start, and a step or a stop.
- A number with no unit is in base units, even beside one with a prefix. Two different units disagree.
- A count for VAR2 has to agree with the stepped quantity's. `Dimension2` needn't: the larger counts.
- A count that isn't a whole number from 1 up, or a power of ten beyond ±1000, leaves the steps unknown.
- `Channel` lines that contradict each other name nothing.
- A block in which nothing was swept gets no steps, and can't use `--steps`.
- Headings and planned points divide a block in the same way whether or not its steps are known. Only
  then are its runs joined. So a run that's repeated under one set of settings, with a heading for each
  sweep, is one run with too many sweeps.
- Even where each sweep has a heading, one begins a run if the reading above it says that it was aborted.
- A damaged line is a reading if it's inside a pass either with the planned points or without them.
- A run whose steps are unknown has no row for them in columns.csv, and is judged by its own settings,
  whatever `--steps` says.

### Joining runs
- Where the steps are known, settings that are repeated between sweeps begin a run unless it's joined,
  even after a return that ended one point early. Those at the tops of pages don't.
- The next run repeats the plan if its settings change nothing when they're read along with the first
  one's. So a new or changed stop, count of points or return for the sweep begins a run too. With
  `--steps`, their steps and counts of sweeps don't matter.
- A value such as `T=300K` still holds for a later part that doesn't repeat it, and labels its curves too.
  A value that only the later part gives begins a run.
- Values within 0.2% are the same. A value or a name that a column holds has to be the same too.
- A column with no title, as a mark for the limit may add, doesn't make the columns differ.
- Any abort message between two runs keeps them apart, even under a heading. So does a heading that was
  appended to a torn reading.
- A return that ends before its start doesn't keep them apart, unless another goes further. Nor do too
  few points, if that many at each step would make the planned number.
- A swept cell that failed is placed by its own part alone, so at a part's first or last reading it
  can keep the runs apart.

### Judging runs
- A planned stop, count or return only counts if it's in the run's own block, if it's clear which
  column it's about, and if no other setting there disagrees. A count of points may be for each sweep
  or for the whole run.
- A block that holds a column short of its planned stop is cut short, unless the next block takes
  that column nearer to the stop.
- If a run's sweeps were meant to differ in length, it's still called cut short, unless each returns.
- Several returns that all end at the same place before their start are complete.
- A denial has to be the whole answer, so `Aborted: no contact` and `Aborted: 0 V` are abort messages.
- `USER ABORT` and `측정 중지` may have blank cells, quotes or a `#` around them.

### Writing
- A run that was aborted before its first reading isn't in the index. Its lines are in settings.csv.
- A number keeps all of its digits and gains none, so 1.5 kΩ is written 1.5e3.
- Text that a spreadsheet would run as a formula gets a ' in front. A repeated title gets its
  column's number.

### Readings at one bias
- Distances are worked out in exact decimals, so a reading at just 1% is shown, and 0.2 is a tie between
  0.1 and 0.3. A curve with only one swept value has to be exactly at VALUE.
- A VALUE with no unit is in base units, whatever prefix the heading had. If `--at` is given twice, the
  last one counts.
- The swept values are the numbers in the curve's table, a damaged line's too. A reading whose swept cell
  is blank or has an overflow code is never taken, and doesn't count as the lowest or the highest.
- The roles are those in columns.csv, so a column that's `stepped between runs` is only in the label.
  A second swept column isn't shown.
- A repeated title keeps its column's number, as in `Id_3=0.002A`.
