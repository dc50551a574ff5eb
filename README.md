# sweepsplit

A laboratory instrument often appends everything to one file: settings, repeated headings, and readings
with unit prefixes and status letters. sweepsplit turns such an export into one table for each curve. It
works out from the values which columns were swept, stepped or measured, separates outward passes from
return passes, and says which runs were cut short.

## Running it
Build the command, and give it an export and a folder that's new or empty:

    stet build -o tmp/sweepsplit
    tmp/sweepsplit examples/nmos.txt tmp/nmos

That writes the tables to tmp/nmos, and prints a line for each run:

    run 1 (lines 4-14): Vd swept, Vg stepped, Sample=NMOS-7, 4 curves, 1 at the limit; complete: it matches its settings
    run 2 (lines 19-21): Vd swept, Sample=NMOS-8, 1 curve; cut short: sweep 1 doesn't reach the planned stop at 2

A *sweep* takes one quantity through its values, and each of its passes, outward or back, is a *curve*.
A *run* is all the sweeps of one try at a test, with one sweep for each *step* of another quantity. A
*plan* is what the settings say that a run should do, as `Stop = 2 V` does.

- If the wrong column is taken as swept, name the right one, as in `--swept Vd`.
- If the export doesn't give the steps, list them, as in `--steps Vg=1V,2500mV,5V`.
- To see what each curve reads at one bias, add `--at 2V`.

The exit code is 1 if there are no readings, 2 for a wrong argument or a file that can't be read or is
refused, and 3 if the folder can't be written. If only the summary can't be printed, it's 101 or 141, and
the folder is whole.

## What it writes
All files are CSV in UTF-8, and open in Excel.

| File | Has a row for each |
|-|-|
| `run01_curve03_Sample=NMOS-7_Vg=2V_outward.csv` and the like | reading of that curve: its source line, its values in base units, and its warnings |
| `index.csv` | curve: its run's status and the reason, its steps, range, lines and file, and last its wafer, sample and device |
| `columns.csv` | column of each run: its unit and role. A stepped quantity with no column has the role `stepped in settings` |
| `settings.csv` | other line of the export, apart from blank lines, ruled lines and page numbers |

    line,Vd (V),Vg (V),Id (A),at_limit,warning,curve
    11,1,2,0.0009300,no,,run 1 sweep 2 Sample=NMOS-7 Vg=2V outward
    12,2,2,0.0010000,yes,Id: compliance (C),run 1 sweep 2 Sample=NMOS-7 Vg=2V outward

| A run is | If |
|-|-|
| cut short | it falls short of its settings or of its own other sweeps, it has one sweep whose return falls short, or an abort message follows it |
| possibly cut short | a similar run goes further, it has one reading, or its last reading is incomplete or may be torn |
| complete | none of those holds, and it matches its settings, its other sweeps or another run of which none holds, or returns to its start |
| unknown | nothing in the file says how far it should have gone |

## What's proved, and what's only tested
**The proofs start from what the program found in the export, and finding it is only tested.** That
covers splitting the text into lines and cells, telling readings, headings, settings and abort messages
apart, and finding the units, roles, names and plans. So none of the rules that must always hold, which
NOTES.md numbers, is proved from end to end, and [Limits](#limits) has exports that break some of them.

These things are proved:
- **No reading is lost (rules 1, 10 and 13).** Each line that's taken for a reading is in just one curve of
  one run, in order, and each curve is saved once, with a row for each reading. A line whose first two
  cells look like numbers is always taken for a reading. No line is dropped while the export is read,
  unless it looks blank, ruled or like a page number. Repairing a line never stops another from being a
  reading. Dividing the readings by names, tests and steps, and joining runs, leave each as it was. Which
  other lines are readings or get repaired is only tested, and so is that the rest reach settings.csv.
- **A reading keeps its line number (rule 2).** Its cells come from the line whose number it has, and its
  row starts with that number. A repaired reading keeps the text of that line instead. Its cells and its
  warning are only tested.
- **A prefix only moves the decimal point (rule 3).** Reading and writing a number keep its sign and its
  digits. Its power of ten changes by the heading's prefix if the number is bare, by its own if it's in
  the column's unit, and not at all for an overflow code. Each prefix that's spelled as in SI has its SI
  power. The powers of `MA`, `UA`, `NA` and `PA` are only tested, and so is a number with a status after it.
- **The main marks for the limit are kept (rule 4).** Outside a column of names, a cell is marked by an
  overflow code, or by C, T, V or O alone, before a number or right after one, unless that letter was taken
  for the column's unit. So is a 32-bit Status number with bit 0 or 3, and ON, Yes, Y or True under
  Compliance. A column that's both has just the marks of the two. 9.91E37, bare or in the column's unit,
  isn't marked. A row says `yes` just when one of its cells is marked, and `--at` repeats that. The other
  words and phrases are only tested. So are cutting a status from the front of a cell or from behind a
  unit, reading a Status number, the marks in damaged cells, and the counts of marks.
- **A run that's seen to stop isn't called complete (rule 5).** It's cut short if an abort message follows
  it before the next heading or reading, and at least possibly so if its last line was found to be torn. A
  complete run has all the points, stops, returns and sweeps that were found in its settings or in
  `--steps`. None of its sweeps stops before another, a lone return gets back, and no outer step has fewer
  sweeps than the first. NOTES.md gives the allowances. Measuring how far a sweep got is only tested. So
  are a message on a reading's own line, where runs begin, comparing two runs, and that a whole run is
  called complete.
- **Steps stay apart (rule 7).** A new curve begins wherever a column was found to change its step. Two
  names never count as one step, and nor do two values in a column that was found to have no noise. Joining
  runs adds no reading to a curve of the earlier one, and never takes curves that have other names or a
  stepped column. Finding the noise is only tested. So are telling two tests apart, placing a reading whose
  swept or stepped cell failed, steps with no column, and the sweeps and settings of a joined run.
- **A curve has its own names (rule 11).** A new name clears just the names that it should. A curve has the
  names that were found for each of its lines, and its row in the index ends with them. Which names hold
  at a line is only tested.
- **Planned steps are exact (rule 12).** Step k of a plan is exactly start + (k − 1) × step. There are just
  the planned number of steps, the last is exactly the planned stop, and none is beyond it. That a sound
  plan is accepted, and that each sweep gets its own step, are only tested.
- **`--at` takes the nearest reading (rule 17).** It takes the first of the nearest by exact distance, if
  that's within 1% of the range. It takes none only if none is that near, nothing was swept or the units
  differ. Its line has that reading's line number, and says so if the run was cut short, or possibly so. A
  number is written as in the table, and a blank one as `?`. That each curve gets a line, with the values
  and other remarks of that reading, is only tested, and so is that `--at` changes nothing else.
- **Nothing is overwritten (rule 6).** The command's only change to the disk is one save of a folder, with
  replacing turned off, and there's none once a refused format was found. That the save keeps to that, and
  appears whole or not at all, is only tested, under simulated kills, power cuts and disk failures.

Everything else is only tested. That includes keeping a reading whose cell failed (rule 8), giving each
table its own heading (9), keeping a damaged line in its pass (10), the spellings of a voltage (14), keeping
a retry apart (15), and never taking a heading or a plan for a reading (16). It also includes reading the
options, handing each stage's result to the next, and the text of the files, their names and the summary.
The proofs don't rule out a crash.

The tests include a model instrument that writes five formats, nests two steps, stops anywhere, appends
several runs to one file and damages its lines. No export from a real instrument has been tried.

## Limits
These exports are known to get a wrong answer, mostly with no warning and an exit code of 0. **Some of them
break a rule that must always hold,** and the headings below say which. With a new kind of export, check the
roles and units in columns.csv, and look for readings in settings.csv. Most ways round mean editing a copy
of the export.

### Lost readings or marks (breaks rules 1, 4 and 9)
- A run that's appended to a UTF-16 export is lost if it's in another encoding, or if the export lacked its
  last byte. Keep such runs in separate files.
- A reading can be lost if its status has a semicolon, as in `2,OVFL,Compliance; over range` or
  `2 1.00 C;X`. Write a `/` there.
- Under `Lot,Vg,Capacitance` or `Die,Frequency,Capacitance`, rows that start with a name go to settings.csv.
  Give two titles their units.
- So does a damaged line that lost a number, or is the first or last of its pass, as `xx2|1.0 C` may be.
  It can split its run too. Mend it by hand.
- `Limit reached`, `전류제한` and `Compliance - data not valid` under Status mark nothing, and `--at` doesn't
  repeat them. After a voltage, a V for over range is taken for its unit. Write `C` or `O` instead.
- A curve's own table loses its marks if it's split again.

### Runs that are wrongly called complete (breaks rule 5)
- A plan is missed after a setting in words, as in `Sample: A, Stop = 5 V`, `Sample: A  Stop = 5 V` or
  `Mode = Linear, Stop = 5 V`. So is `Mode = Double` in the middle of a line, a plan in brackets, and one with
  its names in one row and its values in the next. Put each setting on a line of its own.
- `Points = 1,001` isn't read as 1001. Leave out the comma.
- Two or more last lines with no numbers, such as `N/A,N/A` or only `9.91E37`, count as points that were taken.
- A date such as `2027. 1. 9.` becomes a reading, which can seem to reach the stop. Put `Date:` in front.
- An abort message under a heading with no readings counts for no run, even if each step has its own heading.
  Move the message above that heading.
- The plan of a run that was aborted before its first reading passes to the next run, even of another
  sample. That gets its steps, and if their stops disagree, neither is checked. Delete the empty run.
- A run that stopped exactly between two sweeps looks complete, unless its settings, `--steps` or another
  run show more steps. The index's reason says what "complete" rests on.

### Wrong values or units (breaks rules 3, 9 and 16)
- If a heading is missed, its table takes the titles and prefixes of the one above, so its values can be
  1,000 times off or more. Write each heading as `Vd (V),Id (uA)`, right above its readings. These are missed:
  - `Vd (V),Id (uA) @ Vg=2V` is always a setting.
  - With a setting below them, so are `Time,Capacitance`, `Capacitance,Vg` and, between spaces, `Vg Capacitance`.
  - Between spaces, so are `Drain 1 (V)  Gate 2 (V)` and `Ch 1  Ch 2`, even above a row of units.
  - `Vg,Capacitance` loses to `Lot,A7` right above the readings, and to an earlier `Vd,Id` that had none.
- Other words above readings can become their heading, and the prefix is then lost. That happens to `Lot,A7`,
  `Vg,pulsed`, `Compliance reached, continuing`, a new row of units with no titles, and a third row under the
  titles and units. It happens to `Sample,V2`, which then gives no name, and between spaces to
  `Reverse sweep`, whose return becomes an outward run. Repeat the heading below such a line.
- A line of settings with only numbers, such as `0,5,1` under `Start,Stop,Step`, becomes a reading. So does
  `350K,dark` right after a table. Put a `#` and a space in front.
- `Range,0,5` right after `D1,2,4` becomes a reading, of a die named Range. Delete the line.
- Between spaces, a blank cell moves the later values into the wrong columns, with their marks. So do a
  date and a time under one title, and a comma in a cell, even in a name such as `3,4`. Export with tabs.
- A column with no unit in its title keeps one unit under repeated headings. So a current sweep after a
  voltage sweep under `Source,Reading` gets blank cells, wrong units and false marks. Put the units in the titles.
- `V_F` and `I_F` are read as farads, and `V_A` as amperes. Write `V_F (V)`.
- Units in columns of their own, as under `Vd,Unit,Id,Unit`, aren't converted. Join each to its number.
- Decimal commas between commas, as in `0,5,0,31`, aren't refused. Export with points.
- A last line that's torn inside a number, as `3.1E-1` may be, gets a warning only if it's shorter than the
  line above.

### Wrong roles or labels (breaks rules 7 and 11)
- The wrong column can be taken as swept. That happens in most current sweeps through a resistor, to a swept
  current that has a mark, and to a measurement at one bias whose voltage flickers or whose current drifts.
  It can also happen in a short sweep with noise or many failed cells. Steps may then share a curve, a
  curve may fall into pieces, or a stop may go unseen. Name the column with `--swept`.
- A stepped current is called measured if it's read back with noise or has a mark, and its steps can then
  share a curve.
- A leakage current that's steady in each sweep is taken for the step, which hides the planned steps and a
  stop. So is a column of `Forward` and `Reverse`, which makes a return an outward sweep. Delete that column.
- A plan for Vg above a swept column Vgate gives false steps. Spell both the same way.
- Two tests with no heading or setting between them are read as one, and their steps can share a curve. Put
  a copy of the heading between them. Even then, a test of one or two readings can stay with its neighbor,
  and so can a current sweep whose voltages are nearly even. Put a new setting between those.
- With neither planned points nor a heading for each sweep, a return that ends one point early takes the next
  step's first reading, if the steps have no column. Add a line such as `Points = 6`.
- A retry after a silent stop between two sweeps can be labeled with the next step, and make the run complete.
  So can a sweep under a changed `Ib = 20 uA` or `Frequency = 1 MHz`, since only voltages and temperatures
  keep runs apart. Give it a device's name of its own.
- A curve keeps the earlier sample's name if the new one was appended to a line with no line ending, or has a
  syllable of code page 949 that EUC-KR lacks, such as 샾. Add the line ending, or save the file as UTF-8.
- `Wafer,Device` above `W3,D1` gives `Wafer=Device`, `Mode,Sample,Hold` names the sample Hold, and a name in
  quotes ends at its first comma. Write `Wafer: W3` and the like, with no comma in a name.
- `Vg = 500 mV, 300 K` gives the label `Vg=500`, and `Aborted at Vd = 3 V` can label the next run.
  `T = 350 K` labels only the table right under it, and not a later one under other settings.

### False marks
- These put good readings at the limit: `25 C` under `Temperature`, `1 pC` under `Charge`, and a field in `mT`.
  Put the unit in the title, as in `Temperature (°C)`.
- So do `Compliance: OFF` and `Within compliance` under Status, a V in a column of units, and a T for true in
  any column. Delete those cells.
- Between spaces, the V after a voltage or the C after a temperature can be a mark if a Status column comes next.

### Runs that are wrongly divided or called cut short
- A message with a digit, such as `Range changed to 10 mA`, splits its run, unless it says warning, error or
  경고. Any message can do so at a turning point or in an uneven sweep. If that's in the middle of a sweep,
  the rest has no planned steps, or starts the list of `--steps` again. Delete the message.
- Pages that all begin between two sweeps can divide a run. So can pages of about ten readings or fewer, if
  each point is read several times. Delete the repeated headings.
- `Stop: 08 Jan 2027 10:32` plans a stop at 8, and `Stop = 2000 mV, 3 points` plans one at 2000.
- In a sweep such as 0, 1, 2, 3, -1, -2, -3, the second half is taken for a return that falls short.
- A sweep of millivolts can lose its return, under the repeated heading of a noisy sweep of volts. Put a new
  setting between them.

### Other limits
- Columns that repeat side by side aren't separated.
- A column that's `N/A` in every row stays text, so its cells aren't left blank.
- An empty folder that you supply may lose its permissions, so that 2770 becomes 750. Name a new one inside it.
- A million readings take about 4 s and 800 MB. With damaged lines to repair, they take two or three times
  as long, and 1.2 GB. Joining tens of thousands of short runs takes up to three times as long too.

## The rules in detail
NOTES.md has those that are finer still.

### Abort messages
An abort message is a line with `aborted`, `interrupted`, `stopped by` or `중단`, or one that's just
`USER ABORT` or `측정 중지`, in any letter case.
It counts for a run if it's on the line of the run's last reading, or anywhere after that and before
the next heading or reading. So a message above a run's heading is charged to the run before. A
denial counts only if it's about the stop itself, as in `Aborted: No`, `Aborted = 0`, `Not aborted`
or `중단 없음`, and `중단 조건` is a setting.

### Two tests under the same titles
Where the readings under a repeated heading sweep another column than those above, as Id-Vg does after
Id-Vd, they begin a run. Each test gets the roles and curves that it would have alone. A heading on each
page or step doesn't begin a test.

`--swept` names the swept column of both tests. A plan above the first doesn't judge the second.

### Names
A setting gives a name by a key, then `:`, `=`, a comma, a semicolon or a tab, as in
`# Wafer: W3, Device: D1`. The keys are Wafer, Sample and Device, in any letter case, and 시료 and
`TestRecord.TestTarget` mean Sample. The name ends at the next comma, semicolon or tab.

- A name holds until its key is given again, and an empty one clears it. A change always begins a run.
- A changed wafer clears the sample and the device, and a changed sample clears the device, apart from
  names that were given since the last reading.
- Labels have `Wafer=W3`, `Sample=A` and `Device=D1` before any step. In a file's name, unsafe
  characters become `_`, and names are shortened before steps are. index.csv has the whole names.

### Steps with no column
A block with no stepped column takes its steps from its own settings, if they give a start, a step, and
a stop or a count for just one quantity that's neither a column nor set as in `Vg = 1 V`. Examples are
`Vg Start=1 V Stop=2 V Step=500 mV`, and `Measurement.Secondary.Start` with `.Step` and `.Count`.
Secondary, or VAR2, is named by EasyEXPERT's `Channel` lines, or else is called VAR2.

- Vd, Vds, DrainV, Drain and Drain voltage are one quantity, in any letter case. So are Vg, Vgs, GateV,
  Gate and Gate voltage; Vc and Vce; and Vb and Vbe. That holds for `--steps` and for judging runs too,
  and a label keeps the spelling that was given. If a table has columns under two of them, a plan goes
  only with the one that it spells.
- A plan whose name is neither one of those nor a symbol such as V2, like Bias or SMU1, gives no steps
  if the swept column starts and steps as it does and has no plan of its own. VAR2's always does.
- Sweep k is at start + (k − 1) × step, exactly, and has a unit only if the settings give one.
- If each sweep has its own heading, those headings don't begin runs.
- The planned points decide whether a return ends at its start or one reading before.
- A run with too few sweeps is labeled and cut short. One with too many gets no steps, and its summary
  says `Vg steps unknown`. So does one whose settings disagree, or never land on their stop.
- `--steps Vg=1V,2500mV,5V` replaces the steps and the count of every swept block that has no stepped
  column, no Vg column and no setting for Vg. If it's malformed or no block can use it, the command
  exits with 2 and writes nothing.

Each run starts at the first step. Repeated settings or a line such as `Time: 10:31` usually begin a run,
but one that has such steps, and too few sweeps for them, goes on into the next run if all of these hold:
- Both have the same columns, names and values such as `T=300K`, and their sweeps start at the same value.
- The next one repeats the plan or has none, and doesn't set the stepped quantity.
- Together they have no more sweeps than there are steps.
- No abort message follows the first, and none of its sweeps falls short of its settings or of another
  sweep in the two.

The later part then begins a new sweep at the next step, and the whole is numbered, labeled and judged as
if only a heading came between its sweeps. The lines between are in settings.csv, under that run.

### Readings at one bias
`--at VALUE` prints a line for each curve under its run's summary, and changes nothing else. VALUE is one
number, written like those of `--steps`: `2`, `-1V` or `500mV`. For anything else, the command exits
with 2 and writes nothing. With `--at 2V`, the first example also prints

      run 1 sweep 1 Sample=NMOS-7 Vg=1V outward: Vd=2V, Id=0.000710A (line 6)
      run 1 sweep 1 Sample=NMOS-7 Vg=1V return: no reading there
      run 1 sweep 2 Sample=NMOS-7 Vg=2V outward: Vd=2V, Id=0.0010000A (line 12); at the limit
      run 1 sweep 2 Sample=NMOS-7 Vg=2V return: no reading there
      run 2 sweep 1 Sample=NMOS-8 outward: no reading there; cut short

- It takes the reading whose swept value is nearest, and the earlier one in a tie. It never interpolates.
- After the swept value come the columns that columns.csv calls measured or fixed, as the table has them.
  A blank one is `Id=?`.
- It says `no reading there` if the nearest is further off than 1% of the curve's range, if nothing was
  swept, or if VALUE and the swept column have different units. A turning point that was read once is
  only in the pass that arrives there.
- The remarks are `at the limit`, `damaged line` and `may be torn` for the reading, and then `cut short`
  or `possibly cut short` for its run. Any other warning is only in the table.

### What it reads
- Text in UTF-8, marked UTF-16, EUC-KR or Latin-1, separated by commas, tabs, semicolons or spaces,
  with or without headings or EasyEXPERT's `DataName` and `DataValue` tags.
- Names, dates and remarks before or after the numbers, as under `Die,Vd,Id,Result`.
- Prefixes from atto to tera, in a title (`Id (mA)`), a row of units (`V,mA`, `(V),(mA)` or `[V],[mA]`)
  or a cell (`1.2uA`, `1.2㎂`). In a current's title or row of units, `MA`, `UA`, `NA` and `PA` are milli-,
  micro-, nano- and picoamperes. `MA/cm2` stays mega, and so does `MA` in a cell.
- A status beside a number (`10mA C`, `C 1.0E-2`, `CAI+1.0E-2`) or in its own column, and overflow
  codes such as `9.9E37`.
- `9.91E37`, in any spelling and under any prefix, for a quantity that wasn't measured. Its cell is
  left blank, with a warning such as `Resistance: not measured`. It doesn't mark the reading as at
  the limit, though a limit's letter anywhere on the line still does.
- `N/A` or `ERR`, in any letter case, for a cell that failed. The cell is left blank and quoted in the
  warning. Only these two words are sure to work in the first column, where the line has to have its
  table's separator and width. A line that starts with another word may be taken for a setting.

### Headings
A table's heading is the first of these that's found since the readings above it. With none, the earlier
heading holds.
1. The nearest titles that fit it and name two voltages, currents or units, or have a row of units.
   `Ch 1 (V)  Ch 2 (uA)` is one between spaces too.
2. Any words right above it that are laid out like it, apart from the lines listed below.
3. The nearest titles that fit it and start with a voltage or a current, as `Vg,Capacitance` does, even
   with settings between. `Sweep,Vd` there stays a setting.

V or I followed by gate, drain, source, bulk or leak names a voltage or a current, as Vg and Id do.

Rows that start with a name, such as `D1,0,1e-9`, need the first kind of heading. But after a first title
Device, Die, Site or 소자, one voltage or current is enough, as in `Die,Vg,Capacitance`.

Rows with only one number, as under `Die,Vth`, have to start right under their heading. There have to be
two or more, and their names may differ only in their digits.

A line that names no voltage, current or unit is never a heading in these cases. It goes to settings.csv,
and any earlier heading holds.
- It's an abort message.
- It has two cells, and the first is Sample, Device, Wafer, Operator or 시료, in any letter case.
- It has only keys and their names, as `Wafer,W3,Device,D1` does.

### What it refuses
For two formats it exits with 2, names the first such line on standard error, prints no summary and
writes no folder.
- `decimal comma`: more than half of a column's cells in one table are numbers such as `0,31`, and its
  title names a voltage, a current or a unit. A Die column of `3,4` is fine. Between commas, a decimal
  comma only shows if it's in quotes.
- `UTF-16`: a line has zero bytes alternating with four or more other characters, as UTF-16 does if
  it's unmarked or was appended to other text. Zero bytes that only pad a torn file are accepted.

### Damaged lines
A line between two readings of one pass is a reading if it ends with as many numbers as they have,
statuses aside, whatever separates the numbers or stands in front of them: `xx,2,1,1.0 C`, `3|2|1.0`.
Those numbers fill its cells, it keeps any mark, and its warning quotes it, as in
`damaged line (3|2|1.0)`. So `Range,0,5` in the middle of a pass of two columns is a reading too.

- An abort message stays a message, and a plan such as `Vg Start=0 V Stop=2 V Step=1 V` stays a plan.
- A line that could be a sentence, a time or a setting (`SMU 2 at 10 mA`, `10:32`, `SMU1,5`) is only in
  the pass if its swept value lies between its neighbors'. NOTES.md says which lines those are.
- Other damaged lines aren't repaired, such as one that lost a number, or the first or last of a pass.
  If such a line still looks like a reading, it is one, with its unreadable cells left blank and quoted.
  Otherwise it goes to settings.csv.

### The marks for the limit
A reading with any of these says `yes` under `at_limit`. Words may be in any letter case.

| Where | Compliance | Over range |
|-|-|-|
| Beside a number, or alone in a cell of any column but one of names | `C`, `CMPL`, `COMP`, `Compliance`, `Limit`, `CT`, `TC`, `CX`, `XC`, and for another channel `T`, `TX`, `XT` | `V`, `O`, `OL`, `OVF`, `OVFL`, `Overflow`, `Overload`, `Overrange`, `>` |
| In place of a number | | 9.9E37 or more, with either sign, apart from +9.91E37 |
| Under Status, 상태 or Compliance, alone or in a phrase | `Compliance`, `Current limit`, `Voltage limit`, `컴플라이언스`, `제한`, `한계` | `Over range`, `Overflow`, `Overload`, `초과` |
| Under Status or 상태, a decimal or hexadecimal number | with bit 3, as in `8` or `0x08` | with bit 0, as in `1` or `0x01` |
| Under Compliance | `ON`, `Yes`, `Y`, `True`, `1`, `0x01` | |

`Compliance` or `컴플라이언스`, alone or followed by Status, Hit, `(Y/N)` or a number in brackets, has all the
marks of Compliance. `Compliance Status` has those of Status too. `Compliance (mA)` is a value.

A V after a voltage, or a C in a column of °C, is its unit and not a mark.

A denial, such as `No current limit` or `제한 없음`, doesn't mark. Nor do `OFF`, `CV`, `*`, `Inf`, or a
phrase under Remark. `N`, `W`, `E`, `OK`, `Normal` and `정상` are normal, and aren't reported.

## The code
src/main.stet checks the options, reads the file and saves the folder. src/pipeline.stet runs the stages
in order, and is the place to start reading. Each module begins by saying what it's for.

A module's own tests are beside it. Those in src/command_tests/ run the whole command on a simulated
machine, those in src/model_tests/ use the model instrument, and the scripts in test/ run the built
program. To check a change, run `stet prove --thorough` and then `stet test --thorough --scripts`.
