# sweepsplit

Splits a laboratory instrument's export into one table for each curve. It finds the stacked blocks,
works out from the values which columns were swept, stepped or measured, separates outward passes
from return passes, and says which runs were cut short.

    stet build -o tmp/sweepsplit
    tmp/sweepsplit examples/nmos.txt tmp/nmos

prints

    run 1 (lines 4-14): Vd swept, Vg stepped, Sample=NMOS-7, 4 curves, 1 at the limit; complete: it matches its settings
    run 2 (lines 19-21): Vd swept, Sample=NMOS-8, 1 curve; cut short: sweep 1 doesn't reach the planned stop at 2

The folder has to be new or empty. If the wrong column is taken as swept, name the right one, as in
`--swept Vd`. If the export doesn't give the steps, list them, as in `--steps Vg=1V,2500mV,5V`.
To see what each curve reads at one bias, add `--at 2V`.
The exit code is 1 if there are no readings, 2 for a wrong argument or a file that
can't be read or is refused, and 3 if the folder can't be written. If only the summary can't be printed, it's 101
or 141, and the folder is whole. A million readings take about 4 s and 800 MB.
With damaged lines to repair, they take two or three times as long, and 1.2 GB. Joining tens of
thousands of short runs takes up to three times as long too.

## What it writes
All files are CSV in UTF-8, and open in Excel.

| File | Has a row for each |
|-|-|
| `run01_curve03_Sample=NMOS-7_Vg=2V_outward.csv` and the like | reading of that curve: its source line, its values in base units, and its warnings |
| `index.csv` | curve: its run's status and the reason, its steps, range, lines and file, and last its wafer, sample and device |
| `columns.csv` | column of each run: its unit and role. A stepped quantity with no column has the role `stepped in settings` |
| `settings.csv` | other line of the export, apart from blank lines, ruled lines and page numbers |

    line,Vd (V),Vg (V),Id (A),at_limit,warning,curve
    11,1,2,0.0009300,no,,run 1 sweep 2 Sample=NMOS-7 Vg=2V outward
    12,2,2,0.0010000,yes,Id: compliance (C),run 1 sweep 2 Sample=NMOS-7 Vg=2V outward

| A run is | If |
|-|-|
| cut short | it falls short of its settings or of its own other sweeps, it has one sweep whose return falls short, or an abort message follows it |
| possibly cut short | a similar run goes further, it has one reading, or its last reading is incomplete or may be torn |
| complete | none of those holds, and it matches its settings, its other sweeps or another run of which none holds, or returns to its start |
| unknown | nothing in the file says how far it should have gone |

An abort message is a line with `aborted`, `interrupted`, `stopped by` or `중단`, or one that's just
`USER ABORT` or `측정 중지`, in any letter case.
It counts for a run if it's on the line of the run's last reading, or anywhere after that and before
the next heading or reading. So a message above a run's heading is charged to the run before. A
denial counts only if it's about the stop itself, as in `Aborted: No`, `Aborted = 0`, `Not aborted`
or `중단 없음`, and `중단 조건` is a setting.

### Two tests under the same titles
Where the readings under a repeated heading sweep another column than those above, as Id-Vg does after
Id-Vd, they begin a run. Each test gets the roles and curves that it would have alone. A heading on each
page or step doesn't begin a test.

- **Two tests with no heading or setting between them are read as one,** and their steps can share a curve.
  Put a copy of the heading between them.
- The readings between two headings have to show the sweep. So a test of one reading stays with its
  neighbor, and so can one of two readings. NOTES.md says what counts.
- A current sweep after a voltage sweep is only told apart if its voltages are plainly less even.
- On pages of about ten readings or fewer, a sweep that reads each point several times can be divided at
  the wrong heading.
- `--swept` names the swept column of both tests. A plan above the first doesn't judge the second.

### Names
A setting gives a name by a key, then `:`, `=`, a comma, a semicolon or a tab, as in
`# Wafer: W3, Device: D1`. The keys are Wafer, Sample and Device, in any letter case, and 시료 and
`TestRecord.TestTarget` mean Sample. The name ends at the next comma, semicolon or tab.

- A name holds until its key is given again, and an empty one clears it. A change always begins a run.
- A changed wafer clears the sample and the device, and a changed sample clears the device, apart from
  names that were given since the last reading.
- Labels have `Wafer=W3`, `Sample=A` and `Device=D1` before any step. In a file's name, unsafe
  characters become `_`, and names are shortened before steps are. index.csv has the whole names.

### Steps with no column
A block with no stepped column takes its steps from its own settings, if they give a start, a step, and
a stop or a count for just one quantity that's neither a column nor set as in `Vg = 1 V`. Examples are
`Vg Start=1 V Stop=2 V Step=500 mV`, and `Measurement.Secondary.Start` with `.Step` and `.Count`.
Secondary, or VAR2, is named by EasyEXPERT's `Channel` lines, or else is called VAR2.

- Vd, Vds, DrainV, Drain and Drain voltage are one quantity, in any letter case. So are Vg, Vgs, GateV,
  Gate and Gate voltage; Vc and Vce; and Vb and Vbe. That holds for `--steps` and for judging runs too,
  and a label keeps the spelling that was given. If a table has columns under two of them, a plan goes
  only with the one that it spells.
- A plan whose name is neither one of those nor a symbol such as V2, like Bias or SMU1, gives no steps
  if the swept column starts and steps as it does and has no plan of its own. VAR2's always does.
- Sweep k is at start + (k − 1) × step, exactly, and has a unit only if the settings give one.
- If each sweep has its own heading, those headings don't begin runs.
- The planned points decide whether a return ends at its start or one reading before. With neither
  points nor headings, a short return takes the next step's first reading.
- A run with too few sweeps is labeled and cut short. One with too many gets no steps, and its summary
  says `Vg steps unknown`. So does one whose settings disagree, or never land on their stop.
- `--steps Vg=1V,2500mV,5V` replaces the steps and the count of every swept block that has no stepped
  column, no Vg column and no setting for Vg. If it's malformed or no block can use it, the command
  exits with 2 and writes nothing.

Each run starts at the first step. Repeated settings or a line such as `Time: 10:31` usually begin a run,
but one that has such steps, and too few sweeps for them, goes on into the next run if all of these hold:
- Both have the same columns, names and values such as `T=300K`, and their sweeps start at the same value.
- The next one repeats the plan or has none, and doesn't set the stepped quantity.
- Together they have no more sweeps than there are steps.
- No abort message follows the first, and none of its sweeps falls short of its settings or of another
  sweep in the two.

The later part then begins a new sweep at the next step, and the whole is numbered, labeled and judged as
if only a heading came between its sweeps. The lines between are in settings.csv, under that run.

The file can't always tell a next step from a retry, so **a retry after a silent stop between two sweeps
can be taken for the next step.** And if a message or a lost line splits a run in the middle of a sweep,
the later part has no steps, or with `--steps` starts the list again.

Only voltages and temperatures count as values in the settings. So **a changed current or frequency in
the settings doesn't keep two runs apart:** a sweep under `Ib = 20 uA` or `Frequency = 1 MHz` can be
joined to one that was measured at another, and labeled with its next step.

## Readings at one bias
`--at VALUE` prints a line for each curve under its run's summary, and changes nothing else. VALUE is one
number, written like those of `--steps`: `2`, `-1V` or `500mV`. For anything else, the command exits
with 2 and writes nothing. With `--at 2V`, the example above also prints

      run 1 sweep 1 Sample=NMOS-7 Vg=1V outward: Vd=2V, Id=0.000710A (line 6)
      run 1 sweep 1 Sample=NMOS-7 Vg=1V return: no reading there
      run 1 sweep 2 Sample=NMOS-7 Vg=2V outward: Vd=2V, Id=0.0010000A (line 12); at the limit
      run 1 sweep 2 Sample=NMOS-7 Vg=2V return: no reading there
      run 2 sweep 1 Sample=NMOS-8 outward: no reading there; cut short

- It takes the reading whose swept value is nearest, and the earlier one in a tie. It never interpolates.
- After the swept value come the columns that columns.csv calls measured or fixed, as the table has them.
  A blank one is `Id=?`.
- It says `no reading there` if the nearest is further off than 1% of the curve's range, if nothing was
  swept, or if VALUE and the swept column have different units. A turning point that was read once is
  only in the pass that arrives there.
- The remarks are `at the limit`, `damaged line` and `may be torn` for the reading, and then `cut short`
  or `possibly cut short` for its run. Any other warning is only in the table.

## What it reads
- Text in UTF-8, marked UTF-16, EUC-KR or Latin-1, separated by commas, tabs, semicolons or spaces,
  with or without headings or EasyEXPERT's `DataName` and `DataValue` tags.
- Names, dates and remarks before or after the numbers, as under `Die,Vd,Id,Result`.
- Prefixes from atto to tera, in a title (`Id (mA)`), a row of units (`V,mA`, `(V),(mA)` or `[V],[mA]`)
  or a cell (`1.2uA`, `1.2㎂`). In a current's title or row of units, `MA`, `UA`, `NA` and `PA` are milli-,
  micro-, nano- and picoamperes. `MA/cm2` stays mega, and so does `MA` in a cell.
- A status beside a number (`10mA C`, `C 1.0E-2`, `CAI+1.0E-2`) or in its own column, and overflow
  codes such as `9.9E37`.
- `9.91E37`, in any spelling and under any prefix, for a quantity that wasn't measured. Its cell is
  left blank, with a warning such as `Resistance: not measured`. It doesn't mark the reading as at
  the limit, though a limit's letter anywhere on the line still does.
- `N/A` or `ERR`, in any letter case, for a cell that failed. The cell is left blank and quoted in the
  warning. Only these two words are sure to work in the first column, where the line has to have its
  table's separator and width. A line that starts with another word may be taken for a setting.

### Headings
A table's heading is the first of these that's found since the readings above it. With none, the earlier
heading holds.
1. The nearest titles that fit it and name two voltages, currents or units, or have a row of units.
   `Ch 1 (V)  Ch 2 (uA)` is one between spaces too.
2. Any words right above it that are laid out like it, apart from those under Limits.
3. The nearest titles that fit it and start with a voltage or a current, as `Vg,Capacitance` does, even
   with settings between. `Sweep,Vd` there stays a setting.

V or I followed by gate, drain, source, bulk or leak names a voltage or a current, as Vg and Id do. But a
plan for Vg isn't one for Vgate.

Rows that start with a name, such as `D1,0,1e-9`, need the first kind of heading. But after a first title
Device, Die, Site or 소자, one voltage or current is enough, as in `Die,Vg,Capacitance`.

These can still lose a table, or give it the wrong titles and prefixes, with no warning:
- With a setting below them, `Time,Capacitance` and `Capacitance,Vg` are settings. Between spaces, so is
  `Vg Capacitance`.
- Between spaces, `Drain 1 (V)  Gate 2 (V)` sets two values, and is no heading. Nor is `Ch 1  Ch 2`,
  even above a row of units.
- The first two kinds win over the third. So `Vg,Capacitance` loses to `Lot,A7` right above the readings,
  and to an earlier `Vd,Id` that had no readings.
- A setting such as `Vg,pulsed` is taken for the third kind of heading.
- Under `Lot,Vg,Capacitance` or `Die,Frequency,Capacitance`, rows that start with a name go to settings.csv.
- Rows with only one number, as under `Die,Vth`, have to start right under their heading. There have to be
  two or more, and their names may differ only in their digits.

### What it refuses
For two formats it exits with 2, names the first such line on standard error, prints no summary and
writes no folder.
- `decimal comma`: more than half of a column's cells in one table are numbers such as `0,31`, and its
  title names a voltage, a current or a unit. A Die column of `3,4` is fine. Between commas, a decimal
  comma only shows if it's in quotes.
- `UTF-16`: a line has zero bytes alternating with four or more other characters, as UTF-16 does if
  it's unmarked or was appended to other text. Zero bytes that only pad a torn file are accepted.

### Damaged lines
A line between two readings of one pass is a reading if it ends with as many numbers as they have,
statuses aside, whatever separates the numbers or stands in front of them: `xx,2,1,1.0 C`, `3|2|1.0`.
Those numbers fill its cells, it keeps any mark, and its warning quotes it, as in
`damaged line (3|2|1.0)`. So `Range,0,5` in the middle of a pass of two columns is a reading too.

- An abort message stays a message, and a plan such as `Vg Start=0 V Stop=2 V Step=1 V` stays a plan.
- A line that could be a sentence, a time or a setting (`SMU 2 at 10 mA`, `10:32`, `SMU1,5`) is only in
  the pass if its swept value lies between its neighbors'. NOTES.md says which lines those are.
- Other damaged lines stay as they are, such as one that lost a number, or the first or last of a pass.
  If it still looks like a reading, it is one, with its unreadable cells left blank and quoted.
  Otherwise it goes to settings.csv with no warning, and may split its run.

### The marks for the limit
A reading with any of these says `yes` under `at_limit`. Words may be in any letter case.

| Where | Compliance | Over range |
|-|-|-|
| Beside a number, or alone in a cell of any column but one of names | `C`, `CMPL`, `COMP`, `Compliance`, `Limit`, `CT`, `TC`, `CX`, `XC`, and for another channel `T`, `TX`, `XT` | `V`, `O`, `OL`, `OVF`, `OVFL`, `Overflow`, `Overload`, `Overrange`, `>` |
| In place of a number | | 9.9E37 or more, with either sign, apart from +9.91E37 |
| Under Status, 상태 or Compliance, alone or in a phrase | `Compliance`, `Current limit`, `Voltage limit`, `컴플라이언스`, `제한`, `한계` | `Over range`, `Overflow`, `Overload`, `초과` |
| Under Status or 상태, a decimal or hexadecimal number | with bit 3, as in `8` or `0x08` | with bit 0, as in `1` or `0x01` |
| Under Compliance | `ON`, `Yes`, `Y`, `True`, `1`, `0x01` | |

`Compliance` or `컴플라이언스`, alone or followed by Status, Hit, `(Y/N)` or a number in brackets, has all the
marks of Compliance. `Compliance Status` has those of Status too. `Compliance (mA)` is a value.

A denial, such as `No current limit` or `제한 없음`, doesn't mark. Nor do `OFF`, `CV`, `*`, `Inf`, or a
phrase under Remark. `N`, `W`, `E`, `OK`, `Normal` and `정상` are normal, and aren't reported.

### Limits
- A V after a voltage, or a C after a temperature, is its unit and not a mark. Between spaces, it can
  still be a mark if a Status column comes next.
- `Range,0,5` right after `D1,2,4` is a reading, of a die named Range.
- A line that names no voltage, current or unit is never a heading if it's an abort message, or if it
  has two cells and the first is Sample, Device, Wafer, Operator or 시료, in any letter case, or if it
  has only keys and their names, as `Wafer,W3,Device,D1` does. `Sample,V2` names a voltage, so it can
  become a heading, and then gives no name. The others go
  to settings.csv, and any earlier heading holds. Other words right above readings, such as `Lot,A7`,
  can still become their heading if they're laid out like them. The earlier prefix is then lost.
- Between spaces, a comma in a cell splits its line there, even in a name such as `3,4`.
- A column that's `N/A` in every row stays text, so its cells aren't left blank.

NOTES.md has the finer rules.

## What's proved, and what's tested
The rules are those of NOTES.md, by their numbers there. None is proved from end to end, and these gaps
apply to them all:
- **What the export's text means is only tested.** That covers splitting it into lines and cells, telling
  readings, headings, settings and abort messages apart, and finding the units, roles, names and plans.
  The proofs start from what was found, so they don't help if a line was misread. REVIEWS.md has exports
  that lose readings or marks, get the wrong units or steps, or are wrongly called complete.
- Each proof is about one stage. That the command hands each stage's result to the next is only tested,
  and so is the text of the CSV files, the labels and the summary.
- The proofs don't rule out a crash.

| Rule | Proved | Also only tested |
|-|-|-|
| 1. No reading is lost | Each line that's taken for a reading is in just one curve of one run, in order. Each curve is saved once, with a row for each reading. A line whose first two cells look like numbers is always taken for a reading, and no line is dropped while the export is read, unless it looks blank, ruled or like a page number. | Which other lines are readings, such as all that start with a name, and that the rest reach settings.csv |
| 2. Line numbers | A reading's cells come from the line whose number it has, and its row starts with that number. A repaired reading keeps the text of that line instead. | The cells of a repaired line, and that its warning quotes the line |
| 3. Exact shifts | Reading and writing a number keep its sign and its digits. Only its power of ten changes: by the heading's prefix if the number is bare, by its own if it's in the column's unit, and not at all for an overflow code. Each prefix that's spelled as in SI has its SI power. | The powers of `MA`, `UA`, `NA` and `PA`, that a number with a status after it is read and gets the right prefix, and which columns are shown |
| 4. Limits | Outside a column of names, a cell is marked by an overflow code, or by C, T, V or O alone, before a number or right after one, unless that letter was taken for the column's unit. So is a 32-bit Status number with bit 0 or 3, and ON, Yes, Y or True under Compliance. A column that's both has just the marks of the two. 9.91E37, bare or in the column's unit, is "not measured", and isn't marked. A row says `yes` just when one of its cells is marked, and `--at` says `at the limit` if it shows such a reading. | Which titles are those of statuses or compliance, cutting a status from the front of a cell or from behind a unit, reading a Status number, the other words and phrases, marks in damaged cells, and the counts in the index and the summary |
| 5. Never falsely complete | A run is cut short if an abort message follows it before the next heading or reading. A complete run has all the points, stops, returns and sweeps that were found in its settings or in `--steps`. None of its sweeps stops before another, a lone return gets back, and no outer step has fewer sweeps than the first. NOTES.md gives the allowances. A run whose last reading was found to be possibly torn is cut short, or possibly so. | A message on a reading's own line, how far a sweep got and whether it reached a stop, where runs begin, comparing two runs, and that a whole run is called complete |
| 6. Nothing is overwritten | The command's only change to the disk is one save of a folder, with replacing turned off. | That the save keeps to that, and appears whole or not at all, under simulated kills, power cuts and disk failures |
| 7. Steps stay apart | A new curve begins wherever a column was found to change its step. When steps are told apart, two names never count as one, and nor do two values in a column that was found to have no noise. Joining runs leaves every reading as it was, in order. It adds no reading to a curve of the earlier part, and never takes curves from a block with other names or a stepped column. | Telling two tests under the same titles apart, finding a column's noise, placing a reading whose swept or stepped cell failed, steps with no column, and a joined part's sweeps, numbers and settings |
| 8. Column order | Nothing | Random tables with `N/A` or `ERR` in any cells |
| 9. A table keeps its own heading | Nothing | Random headings below another table and among settings, and random names and abort messages on any line of a table |
| 10. Damaged lines stay in their pass | Repairing a line never stops another from being a reading. | The rule itself: which lines are repaired, their numbers, their marks and their passes |
| 11. A curve's names | A new name clears just the names that it should. A curve has the names that were found for each of its lines, and its row in the index ends with them. | Which names hold at a line, which were given since the last reading, and the file names |
| 12. Exact steps | Step k of a plan is exactly start + (k − 1) × step. There are just the planned number of steps, the last is exactly the planned stop, and none is beyond it. | Reading `--steps`, that a sound plan is accepted, and that each sweep is given its own step |
| 13. Labels change no reading | Once the export is read, dividing it by names, tests and steps leaves every reading as it was. | That names and plans change nothing while the export is read |
| 14. Spellings | Nothing | Random spellings in plans, headings, values and `--steps` |
| 15. No joined retries | Nothing | Random steps and retries, against a model of the rule for joining |
| 16. Headings, units and plans aren't readings | Nothing | Random rows of units, and plans and headings on any line of a table |
| 17. Values at one bias | `--at` takes the first of the nearest readings by exact distance, if it's within 1% of the range. It takes none only if none is that near, nothing was swept or the units differ. The line names that reading's line number, and ends with `cut short` or `possibly cut short` if its run is. A number is written as in the table, and a blank one as `?`. | Reading VALUE, that each curve gets a line, that its values come from the reading that it names, which are shown and in what order, the other remarks, and that the files and the summary are the same without it |

It's also proved that nothing is saved once a refused format was found. Finding one is only tested.

The tests include a model instrument that writes five formats, nests two steps, stops anywhere and
appends several runs to one file. The model also says which lines of a damaged export have to be
readings. No export from a real instrument was available.

Rule 7 is tested with one swept cell that failed, or up to three stepped ones in a row. If many of a
short block's swept cells fail, its columns can get the wrong roles, and steps can then share a
curve. That can also happen to a sweep of only a few points if its sources are read back with noise.
The summary line shows which roles were found.
