# sweepsplit

Splits a laboratory instrument's export into one table for each curve. It finds the stacked blocks,
works out from the values which columns were swept, stepped or measured, separates outward passes
from return passes, and says which runs were cut short.

    stet build -o tmp/sweepsplit
    tmp/sweepsplit examples/nmos.txt tmp/nmos

prints

    run 1 (lines 4-14): Vd swept, Vg stepped, 4 curves, 1 at the limit; complete: it matches its settings
    run 2 (lines 19-21): Vd swept, 1 curve; cut short: sweep 1 doesn't reach the planned stop at 2

The folder has to be new or empty. If the wrong column is taken as swept, name the right one, as in
`--swept Vd`. The exit code is 1 if there are no readings, 2 for a wrong argument or a file that
can't be read, and 3 if the folder can't be written. A million readings take about 4 s and 800 MB.

## What it writes
All files are CSV in UTF-8, and open in Excel.

| File | Has a row for each |
|-|-|
| `run01_curve03_Vg=2V_outward.csv` and the like | reading of that curve: its source line, its values in base units, and its warnings |
| `index.csv` | curve: its run's status and the reason, its steps, range, lines and file |
| `columns.csv` | column of each run: its unit and role |
| `settings.csv` | other line of the export, apart from blank lines, ruled lines and page numbers |

    line,Vd (V),Vg (V),Id (A),at_limit,warning,curve
    11,1,2,0.0009300,no,,run 1 sweep 2 Vg=2V outward
    12,2,2,0.0010000,yes,Id: compliance (C),run 1 sweep 2 Vg=2V outward

| A run is | If |
|-|-|
| cut short | it falls short of its settings or of its own other sweeps, it has one sweep whose return falls short, or an abort message follows it |
| possibly cut short | a similar run goes further, it has one reading, or its last reading is incomplete |
| complete | none of those holds, and it matches its settings, its other sweeps or another run, or returns to its start |
| unknown | nothing in the file says how far it should have gone |

An abort message is a line with `aborted`, `interrupted`, `stopped by` or `중단`, in any letter case.
It counts for a run if it stands anywhere after the run's last reading, and before the next heading
or reading. So a message above a run's heading is charged to the run before. A denial counts only if
it's about the stop itself, as in `Aborted: No`, `Aborted = 0`, `Not aborted` or `중단 없음`, and
`중단 조건` is a setting.

## What it reads
- Text in UTF-8, UTF-16, EUC-KR or Latin-1, separated by commas, tabs, semicolons or spaces, with or
  without headings or EasyEXPERT's `DataName` and `DataValue` tags.
- Prefixes from atto to tera, in a title (`Id (mA)`), a row of units or a cell (`1.2uA`, `1.2㎂`).
- A status beside a number (`10mA C`, `C 1.0E-2`, `CAI+1.0E-2`) or in its own column, and overflow
  codes such as `9.9E37`.
- `9.91E37`, in any spelling and under any prefix, for a quantity that wasn't measured. Its cell is
  left blank, with a warning such as `Resistance: not measured`. It doesn't mark the reading as at
  the limit, though a limit's letter anywhere on the line still does.
- `N/A` or `ERR`, in any letter case, for a cell that failed. The cell is left blank and quoted in the
  warning. Only these two words are sure to work in the first column, where the line has to have its
  table's separator and width. A line that starts with another word may be taken for a setting.

NOTES.md has the finer rules.

## What's proved, and what's tested
Proved:
- Cutting a block into curves keeps each of its readings, unchanged, in exactly one curve and in
  order. Finding the blocks and their readings is only tested.
- A curve's table has one row for each reading, which starts with that reading's line number.
  Counting the lines and saving the tables are only tested.
- Shifting a number changes its power of ten by just that many places, and never its digits or sign.
  Reading and writing numbers, and choosing the shift, are only tested.
- A row says `at_limit` is `yes` if any of its cells has the status C, T, V or O, and `no` if none has
  a status. Finding a status in the text, and its other spellings, are only tested.

Only tested: the columns' roles, where curves and runs begin, and each run's status, by examples and
against a model instrument that writes five formats and stops anywhere. Drawn cases also test that
different steps share no curve, that an abort message counts, that a reading with `N/A` or `ERR` in
any column is kept, and that "not measured" marks no reading. That the folder appears whole or not at
all, and replaces nothing, is tested under simulated kills, power cuts and disk failures. No export
from a real instrument was available.
