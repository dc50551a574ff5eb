# Reviews

## 2027-01-08, at ee0ef42
I read the code, and ran the built program on about 170 handwritten exports: stacked runs of different
kinds, odd headings, settings that look like readings or plans, Korean text, and torn or appended files.
These found nothing wrong:
- 1,000 drawn nested sweeps with known answers, for their curves, lines, exact values, marks and `--at`.
- 6,000 randomly damaged exports, and examples/nmos.txt cut at every byte, for crashes only.
- The same export twice, an export behind a link, and a folder that exists, is a link or is the export.
- A million readings with `--at` (4 s), and 8,000 runs, joins or dies (under 1 s).

Below, ` / ` ends a line, and two tables have short names:
- `<A>` is `0,0.01 / 1,0.52 / 2,0.71`
- `<B>` is `Vd,Vg,Id / 0,1,0.01 / 1,1,0.52 / 2,1,0.71 / 0,2,0.02 / 1,2,0.93 / 2,2,1.41`

### Bugs, worst first
Each exits with 0.

1. **Output curves and then transfer curves under the same heading get their steps mixed.**
   - Input: `Vd,Vg,Id / 0,1,0.01 / 1,1,0.52 / 2,1,0.71 / 3,1,0.75 / 0,2,0.02 / 1,2,0.93 / 2,2,1.41 /
     3,2,1.52 / Vd,Vg,Id / 1,0,0.001 / 1,1,0.52 / 1,2,0.93 / 2,0,0.002 / 2,1,0.71 / 2,2,1.41`, `--at 2`.
   - Right: run 1 sweeps Vd and steps Vg. Run 2 sweeps Vg and steps Vd, in two curves that read 0.93 and
     1.41 (SPEC.md, rule 7).
   - Got: run 2 is `Vd swept, 1 curve`, with both steps in it, and reads `Vd=2, Vg=0, Id=0.002`. Run 1
     loses its Vg labels. `--swept Vg` makes run 1 a single curve instead. The same happens with 3 × 51
     and 2 × 31 readings, though not if a setting stands between the runs.
2. **A new heading is ignored, so its table gets the names and the prefix of the one above.**
   - Input: `Vd (V),Id (mA) / <A> / Vg,Capacitance / Frequency = 1 MHz / 0,1.1e-12 / 1,2.3e-12 / 2,2.9e-12`.
   - Right: line 9 is Vg=2, Capacitance=2.9e-12, since "a heading holds until the next one" (NOTES.md).
   - Got: `Vd=2V, Id=2.9e-15A`, with no warning, in a run that's called complete. `Vgate,Idrain` above
     `Vd = 0.1 V` is ignored too. So is `Ch 1 (V)  Ch 2 (uA)` right above its readings, in a file separated
     by spaces, and 990 µA becomes 0.990 A.
3. **A whole table is lost, with its mark for the limit.**
   - Input: `Vd,Id / <A> / Device,Vgate,Idrain / D1,0,1e-9 / D1,1,2.3e-6 / D1,2,2.9e-6 C / Vd,Id / <A>`.
   - Right: three runs, with one reading at the limit, as under `Device,Vg,Id` (rules 1 and 4). The heading
     names a voltage and a current, as NOTES.md asks.
   - Got: two complete runs and no warning. Lines 6 to 8 are in settings.csv, and the last run is labeled
     `Device=Vgate`.
4. **A run that stopped early is called complete, depending on the order of a line's settings.**
   - Input: `Sample: A, Stop = 5 V / <B>`, or `Mode = Linear, Stop = 5 V / <B>`.
   - Right: cut short, since Vd ends at 2 (rule 5). It says so for `Stop = 5 V, Sample: A`.
   - Got: `complete: its sweeps match each other`. Likewise
     `Start = 0 V, Stop = 2 V, Mode = Double, Hold = 1 s / Vd,Id / <A>` is `complete: it matches its
     settings`, but `lacks its planned return` if `Mode = Double` comes last.
5. **Over-range marks are lost, and a current is given in volts.**
   - Input: `Vg,Idrain / 0,1e-9 / 1,5.2e-3 / 2,1.05e-2 V / 3,1.05e-2 V`, `--at 2`. `Ileak` does the same.
   - Right: two readings at the limit, as under `Vg,Id` (SPEC.md, rule 4).
   - Got: none at the limit, and `Idrain=0.0105V (line 4)`.
6. **A date in the usual Korean form becomes a reading, and hides a stop.**
   - Input: `Stop = 5 V / Vd (V),Id (mA) / <A> / 2027. 1. 9. / Stop = 5 V / Vd (V),Id (mA) / <A>`.
   - Right: the date is in settings.csv, and both runs are cut short at 2 V (rule 5).
   - Got: run 1 gains a reading of 2027 V and 0.001 A with no warning, and is `complete: it matches its
     settings`.
7. **A sample's curves get another sample's name,** if they were appended to a file with no last line ending.
   - Input: `Sample: A / Vd,Id / 0,0.01 / 1,0.52 / 2,0.71Sample: B / Vd,Id / 0,0.02 / 1,0.93 / 2,1.41`.
   - Right: run 2 is `Sample=B`, or at least not A's (rule 11).
   - Got: `run02_curve01_Sample=A_outward.csv`. Only run 1 has a warning.
8. **Two more cases of a run that's spoiled by the one above it,** under a repeated heading.
   - Input: `Source,Reading / 0 V,1 uA / 1 V,2.2 mA / 2 V,2.9 mA / 3 V,3 mA / Source,Reading /
     0 mA,0.1 V / 1 mA,0.62 V / 2 mA,0.69 V`.
   - Right: a voltage sweep and a current sweep, with nothing at the limit.
   - Got: one curve. The swept currents are blank, and 0.62 V is written as 0.62 A, over range.
   - Input: `Vd,Id / 0.001,0.01 / 0.999,0.52 / 2.002,0.71 / 2.999,0.75 / 4.001,0.77 / 5.000,0.78 /
     6.001,0.785 / Vd,Id / 0,0.0001 / 0.005,0.0031 / 0.010,0.0059 / 0.005,0.0033 / 0,0.0002`.
   - Right: run 2 has an outward pass and a return (SPEC.md).
   - Got: run 2 is one outward curve.
9. **A diode's `V_F` and `I_F` are in farads.**
   - Input: `V_F,I_F / <A>`, `--at 1V`.
   - Right: the reading on line 3, since F is a subscript.
   - Got: the titles `V (F)` and `I (F)`, and `no reading there`. `V_A` is in amperes.
10. **Other text is read as a plan or a step.** Each of the first three stands above `Vd,Id / <A>`.
    - `Stop: 08 Jan 2027 10:32` is a time, and plans nothing. Got `cut short`, for a `planned stop at 8`.
    - `Stop = 2000 mV, 3 points` is met. Got `cut short`, for a `planned stop at 2000`.
    - `Vg = 500 mV, 300 K`, with a second run under `Vg = 1 V, 300 K`, is `Vg=0.5V`. Got `Vg=500` and `Vg=1`.
    - In `Vd,Id / <A> / Aborted at Vd = 2 V / Vd,Id / <A> / 3,0.75 / Aborted at Vd = 3 V / Vd,Id / <A>`,
      nothing was stepped. Run 3, which wasn't aborted, is labeled `Aborted at Vd=3V`.
11. **A temperature in C puts every reading at the limit.**
    - Input: `Vd,Id,Temperature / 0,0.01,25 C / 1,0.52,25 C / 2,0.71,25 C`.
    - Right: no marks, since "a C after a temperature is its unit and not a mark" (README.md).
    - Got: `3 at the limit`.

### For the owner to decide
README.md, NOTES.md or the code names each of these gaps. I saw each one, and it could hurt.

Lost readings and marks:
- Under `Die,Vg,Capacitance` or `소자,전압,저항`, all the rows that start with `D1` go to settings.csv, with
  no warning.
- So does a damaged last line of a pass, such as `xx2|1.0 C`, with its mark.
- Under `I (mA),V (V)`, a lone `21.0 V` among bare numbers isn't at the limit. Nor are `Limit reached` and
  `전류제한` under Status, and `--at` doesn't repeat such statuses.

Wrong values and units:
- After `Vd (V),Id (mA)`, the heading `Vd (V),Id (uA) @ Vg=2V` is a setting, so its currents are 1,000
  times too large, with no warning.
- `Lot,A7`, `Sample,V2` or `Compliance reached, continuing` between two sweeps becomes the heading, and mA is
  no longer converted. Between spaces, so does `Reverse sweep`, and the return is then an outward run.
- A third heading row, as in `Vd,Id / V,mA / Drain voltage,Drain current`, drops the units.
- A file that ends `9,2.5E-11 / 10,3.1E-1`, torn inside its last exponent, reads 0.31 with no warning,
  since that line isn't the shorter one.
- `0,5,0,31` under `Vd,Id` isn't refused for its decimal commas, and `Range,0,5` after `D1,2,4` is a reading.
- In `Vd,Id / 1,1.1 / 1,1.2 / 1,1.3`, the drifting current is taken as swept.

Wrong labels:
- Under a repeated `Vg Start=1 V Stop=2 V Step=1 V`, a retry is labeled `Vg=2V` and makes the run complete.
  So does a sweep at another frequency.
- A setting in the middle of the second sweep starts `--steps` again, so its rest is labeled with the first step.
- With no planned points, a short return takes the next step's first reading, and `--at 0` shows it under
  the wrong step. A stepped current that's read back with noise (10.001, 9.999, then 20.001 µA) is called
  measured, and its steps mix in that way too.
- A run that was aborted before its first reading gives its planned steps to the next sample.
- In code page 949, `시료: 샾2` isn't read, as 샾 isn't in EUC-KR. Its curves keep the sample before.
- In `Sample: A  Stop = 5 V`, the stop is part of the name, and isn't checked.

Called complete, though the file shows a stop:
- `Stop = 3 V / Vd,Vg,Id / Aborted / Stop = 5 V / <B>`, which reaches neither stop, since the two disagree.
- `<B> / Vd,Vg,Id / Aborted`, even if each step has its own heading, and `<B> / User abort`.
