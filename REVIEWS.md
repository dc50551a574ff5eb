# Reviews
Each review is as it was written. Bugs 1, 2, 3, 5, 12 and 16 have since been mended, and the others are open.
So are the gaps, apart from `Die,Vg,Capacitance`, `User abort`, the titles for compliance and `ID (MA)`.

## 2027-01-08, at ee0ef42
I read the code, and ran the built program on about 170 handwritten exports: stacked runs of different
kinds, odd headings, settings that look like readings or plans, Korean text, and torn or appended files.
These found nothing wrong:
- 1,000 drawn nested sweeps with known answers, for their curves, lines, exact values, marks and `--at`.
- 6,000 randomly damaged exports, and examples/nmos.txt cut at every byte, for crashes only.
- The same export twice, an export behind a link, and a folder that exists, is a link or is the export.
- A million readings with `--at` (4 s), and 8,000 runs, joins or dies (under 1 s).

Below, ` / ` ends a line, and two tables have short names:
- `<A>` is `0,0.01 / 1,0.52 / 2,0.71`
- `<B>` is `Vd,Vg,Id / 0,1,0.01 / 1,1,0.52 / 2,1,0.71 / 0,2,0.02 / 1,2,0.93 / 2,2,1.41`

### Bugs, worst first
Each exits with 0.

1. **Output curves and then transfer curves under the same heading get their steps mixed.**
   - Input: `Vd,Vg,Id / 0,1,0.01 / 1,1,0.52 / 2,1,0.71 / 3,1,0.75 / 0,2,0.02 / 1,2,0.93 / 2,2,1.41 /
     3,2,1.52 / Vd,Vg,Id / 1,0,0.001 / 1,1,0.52 / 1,2,0.93 / 2,0,0.002 / 2,1,0.71 / 2,2,1.41`, `--at 2`.
   - Right: run 1 sweeps Vd and steps Vg. Run 2 sweeps Vg and steps Vd, in two curves that read 0.93 and
     1.41 (SPEC.md, rule 7).
   - Got: run 2 is `Vd swept, 1 curve`, with both steps in it, and reads `Vd=2, Vg=0, Id=0.002`. Run 1
     loses its Vg labels. `--swept Vg` makes run 1 a single curve instead. The same happens with 3 × 51
     and 2 × 31 readings, though not if a setting stands between the runs.
2. **A new heading is ignored, so its table gets the names and the prefix of the one above.**
   - Input: `Vd (V),Id (mA) / <A> / Vg,Capacitance / Frequency = 1 MHz / 0,1.1e-12 / 1,2.3e-12 / 2,2.9e-12`.
   - Right: line 9 is Vg=2, Capacitance=2.9e-12, since "a heading holds until the next one" (NOTES.md).
   - Got: `Vd=2V, Id=2.9e-15A`, with no warning, in a run that's called complete. `Vgate,Idrain` above
     `Vd = 0.1 V` is ignored too. So is `Ch 1 (V)  Ch 2 (uA)` right above its readings, in a file separated
     by spaces, and 990 µA becomes 0.990 A.
3. **A whole table is lost, with its mark for the limit.**
   - Input: `Vd,Id / <A> / Device,Vgate,Idrain / D1,0,1e-9 / D1,1,2.3e-6 / D1,2,2.9e-6 C / Vd,Id / <A>`.
   - Right: three runs, with one reading at the limit, as under `Device,Vg,Id` (rules 1 and 4). The heading
     names a voltage and a current, as NOTES.md asks.
   - Got: two complete runs and no warning. Lines 6 to 8 are in settings.csv, and the last run is labeled
     `Device=Vgate`.
4. **A run that stopped early is called complete, depending on the order of a line's settings.**
   - Input: `Sample: A, Stop = 5 V / <B>`, or `Mode = Linear, Stop = 5 V / <B>`.
   - Right: cut short, since Vd ends at 2 (rule 5). It says so for `Stop = 5 V, Sample: A`.
   - Got: `complete: its sweeps match each other`. Likewise
     `Start = 0 V, Stop = 2 V, Mode = Double, Hold = 1 s / Vd,Id / <A>` is `complete: it matches its
     settings`, but `lacks its planned return` if `Mode = Double` comes last.
5. **Over-range marks are lost, and a current is given in volts.**
   - Input: `Vg,Idrain / 0,1e-9 / 1,5.2e-3 / 2,1.05e-2 V / 3,1.05e-2 V`, `--at 2`. `Ileak` does the same.
   - Right: two readings at the limit, as under `Vg,Id` (SPEC.md, rule 4).
   - Got: none at the limit, and `Idrain=0.0105V (line 4)`.
6. **A date in the usual Korean form becomes a reading, and hides a stop.**
   - Input: `Stop = 5 V / Vd (V),Id (mA) / <A> / 2027. 1. 9. / Stop = 5 V / Vd (V),Id (mA) / <A>`.
   - Right: the date is in settings.csv, and both runs are cut short at 2 V (rule 5).
   - Got: run 1 gains a reading of 2027 V and 0.001 A with no warning, and is `complete: it matches its
     settings`.
7. **A sample's curves get another sample's name,** if they were appended to a file with no last line ending.
   - Input: `Sample: A / Vd,Id / 0,0.01 / 1,0.52 / 2,0.71Sample: B / Vd,Id / 0,0.02 / 1,0.93 / 2,1.41`.
   - Right: run 2 is `Sample=B`, or at least not A's (rule 11).
   - Got: `run02_curve01_Sample=A_outward.csv`. Only run 1 has a warning.
8. **Two more cases of a run that's spoiled by the one above it,** under a repeated heading.
   - Input: `Source,Reading / 0 V,1 uA / 1 V,2.2 mA / 2 V,2.9 mA / 3 V,3 mA / Source,Reading /
     0 mA,0.1 V / 1 mA,0.62 V / 2 mA,0.69 V`.
   - Right: a voltage sweep and a current sweep, with nothing at the limit.
   - Got: one curve. The swept currents are blank, and 0.62 V is written as 0.62 A, over range.
   - Input: `Vd,Id / 0.001,0.01 / 0.999,0.52 / 2.002,0.71 / 2.999,0.75 / 4.001,0.77 / 5.000,0.78 /
     6.001,0.785 / Vd,Id / 0,0.0001 / 0.005,0.0031 / 0.010,0.0059 / 0.005,0.0033 / 0,0.0002`.
   - Right: run 2 has an outward pass and a return (SPEC.md).
   - Got: run 2 is one outward curve.
9. **A diode's `V_F` and `I_F` are in farads.**
   - Input: `V_F,I_F / <A>`, `--at 1V`.
   - Right: the reading on line 3, since F is a subscript.
   - Got: the titles `V (F)` and `I (F)`, and `no reading there`. `V_A` is in amperes.
10. **Other text is read as a plan or a step.** Each of the first three stands above `Vd,Id / <A>`.
    - `Stop: 08 Jan 2027 10:32` is a time, and plans nothing. Got `cut short`, for a `planned stop at 8`.
    - `Stop = 2000 mV, 3 points` is met. Got `cut short`, for a `planned stop at 2000`.
    - `Vg = 500 mV, 300 K`, with a second run under `Vg = 1 V, 300 K`, is `Vg=0.5V`. Got `Vg=500` and `Vg=1`.
    - In `Vd,Id / <A> / Aborted at Vd = 2 V / Vd,Id / <A> / 3,0.75 / Aborted at Vd = 3 V / Vd,Id / <A>`,
      nothing was stepped. Run 3, which wasn't aborted, is labeled `Aborted at Vd=3V`.
11. **A temperature in C puts every reading at the limit.**
    - Input: `Vd,Id,Temperature / 0,0.01,25 C / 1,0.52,25 C / 2,0.71,25 C`.
    - Right: no marks, since "a C after a temperature is its unit and not a mark" (README.md).
    - Got: `3 at the limit`.

### For the owner to decide
README.md, NOTES.md or the code names each of these gaps. I saw each one, and it could hurt.

Lost readings and marks:
- Under `Die,Vg,Capacitance` or `소자,전압,저항`, all the rows that start with `D1` go to settings.csv, with
  no warning.
- So does a damaged last line of a pass, such as `xx2|1.0 C`, with its mark.
- Under `I (mA),V (V)`, a lone `21.0 V` among bare numbers isn't at the limit. Nor are `Limit reached` and
  `전류제한` under Status, and `--at` doesn't repeat such statuses.

Wrong values and units:
- After `Vd (V),Id (mA)`, the heading `Vd (V),Id (uA) @ Vg=2V` is a setting, so its currents are 1,000
  times too large, with no warning.
- `Lot,A7`, `Sample,V2` or `Compliance reached, continuing` between two sweeps becomes the heading, and mA is
  no longer converted. Between spaces, so does `Reverse sweep`, and the return is then an outward run.
- A third heading row, as in `Vd,Id / V,mA / Drain voltage,Drain current`, drops the units.
- A file that ends `9,2.5E-11 / 10,3.1E-1`, torn inside its last exponent, reads 0.31 with no warning,
  since that line isn't the shorter one.
- `0,5,0,31` under `Vd,Id` isn't refused for its decimal commas, and `Range,0,5` after `D1,2,4` is a reading.
- In `Vd,Id / 1,1.1 / 1,1.2 / 1,1.3`, the drifting current is taken as swept.

Wrong labels:
- Under a repeated `Vg Start=1 V Stop=2 V Step=1 V`, a retry is labeled `Vg=2V` and makes the run complete.
  So does a sweep at another frequency.
- A setting in the middle of the second sweep starts `--steps` again, so its rest is labeled with the first step.
- With no planned points, a short return takes the next step's first reading, and `--at 0` shows it under
  the wrong step. A stepped current that's read back with noise (10.001, 9.999, then 20.001 µA) is called
  measured, and its steps mix in that way too.
- A run that was aborted before its first reading gives its planned steps to the next sample.
- In code page 949, `시료: 샾2` isn't read, as 샾 isn't in EUC-KR. Its curves keep the sample before.
- In `Sample: A  Stop = 5 V`, the stop is part of the name, and isn't checked.

Called complete, though the file shows a stop:
- `Stop = 3 V / Vd,Vg,Id / Aborted / Stop = 5 V / <B>`, which reaches neither stop, since the two disagree.
- `<B> / Vd,Vg,Id / Aborted`, even if each step has its own heading, and `<B> / User abort`.

## 2027-01-08, a second review, at 57b9eda
I read the code, and ran about 200 handwritten exports where the review above didn't look: rows of units,
mixed encodings, columns between spaces, messages inside sweeps, time series, current sources, and unusual
routes. Those in the style of EasyEXPERT, Keithley, LabVIEW and IC-CAP were written from memory.
These found nothing wrong:
- 900 drawn nested sweeps with a flickering source or a drifting temperature, for their curves and passes.
- Logarithmic, serpentine and repeated bipolar sweeps.
- An export from a pipe, and four commands that write one folder at once (one does, and three are refused).
- 19 kinds of large export, such as 40,000 columns or 20,000 messages, for speed only (3 s at most).

` / `, `<A>` and `<B>` are as above.

### Bugs, worst first
Each exits with 0. The numbers go on from those above.

12. **A row of units in brackets becomes a reading, and no prefix is converted.**
    - Input: `Vd,Id / (V),(mA) / <A>`, `--at 2V`. `[V]` and `[mA]`, tabs and spaces do the same.
    - Right: `Id=0.00071A`, as under `V,mA`, or with the current in the first column (SPEC.md).
    - Got: `Id=0.71`, and line 2 is a reading that's at the limit. With `(V),(V),(mA)` under its heading,
      `<B>` also gains a curve and is called cut short.
13. **Runs that are appended to a UTF-16 export are lost, with their marks and with no warning.**
    - Input: `Vd,Id / <A>` in marked UTF-16, and then `Vd,Id / 0,0.02 / 1,0.93 / 2,1.00 C` in ASCII.
    - Right: two runs, or a refusal as in the other order (rules 1 and 4).
    - Got: one run. The other is one line of nonsense in settings.csv. A second run in UTF-16 is lost too,
      if the first lacks its last byte.
14. **Between spaces, values land in the wrong columns, with no warning.**
    - Input: `Timestamp Vd(V) Id(mA) Status / 2027-01-08 10:00:01 0 0.01 0 / 2027-01-08 10:00:02 1 1.52 0 /
      2027-01-08 10:00:03 2 2.00 8`.
    - Right: line 4 is 2 V and 0.00200 A, at the limit, as under the titles `Date Time` (rules 3 and 4).
    - Got: Vd has the time of day, Id has the voltage in mA, and Status has the current. So line 3 is at
      the limit, and line 4 isn't.
    - Input: `Vd   Id     Ig / 0    0.01   1e-12 / 1           2e-12 / 2    0.71   5e-12`, `--at 1`.
    - Right: `Id=?, Ig=2e-12`, since the number stands under Ig, or at least a warning.
    - Got: `Id=2e-12, Ig=?`.
15. **Readings at the limit are lost if their status has a semicolon.**
    - Input: `Vd,Id,Status / 0,0.01,N / 1,0.52,N / 2,OVFL,Compliance; over range /
      3,OVFL,Compliance; over range`.
    - Right: four readings, two at the limit, as with `Compliance/over range` (rules 1 and 4).
    - Got: two readings and no warning. Between spaces, a last line `2 1.00 C;X` is lost too.
16. **Warnings after two readings in a row split a sweep, and its rest gets the wrong step.**
    - Input: `Vd,Id / <A> / 3,0.8 / 4,0.82 / 0,0.02 / 1,0.6 / 2,1.0 C / Warning: compliance / 3,1.0 C /
      Warning: compliance / 4,1.0 C`, `--steps Vg=1,2 --at 4`.
    - Right: one complete run, with line 13 at Vg=2. "A message in the middle of a sweep doesn't end it"
      (NOTES.md), and either warning alone doesn't.
    - Got: two runs that are cut short, and line 13 is labeled `Vg=1`. One warning is enough to split a
      run if it follows the first reading.
17. **A run that stopped early is called complete** (rule 5). Each of these should be cut short:
    - `Sweep (Start = 0 V, Stop = 5 V) / <B>` is `complete`. Without the brackets, it's cut short.
    - `Points = 1,001 / Vd,Id / <A>` is `complete: it matches its settings`, with three points.
    - So is `Points = 5 / Vd,Id / <A> / N/A,N/A / N/A,N/A`, though nothing was read at the last two points.
      `9.91E37` and `DataValue, ,` do the same. One such line gives `its last reading is incomplete`.
18. **A steady leakage current is taken for the step, which hides the real steps and a stop.**
    - Input: `Vg Start=1 V Stop=3 V Step=1 V / Vd,Id,Ig (pA) / 0,0.01,0.1 / 1,0.52,0.1 / 2,0.71,0.1 /
      0,0.02,0.3 / 1,0.93,0.3 / 2,1.41,0.3`, `--at 2`.
    - Right: curves at Vg=1V and 2V, cut short at 2 of 3 sweeps (rule 5), as when one 0.1 reads 0.2.
    - Got: `Ig stepped` and `complete`. The labels are `Ig=1e-13A` and `Ig=3e-13A`, with no Vg.
19. **A mark on a current source changes its role, and steps then share a curve.**
    - Input: `Vce,Ib (uA),Ic (mA) / 0,10,0.01 / 1,10,0.52 / 2,10,0.71 / 1,10,0.53 / 0,20,0.02 / 1,20,0.93 /
      2,20 T,1.00 C / 1,20,0.94`.
    - Right: Ib is stepped, as it is without the T, which is about another channel (rule 7).
    - Got: no steps, and `cut short`. Lines 5 and 6, at 10 and 20 µA, are one curve.
    - Likewise `Stop = 8 mA / If (mA),Vf (V) / 0,0.01 / 1,0.62 / 2,0.69 / 3,0.73 / 4 T,0.75 C` sweeps If
      and is cut short. Got `Vf swept` and `unknown`.
20. **A measurement over time at one bias is cut into many curves.**
    - Input: `Time (s),Vd (V),Id (uA) / 0,1.000,5.21 / 1,1.001,5.13 / 2,1.000,5.09 / 3,0.999,5.02 /
      4,1.000,5.00`.
    - Right: one curve with Time swept, since only Vd's last digit flickers. `--swept Time` gives that.
    - Got: `Vd swept, 4 curves; complete`. A thousand such readings gave 292 curves, and `cut short`.
      With no Vd column, a flickering current gave 444.
21. **Outward and return passes are mixed up, and whole runs are called cut short.**
    - Input: `Vd,Id,Direction / 0,0.01,Forward / 1,0.52,Forward / 2,0.71,Forward / 1,0.53,Reverse /
      0,0.02,Reverse`.
    - Right: one complete sweep, with an outward pass and a return (SPEC.md).
    - Got: two outward sweeps, and `cut short: sweep 2 stops before sweep 1 does`.
    - Input: `V,I / <A> / 3,0.75 / -1,-0.4 / -2,-0.6 / -3,-0.7`.
    - Right: both halves are outward, since they move away from the start (NOTES.md).
    - Got: -1 to -3 is a return, and `cut short: the return doesn't get back to its start`.
22. **Good readings are said to be at the limit.** Each of these has all three marked:
    - `Vd,Id,Status / 0,0.01,Compliance: OFF / 1,0.52,Compliance: OFF / 2,1.00,Compliance: ON`. Only the
      last should be, since a denial or `OFF` doesn't mark (README.md). `Within compliance` marks too.
    - `Vg,Charge / 0,1 pC / 1,2.2 pC / 2,5.1 pC`, though C is a charge's unit (NOTES.md). So is a field in
      `mT`. Both lose their units.
23. **A line of conditions becomes a reading,** much as the date does in bug 6.
    - Input: `Vd (V),Id (mA) / <A> / 350K,dark / Vd (V),Id (mA) / <A>`.
    - Right: line 5 is in settings.csv, and both runs are complete.
    - Got: run 1 ends at 350,000 V, and both are `possibly cut short`.

### For the owner to decide
Each of these follows a rule in README.md or NOTES.md, or is a form that they don't promise to read.
I saw each one, and it could hurt.
- "A voltage wins a close contest", so a current sweep through a resistor is usually `V swept` (262 of 300
  drawn ones came out wrong). `Stop = 8 mA / I (mA),V (V) / 0,0.000 / 1,0.103 / 2,0.206 / 3,0.309 /
  4,0.413` is then not cut short, and `--at 2mA` finds nothing. `--swept I` mends it.
- `Yes` isn't at the limit under `Compliance Status`, `Compliance Hit` or `Compliance(1)`. Nor is `Y` under
  `Compliance (Y/N)`, `1` under `컴플라이언스`, or `Compliance - data not valid` under Status. A curve's own
  table, split again, says `no` under `at_limit` too.
- Under `Vd,Unit,Id,Unit`, every row such as `1,V,520,uA` is over range, and nA, uA and mA aren't converted.
  A T for true, as under `Output`, also puts every row at the limit.
- `ID (MA)`, from an instrument that writes in capitals, is in megaamperes.
- A new row of units with no titles, `V,uA`, becomes the titles, and its currents aren't converted.
- `Wafer,Device / W3,D1` gives `Wafer=Device`, and `Mode,Sample,Hold` renames the sample to Hold.
  `"Sample","A, annealed"` and `"Sample","A, as grown"` are both `Sample="A`.
- A plan with its names in one row and its values in the next isn't read. So `TestParameter, Name, VdStart,
  VdStop, VdStep / TestParameter, Value, 0, 5, 1 / <B>` is complete.
- `T = 350 K` labels only the block right under it, and not a next one that gives only `Vg = 2 V`.
- An empty output folder with mode 2770 comes back as 750, so its group can no longer write there.
