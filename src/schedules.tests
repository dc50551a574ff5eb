// Shows the labels of the first sweeps, or "NAME unknown". Vd goes from 0 to 2 in steps of 1.
fn shown(text: Str, heading: Str = "Vd (V),Id (mA)", rest: Str = "") -> Text? {
  lines = "{text}\n{heading}\n0,1.3{rest}\n1,2.9{rest}\n2,3.4{rest}".lines().map(line => copy line)
  block = blocks.find(lines).blocks[0]
  labels_of(try of_block(block, roles.infer(block, none)))
}

fn labels_of(schedule: Schedule) -> Text {
  if schedule.count() is none { return "{schedule.name} unknown" }
  List.filled_by(9, sweep => sweep).filter_map(sweep => schedule.label(sweep)).join(" ")
}

const plan = "Vg Start=1 V Stop=2 V Step=500 mV"

test "a plan may be written in many ways" {
  expect shown(
    each(
      plan[..],
      "Vg Start: 1000 mV\nVg Step: 0.5\nVg Points: 3",
      "VgStart=1V, VgStop=2V, VgStep=.5V",
      "Vg (mV) Start=1000 Stop=2000 Step=500",
      "Sample: A 7, SMU2: Vg Start=1 Step=0.5 V Count=3",
      "Vg_start,1V\nVG_STOP,2V\nvg_step,0.5V",
    )
  ) == "Vg=1V Vg=1.5V Vg=2V"
  expect shown("게이트 전압 시작=1 종료=2 간격=1", "드레인 전압,게이트 전류")
    == "게이트 전압=1 게이트 전압=2"
}

test "other plans, repeats and messages don't change a plan's steps" {
  other = each(
    "Vd Start=0 Stop=2 Step=1",
    "Start=0 Stop=2 Step=1",
    "VAR1 Vds Start=0 Stop=2 Step=1",
    "Vb Start=0 Stop=2 Step=1\nVb = 0 V",
    "Vb Start=0 Stop=2",
    "Vg Start=1.00 Points=3\nVAR2 Points=3",
    "Aborted at Vd = 0 V, Vg = 1 V",
  )
  expect shown("{other}\n{plan}") == "Vg=1V Vg=1.5V Vg=2V"
}

test "there has to be just one whole plan, for what's neither a column nor set" {
  expect shown(each("Vg Start=1 Stop=2", "Vg Start=1 Step=1", "Vg Stop=2 Step=1 Points=2")) is none
  expect shown("{plan}\n{each("Vb Start=0 Stop=2 Step=1", "Vg = 1 V", "Bias: VG=1")}") is none
  expect shown(plan, "Vd,Id,{each("Vg", "V_G (mV)")}", ",1") is none
  expect shown("Drain Start=0 Stop=2 Step=1", "Drain Voltage,Id") is none
}

test "a swept column with a vague title is known by its values" {
  heading = each("Voltage,Current", "")
  expect shown("Vd Start=0 Stop=5 Step=1", heading) is none
  expect shown("Vd Start=0 Stop=5 Step=1\nVg Start=0 Stop=2 Step=2", heading) == "Vg=0 Vg=2"
  expect shown("Vg Start=0 Stop=2 Step=1") == "Vg=0 Vg=1 Vg=2"
}

test "settings that disagree leave the steps unknown" {
  other = each(
    "Vg Stop=3 V",
    "Vg Step=0.5 A",
    "Vg Points=4",
    "Vg Count=3.5",
    "VAR2 Points=4",
    "Vg Start=1.00000000000000000001",
  )
  expect shown("{plan}\n{other}") == "Vg unknown"
  expect shown("Vg Start=1 Stop=2 Step=0.3") == "Vg unknown"
}

test "the channels name the secondary sweep" {
  (lines, name) = each(
    ("VName, Vd, Vg|IName, Id, Ig|Mode, I, V|Func, VAR1, VAR2", "Vg"),
    ("VName, Vg, Vd|IName, Ig, Id|Mode, I, V|Func, VAR2, VAR1", "Ig"),
    ("VName, , Vg|Func, CONST, VAR2", "Vg"),
    ("VName, Vd, Vg|Mode, V, I|Func, VAR1, VAR2", "VAR2"),
    ("VName, Vd|Func, VAR1, VAR2", "VAR2"),
    ("VName, Vd, Vg", "VAR2"),
  )
  listed = lines.split('|').map(line => "TestParameter, Channel.{line}\n").join("")
  secondary =
    each("VAR2 Start=1 Step=1 Points=2", "Secondary.Start, 1\nSecondary.Step, 1\nVAR2 Stop, 2")
  expect shown(listed + secondary) == "{name}=1 {name}=2"
  expect shown(listed + secondary, "Vd,Id,{name}", ",1") is none
}

test "a list by hand is in base units, and has a unit only if it gives one" {
  expect parse(each("Vg=1V,-2500mV", " Vg = 1, -2.50 V", "Vg (mV)=1e3,-2500")).map(labels_of)
    == "Vg=1V Vg=-2.5V"
  expect parse("Ib=10u").map(labels_of) == "Ib=1e-5"
  expect parse("T=77K,77").map(labels_of) == "T=77K T=77K"
  expect parse("B=0.5 T,1 T").map(labels_of) == "B=0.5T B=1T"
}

test "a channel in front of a voltage is left out of its name, and another word isn't" {
  name = each("Vgs", "Gate", "Gate voltage")
  expect shown("SMU2 {name} Start=1 Stop=2 Step=1") == "{name}=1 {name}=2"
  expect shown("SMU1 {name} Start=1 Stop=2 Step=1", "Vg,Id") is none
  expect shown("Back gate Start=1 Stop=2 Step=1", "Vg,Id") == "Back gate=1 Back gate=2"
}

test "a terminal's current isn't its voltage" {
  name = each("Vg", "Gate")
  steps = "{name} Start=1 Stop=2 Step=1"
  expect shown(steps, "Vd,Id,{each("Gate (nA)", "Gate current", "Gate leakage")}", ",1")
    == "{name}=1 {name}=2"
  expect shown("{steps}\nCompliance, Gate = 10 mA") == "{name}=1 {name}=2"
  expect shown(steps, "Vd,Id,{each("Gate", "Gate bias", "V_GS", "SMU2 Vgs", "GateV(1)")}", ",1")
    is none
  expect shown("Gate Start=1 A Stop=2 A Step=1 A", "Vd,Id,Vg", ",1") == "Gate=1A Gate=2A"
}

test "a voltage with columns under two names has no steps under any" {
  expect shown("{each("Vg", "Vgs", "Gate")} Start=1 Stop=2 Step=1", "Vd,Id,Vg,Vgs", ",1,1") is none
}

test "a plan such as Bias is the swept column's if that follows it and has no other" {
  name = each("Bias", "SMU1", "드레인 전압")
  followed = "{name} Start=0 Stop=2 Step=1"
  expect shown("{each("", "Points=3", "Step: 1", "Vb Start=0 Stop=2")}\n{followed}") is none
  expect shown("{each("", "VAR1", "Vds", "SMU3 Drain")} Start=0 Stop=2\n{followed}")
    == "{name}=0 {name}=1 {name}=2"
  expect shown("{name} Start=0 Stop=2 Step=2") == "{name}=0 {name}=2"
  expect shown("{name} Start=1 Stop=2 Step=1") == "{name}=1 {name}=2"
  expect shown("{name} Start=0 K Stop=1 K Step=1 K") == "{name}=0K {name}=1K"
}

test "a symbol or VAR2 gives steps though the swept column follows its plan" {
  expect shown("V2 Start=0 Stop=1 Step=1") == "V2=0 V2=1"
  heading = each("Vd,Id", "Voltage,Current")
  expect shown("{each("VAR2", "Secondary")} Start=0 Stop=1 Step=1", heading) == "VAR2=0 VAR2=1"
}
