import ./blocks

fn labels_of(lines: Str) -> List<Text> {
  export = blocks.find(lines.words().map(line => copy line))
  stepped_between(curves.split_all(export.blocks, none))
    .map(found => found.map(condition => condition.label()).join(" "))
}

const table_text = "Vd,Id 0,1.3 1,2.9 2,3.4"

test "a setting that differs between blocks is a step" {
  expect labels_of("Vg=500mV Vb=0 T=300K {table_text} Vg=1V Vb=0 T=77K {table_text}")
    == ["Vg=0.5V T=300K", "Vg=1V T=77K"]
}

test "a plan or a serial number isn't a step" {
  expect labels_of("Vstop=2V Sample=1 {table_text} Vstop=3V Sample=2 {table_text}") == ["", ""]
}

test "a column that each block holds at another value is a step" {
  expect labels_of("Vd,Vg,Vs,Id 0,1,5,1.3 1,1,5,2.9 Next=1 0,2,5.001,1.1 1,2,5.001,3.7")
    == ["Vg=1", "Vg=2"]
}

test "blocks with other columns aren't compared" {
  expect labels_of("Vb=1 {table_text} Vb=2 Vg,Ig 0,1.3 1,2.9") == ["", ""]
}

test "a block keeps its label if its first cell there failed" {
  expect labels_of("Vd,Vg,Id 0,1,1.3 1,1,2.9 2,1,3.4 Next=1 0,N/A,1.1 1,2,3.7 2,2,4.5")
    == ["Vg=1", "Vg=2"]
}
