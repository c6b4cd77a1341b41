const header = "material,sew_bottom,sew_top,waste,stock\n"

fn complaint(text: Str) -> Text {
  _ = parse("spools.csv", text) catch e { return e.message }
  "accepted"
}

test "each column goes to its own field, whatever a spreadsheet's habits" {
  text = each(
    header + "DC 60,1,2,0.5,4.125",
    (header + "DC 60,1,2,0.5,4.125").replace(",", each("\t", "|")),
    "\u{feff};;\r\nStock; Material ;a,b,c,d,e,f,g,h;Waste;Sew_top;Sew_bottom;name;name\r\n"
      + ";;in May;;;;x;\r\n\r\n4,125; DC 60 ;red;0,5;2;1;;\r\n",
  )

  expect parse("spools.csv", text).by_material.values()
    == [Spool { material: "DC 60", sew_bottom: 1, sew_top: 2, waste: 0.5, stock: 4.125 }]
}

test "every cell has to be filled" {
  expect complaint(header + " ,1,2,3,4") == "spools.csv: the material is missing, on line 2"

  (row, column) = each(
    ("red,,,,", "sew_bottom"),
    ("red,1,,3,4", "sew_top"),
    ("red,1,2, ,4", "waste"),
    ("red,1,2,3,", "stock"),
  )

  expect complaint(header + row)
    == "spools.csv: {column}: is empty, but must be a number with at most 3 decimal places, on line 2"
}

test "numbers run from 0 to a million, with three decimal places" {
  expect complaint(header + "red,0,0,0,0\nblue,1000000,1000000,1000000,1000000") == "accepted"

  (number, problem) = each(
    ("-0.001", "has to be from 0 to 1000000"),
    ("1000000.001", "has to be from 0 to 1000000"),
    ("0.0001", "must be a number with at most 3 decimal places"),
  )

  at = each(1..5)
  var cells: List<Text> = ["red", "1", "2", "3", "4"]
  cells[at] = number
  expect complaint(header + cells.join(",")) == "spools.csv: {columns[at]}: {problem}, on line 2"
}

test "a material can't have two rows, even if they agree" {
  expect complaint(header + "red,1,2,3,4\nRed,1,2,3,4\n\n red,1,2,3,4")
    == "spools.csv: red has a second row, on line 5"
}

test "a sheet that can't be read is named" {
  expect complaint("note," + header + "\",red,1,2,3,4\n\",blue,1,2,3,4")
    == "spools.csv: a cell holds a line break, and a stray quote may be the cause, on line 2"
  expect complaint("Waste," + header) == "spools.csv: two columns have the same name, on line 1"
  expect complaint("material,sew_bottom,sew_top,waste\nred,1,2,3")
    == "spools.csv: stock: there's no column with this name, on line 1"
  expect complaint(header + "red,1,2,3")
    == "spools.csv: a row has a different number of cells than the header, on line 2"
  expect parse("x", [u8(0xff)]) fails BadSheet { message: "x: the sheet isn't UTF-8 text" }
}

test "any missing column is reported on the headings' line" {
  (missing, above, below) = (columns[each(0..5)], each(0..3), each(0..3))
  headings = columns.filter(name => name != missing).join(",")
  expect complaint("{"\n".repeat(above)}{headings}\n{"\n".repeat(below)}1,2,3,4")
    == "spools.csv: {missing}: there's no column with this name, on line {above + 1}"
}
