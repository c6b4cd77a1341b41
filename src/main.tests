// These run the real main on a simulated machine. The helpers come first, and then the tests, by
// subject.
import random
import server/scenarios { CommandResult, run_command, start_command, write_file }
import ./design { Mm }

// ## Helpers that run the program

const header = "name,parent,length,sew_bottom,sew_top,tolerance,mirrored\n"
const noted_header = "name,parent,length,sew_bottom,sew_top,tolerance,mirrored,note\n"
const material_header = "name,parent,length,sew_bottom,sew_top,tolerance,mirrored,material\n"
const fixed_header = "name,parent,length,sew_bottom,sew_top,tolerance,mirrored,fixed_cut\n"
const spool_header = "material,sew_bottom,sew_top,waste,stock\n"

const small_wing: Text = header + """
  A,,4002,110,90,,yes
  a1,A,1498,50,50,3,yes
  a2,A,1204.5,50,50,3.5,yes
  tow,,1500,50,50,0,no
  """

fn with_tool(scene: fn()) {
  scenarios.run(main, autostart: false, files: [("wing.csv", small_wing)], scene)
}

fn run_with_spools(sheet: Str, spools: Str, step: Str = "5") -> CommandResult {
  write_file("spools.csv", spools)
  run_command("- --step {step} --materials spools.csv", input: sheet)
}

fn run_fixed(rows: Str, step: Str = "5") -> CommandResult {
  run_command("- --step {step}", input: fixed_header + rows)
}

fn typed(length: Mm) -> Text { length.text().without_trailing_zeros() }

// ## Helpers that give its messages

fn bad_input(messages: [Str]) -> CommandResult {
  CommandResult { exit_code: 2, stderr: messages.map(message => "linecut: {message}\n").join("") }
}

const line_break = "a cell holds a line break, and a stray quote may be the cause"

fn misspelled(heading: Str, name: Str) -> CommandResult {
  bad_input([
    "the heading \"{heading}\" has to be spelled {name}, with nothing else in it, on line 1",
  ])
}

fn too_short(step: Str, least: Str, lines: [(Text, Text)]) -> CommandResult {
  messages = lines.map(((name, length)) => {
    "{name} is too short: it's {length} mm, and the least that a step of {step} mm allows is {least} mm"
  })

  bad_input(messages.map(message => message[..]))
}

fn refusal_of(branches: [Str]) -> CommandResult {
  CommandResult {
    exit_code: 1,
    stderr: branches.map(branch => "linecut: impossible branch {branch}\n").join("")
      + "linecut: there's no cutting list; try a finer step or a wider tolerance\n",
  }
}

fn limit_warning(name: Str, change: Str) -> Text {
  "linecut: warning: {name} finishes {change} mm from its ideal, to make up for a fixed cut\n"
}

fn side_warning(name: Str) -> Text {
  "linecut: warning: {name} is a single line, but carries mirrored lines\n"
}

// ## The command

test "prints the cuts and the deviations" with scenarios {
  expected = """
    PROTOTYPE CUTTING LIST (mm, in steps of 10)
    7 pieces in 3 different lengths (3 before sharing)

     Cut  Pieces  Line  Sides  Sew bottom  Sew top  Finished   Ideal
    4200       2  A     both          110       90      4000    4002
    1600       3  a1    both           50       50      1500    1498
                  tow   one            50       50      1500    1500
    1310       2  a2    both           50       50      1210  1204.5

    ATTACHMENT POINTS (mm from the harness)

    Point   Ideal  Finished  Deviation  Tolerance
    a1       5500      5500          0          3
    a2     5206.5      5210       +3.5        3.5
    tow      1500      1500          0          0

    """

  with_tool(() => {
    expect run_command("wing.csv --step 10") == CommandResult { stdout: expected }
    expect run_command("- --step 10", input: small_wing) == CommandResult { stdout: expected }
  })
}

test "bad input exits with 2" with scenarios {
  with_tool(() => {
    expect run_command("x --step 5")
      == CommandResult { exit_code: 2, stderr: "linecut: \"x\": no such file or folder\n" }
    expect run_command("- --step 5", input: header + "a1,A,1,0,0,1,yes")
      == CommandResult { exit_code: 2, stderr: "linecut: no row is named A, on line 2\n" }
    for options in ["", "--step 0", "--step -5", "--step 0.0001", "--step five"] {
      refusal = run_command("wing.csv {options}")
      expect refusal.exit_code == 2 and refusal.stdout == "" and refusal.stderr.contains("--step")
    }
  })
}

test "a reader that goes away ends the tool with 141" with scenarios {
  with_tool(() => {
    process = start_command("wing.csv --step 10")
    process.close_output()
    expect process.wait_for_exit(1m) == 141
  })
}

test "a name can't break a message in two, or reach the terminal" with scenarios {
  with_tool(() => {
    parent = each("\u{1b}[2J\nb", "\u{1b}[2Jb")
    stderr = run_command("- --step 10", input: header + "a,\"{parent}\",1,0,0,1,yes").stderr
    expect stderr.lines().size == 1 and not stderr.contains("\u{1b}")
  })
}

test "the help mentions fixed cuts" with scenarios {
  with_tool(() => { expect run_command("--help").stdout.contains("fixed_cut") })
}

// ## Reading the sheets

test "semicolons, decimal commas and rows from the wing down are read" with scenarios {
  sheet = """
    name;parent;length;sew_bottom;sew_top;tolerance;mirrored
    a2;M;903,5;40;40;4;yes
    a1;M;1104;40;40;4;yes
    M;A;2004,5;50;50;;yes
    A;;4003;120;100;;yes

    """

  expected = """
    PROTOTYPE CUTTING LIST (mm, in steps of 10)
    8 pieces in 4 different lengths (4 before sharing)

     Cut  Pieces  Line  Sides  Sew bottom  Sew top  Finished   Ideal
    4220       2  A     both          120      100      4000    4003
    2110       2  M     both           50       50      2010  2004.5
    1180       2  a1    both           40       40      1100    1104
     980       2  a2    both           40       40       900   903.5

    ATTACHMENT POINTS (mm from the harness)

    Point   Ideal  Finished  Deviation  Tolerance
    a2       6911      6910         -1          4
    a1     7111.5      7110       -1.5          4

    """

  with_tool(() => {
    expect run_command("- --step 10", input: sheet) == CommandResult { stdout: expected }
  })
}

test "ditto marks don't swallow a row" with scenarios {
  sheet = noted_header + """
    A,,4000,50,50,,yes,main
    a1,A,1000,50,50,5,yes,red
    a2,A,1100,50,50,5,yes,"
    a3,A,1200,50,50,5,yes,"
    a4,A,1300,50,50,5,yes,blue

    """

  with_tool(() => {
    expect run_command("- --step 5", input: sheet) == bad_input(["{line_break}, on line 4"])
  })
}

test "a note of several lines is refused where it begins" with scenarios {
  sheet = noted_header + """

    A,,4000,50,50,,yes,main
    a1,A,1000,50,50,5,yes,
    a2,A,1100,50,50,5,yes,"red,
    sheathed"

    """

  with_tool(() => {
    expect run_command("- --step 5", input: sheet) == bad_input(["{line_break}, on line 5"])
  })
}

test "quoted cells that stay on one line are read, with Windows line endings too" with scenarios {
  sheet = noted_header + """
    A,,4000,50,50,,yes,main
    a1,A,1000,50,50,5,yes,"red, sheathed"
    a2,A,1100,50,50,5,yes,"\"\""
    a3,A,1200,50,50,5,yes,"\"\""

    """

  expected = """
    PROTOTYPE CUTTING LIST (mm, in steps of 5)
    8 pieces in 4 different lengths (4 before sharing)

     Cut  Pieces  Line  Sides  Sew bottom  Sew top  Finished  Ideal
    4100       2  A     both           50       50      4000   4000
    1300       2  a3    both           50       50      1200   1200
    1200       2  a2    both           50       50      1100   1100
    1100       2  a1    both           50       50      1000   1000

    ATTACHMENT POINTS (mm from the harness)

    Point  Ideal  Finished  Deviation  Tolerance
    a1      5000      5000          0          5
    a2      5100      5100          0          5
    a3      5200      5200          0          5

    """

  with_tool(() => {
    expect run_command("- --step 5", input: sheet.replace("\n", each("\n", "\r\n")))
      == CommandResult { stdout: expected }
  })
}

test "the sheet of materials may have its own separator" with scenarios {
  sheet = material_header + """
    a,,1000.1,,,0,no,DC 60
    b,,1100.1,,,0,no,DC 60
    c,,900,,,0,yes,DC 35

    """

  spools = "Stock;Material;Colour;Waste;Sew_top;Sew_bottom\r\n\r\n"
    + "2,3;DC 60;red;0,05;50;50\r\n1,961;DC 35;blue;0,5;40;40\r\n"
  expected = """
    PROTOTYPE CUTTING LIST (mm, in steps of 0.1)
    4 pieces in 3 different lengths (3 before sharing)

    Material     Cut  Pieces  Line  Sides  Sew bottom  Sew top  Finished   Ideal
    DC 35        980       2  c     both           40       40       900     900
    DC 60     1200.1       1  b     one            50       50    1100.1  1100.1
    DC 60     1100.1       1  a     one            50       50    1000.1  1000.1

    ATTACHMENT POINTS (mm from the harness)

    Point   Ideal  Finished  Deviation  Tolerance
    a      1000.1    1000.1          0          0
    b      1100.1    1100.1          0          0
    c         900       900          0          0

    MATERIALS (metres)

    Material  Pieces  Lengths  Needed  Stock  To order
    DC 35          2        1   1.961  1.961         0
    DC 60          2        2   2.301    2.3     0.001

    """

  with_tool(() => {
    expect run_with_spools(sheet, spools, step: "0.1") == CommandResult { stdout: expected }
  })
}

test "a missing column is reported on the headings' line, in either sheet" with scenarios {
  spools = "material,sew_bottom,sew_top,waste\nthick,50,50,10\n"
  sheet = "\n\nname,parent,length,sew_bottom,sew_top,tolerance\n\nA,,4000,50,50,5\n"
  with_tool(() => {
    expect run_with_spools(material_header + "A,,4000,,,5,yes,thick\n", spools)
      == bad_input(["spools.csv: stock: there's no column with this name, on line 1"])
    expect run_command("- --step 5", input: sheet)
      == bad_input(["mirrored: there's no column with this name, on line 3"])
  })
}

test "a heading that's nearly fixed_cut doesn't lose the fixed cuts" with scenarios {
  sheet = header.replace("\n", ",Fixed cut\n") + """
    A,,4203.4,120,100,,yes,4420
    a1,A,1512.7,60,50,5,yes,1625
    a2,A,1521.2,60,50,5,yes,
    B,,4198.1,120,100,,yes,4420
    b1,B,1511.4,60,50,5,yes,1620
    b2,B,1431.9,60,50,3,yes,1540

    """

  with_tool(() => {
    expect run_command("- --step 5", input: sheet) == misspelled("Fixed cut", "fixed_cut")
  })
}

test "a heading that's nearly material doesn't mix two in a batch" with scenarios {
  sheet = header.replace("\n", ",Materials\n") + """
    A,,4000,50,50,,yes,thick
    a1,A,1000,50,50,5,yes,thick
    a2,A,1000,50,50,5,yes,thin

    """

  with_tool(() => {
    expect run_command("- --step 5", input: sheet) == misspelled("Materials", "material")
    expect run_with_spools(sheet, spool_header) == misspelled("Materials", "material")
  })
}

test "a heading that begins like one that's there is another column" with scenarios {
  sheet = material_header.replace("\n", ",material colour,fixed by\n") + """
    A,,4000,50,50,,yes,thick,red,
    a1,A,1001,50,50,3,yes,thin,blue,knot

    """

  expected = """
    PROTOTYPE CUTTING LIST (mm, in steps of 5)
    4 pieces in 2 different lengths (2 before sharing)

    Material   Cut  Pieces  Line  Sides  Sew bottom  Sew top  Finished  Ideal
    thick     4100       2  A     both           50       50      4000   4000
    thin      1100       2  a1    both           50       50      1000   1001

    ATTACHMENT POINTS (mm from the harness)

    Point  Ideal  Finished  Deviation  Tolerance
    a1      5001      5000         -1          3

    MATERIALS (metres)

    Material  Pieces  Lengths  Needed
    thick          2        1     8.2
    thin           2        1     2.2

    """

  with_tool(() => {
    expect run_command("- --step 5", input: sheet) == CommandResult { stdout: expected }
  })
}

test "a single line on a mirrored pair is bad input" with scenarios {
  sheet = header + """
    A,,4000,50,50,,yes
    a1,A,1000,50,50,5,yes
    a2,A,1100,50,50,5,no

    """

  with_tool(() => {
    expect run_command("- --step 5", input: sheet)
      == bad_input(["a2 has to be mirrored, as it hangs on the pair A, on line 4"])
  })
}

test "a loop is bad input, though another line leads to the harness" with scenarios {
  sheet = header + """
    B,,4000,50,50,5,yes
    A,M,4000,50,50,,yes
    M,A,2000,50,50,,yes
    a1,M,1000,50,50,5,yes

    """

  with_tool(() => {
    expect run_command("- --step 5", input: sheet)
      == bad_input(["A doesn't lead to the harness, as its parents form a loop, on line 3"])
  })
}

// ## Short lines

test "a link that's shorter than the step is bad input, and isn't called impossible"
    with scenarios {
  with_tool(() => {
    expect run_command("- --step 10", input: header + "A,,4000,50,50,,yes\nlink1,A,4,50,50,5,yes\n")
      == too_short("10", "20", [("link1", "4")])
  })
}

test "a wing of a few millimetres gets no list" with scenarios {
  rows = "AR1,,4.203,120,100,,yes\nupper1,AR1,1.512,60,50,5,yes\n"
  with_tool(() => {
    expect run_command("- --step 1", input: header + rows)
      == too_short("1", "11", [("AR1", "4.203"), ("upper1", "1.512")])
  })
}

test "only a line that's too short could set two points against each other" with scenarios {
  rows =
    "A,,3000,0,0,,yes\nM,A,1009,0,0,,yes\na1,M,1,0,0,0,yes\na2,M,20,0,0,1,yes\na3,A,50,0,0,1,yes"
  with_tool(() => {
    expect run_command("- --step 10", input: header + rows) == too_short("10", "20", [("a1", "1")])
  })
}

test "a line that's just too short is named, and an impossible point isn't" with scenarios {
  rows = "A,,4000,50,50,,yes\nlink1,A,19.999,50,50,5,yes\nb1,,1003,50,50,1,yes\n"
  with_tool(() => {
    expect run_command("- --step 10", input: header + rows)
      == too_short("10", "20", [("link1", "19.999")])
  })
}

// Each line carries the next. If the point's tolerance is 0, it's nearly always impossible as well.
test "just the lines that are under 10 mm and a step are refused, all in one run" (seed: u32)
    with scenarios {
  var rng = random.new(seed), sheet: Text = header, short = List<(Text, Text)>()
  step = Mm.units(rng.between(1, 20_000))
  least = step + 10
  size = rng.between(1, 4)
  for at in 0..size {
    lengths: List<Mm> = [least - 0.001, least, Mm.units(rng.between(1, 2 * least.units)), 4000]
    length = lengths[rng.below(4)]
    parent = if at == 0 { "" } else { "L{at - 1}" }
    tolerance = if at < size - 1 { "" } else { "{rng.below(2) * 50}" }
    sheet.add("L{at},{parent},{length},{rng.below(60)},{rng.below(60)},{tolerance},yes\n")
    if length < least { short.push(("L{at}", typed(length))) }
  }

  with_tool(() => {
    result = run_command("- --step {step}", input: sheet)
    if short.is_empty() {
      expect result.exit_code is 0 | 1
    } else {
      expect result == too_short(typed(step), typed(least), short)
    }
  })
}

test "a line of just 10 mm and a step is cut" with scenarios {
  expected = """
    PROTOTYPE CUTTING LIST (mm, in steps of 10)
    4 pieces in 2 different lengths (2 before sharing)

     Cut  Pieces  Line   Sides  Sew bottom  Sew top  Finished  Ideal
    4100       2  A      both           50       50      4000   4000
     120       2  link1  both           50       50        20     20

    ATTACHMENT POINTS (mm from the harness)

    Point  Ideal  Finished  Deviation  Tolerance
    link1   4020      4020          0          5

    """

  with_tool(() => {
    expect run_command(
      "- --step 10",
      input: header + "A,,4000,50,50,,yes\nlink1,A,20,50,50,5,yes\n",
    ) == CommandResult { stdout: expected }
  })
}

// ## Impossible branches

test "each impossible point is named, with how close it can get" with scenarios {
  with_tool(() => {
    expect run_command("wing.csv --step 20")
      == refusal_of(["A > a2: the closest cuts are off by -6.5 mm, and the tolerance is 3.5 mm"])
    expect run_command("wing.csv --step 30") == refusal_of([
      "A > a1: the closest cuts are off by -10 mm, and the tolerance is 3 mm",
      "A > a2: the closest cuts are off by +13.5 mm, and the tolerance is 3.5 mm",
      "tow: the closest cuts are off by -10 mm, and the tolerance is 0 mm",
    ])
    expect run_command("- --step 10", input: header + "link,,26,20,20,3,yes")
      == refusal_of(["link: the closest cuts are off by +4 mm, and the tolerance is 3 mm"])
  })
}

test "a point that's missed by a thousandth is named, with its whole path" with scenarios {
  sheet = header + """
    A,,4000,50,50,,yes
    M,A,2000,50,50,,yes
    a1,M,1005,50,50,4.999,yes
    a2,M,1105,50,50,5,yes

    """

  with_tool(() => {
    expect run_command("- --step 10", input: sheet) == refusal_of([
      "A > M > a1: the closest cuts are off by +5 mm, and the tolerance is 4.999 mm",
    ])
  })
}

test "a branch that its fixed cuts make impossible is named" with scenarios {
  rows = """
    A,,4000,50,50,,yes,4100
    a1,A,1000,50,50,5,yes,1115
    a2,A,1100,50,50,5,yes,
    B,,4000,50,50,,yes,
    M,B,2000,50,50,,yes,
    b1,M,1000,50,50,5,yes,1090
    b2,M,1000,50,50,5,yes,1110
    C,,4000,50,50,,yes,
    c1,C,1000,50,50,2,yes,1095
    c2,C,1000,50,50,2,yes,1105
    tow,,1002,50,50,1,no,
    """

  expected = """
    linecut: impossible branch A > a1: the closest cuts are off by +15 mm, and the tolerance is 5 mm (fixed: A, a1)
    linecut: impossible branch B > M: the fixed cuts keep its points from all being met at once
    linecut: impossible branch C: the fixed cuts keep its points from all being met at once
    linecut: impossible branch tow: the closest cuts are off by -2 mm, and the tolerance is 1 mm
    linecut: there's no cutting list; try a finer step, a wider tolerance or fewer fixed cuts

    """

  with_tool(() => {
    expect run_fixed(rows) == CommandResult { exit_code: 1, stderr: expected }
  })
}

test "a free main is named if its fixed uppers need different lengths of it" with scenarios {
  rows = """
    A,,4000,50,50,,yes,
    a1,A,1000,50,50,4,yes,1095
    a2,A,1200,50,50,4,yes,1305

    """

  expected = """
    linecut: impossible branch A: the fixed cuts keep its points from all being met at once
    linecut: there's no cutting list; try a finer step, a wider tolerance or fewer fixed cuts

    """

  with_tool(() => {
    expect run_fixed(rows) == CommandResult { exit_code: 1, stderr: expected }
  })
}

// ## Materials

test "materials are told apart by case, and listed by character code" with scenarios {
  sheet = material_header + """
    x,,1004,50,50,8,yes,red
    y,,1000,50,50,0,yes,Red
    z,,1010,50,50,0,yes,red
    w,,997,50,50,5,yes,blue

    """

  expected = """
    PROTOTYPE CUTTING LIST (mm, in steps of 5)
    8 pieces in 3 different lengths (4 before sharing)

    Material   Cut  Pieces  Line  Sides  Sew bottom  Sew top  Finished  Ideal
    Red       1100       2  y     both           50       50      1000   1000
    blue      1095       2  w     both           50       50       995    997
    red       1110       4  x     both           50       50      1010   1004
                            z     both           50       50      1010   1010

    ATTACHMENT POINTS (mm from the harness)

    Point  Ideal  Finished  Deviation  Tolerance
    x       1004      1010         +6          8
    y       1000      1000          0          0
    z       1010      1010          0          0
    w        997       995         -2          5

    MATERIALS (metres)

    Material  Pieces  Lengths  Needed
    Red            2        1     2.2
    blue           2        1    2.19
    red            4        1    4.44

    """

  with_tool(() => {
    expect run_command("- --step 5", input: sheet) == CommandResult { stdout: expected }
  })
}

test "equal cuts of two materials are two batches, and each material is added up" with scenarios {
  sheet = material_header + """
    A,,4203.4,120,100,,yes,PPSL 200
    a1,A,1512.7,60,50,5,yes,PPSL 120
    a2,A,1506.2,60,50,5,yes,PPSL 120
    B,,4198.1,120,100,,yes,PPSL 200
    b1,B,1511.4,60,50,2,yes,PPSL 70
    b2,B,1431.9,60,50,3,yes,PPSL 120

    """

  expected = """
    PROTOTYPE CUTTING LIST (mm, in steps of 5)
    12 pieces in 5 different lengths (6 before sharing)

    Material   Cut  Pieces  Line  Sides  Sew bottom  Sew top  Finished   Ideal
    PPSL 120  1625       2  a1    both           60       50      1515  1512.7
    PPSL 120  1620       2  a2    both           60       50      1510  1506.2
    PPSL 120  1540       2  b2    both           60       50      1430  1431.9
    PPSL 200  4420       4  A     both          120      100      4200  4203.4
                            B     both          120      100      4200  4198.1
    PPSL 70   1620       2  b1    both           60       50      1510  1511.4

    ATTACHMENT POINTS (mm from the harness)

    Point   Ideal  Finished  Deviation  Tolerance
    a1     5716.1      5715       -1.1          5
    a2     5709.6      5710       +0.4          5
    b1     5709.5      5710       +0.5          2
    b2       5630      5630          0          3

    MATERIALS (metres)

    Material  Pieces  Lengths  Needed
    PPSL 120       6        3    9.57
    PPSL 200       4        1   17.68
    PPSL 70        2        1    3.24

    """

  with_tool(() => {
    expect run_command("- --step 5", input: sheet) == CommandResult { stdout: expected }
  })
}

test "only a material's total is rounded, and always up" with scenarios {
  (length, needed) = each(("999.8", "3"), ("999.801", "3.001"))
  sheet = material_header + "a,,1000.1,0,0,0,yes,red\nb,,{length},0,0,0,no,red"
  with_tool(() => {
    last_row = run_command("- --step 0.001", input: sheet).stdout.lines().last() else ""
    expect last_row.words().list().join(" ") == "red 3 2 {needed}"
  })
}

test "a column of materials that no line fills in changes nothing" with scenarios {
  sheet = material_header + """
    A,,4000,50,50,,yes,
    a1,A,1001,50,50,3,yes,
    ,,,,,,,PPSL 120

    """

  expected = """
    PROTOTYPE CUTTING LIST (mm, in steps of 5)
    4 pieces in 2 different lengths (2 before sharing)

     Cut  Pieces  Line  Sides  Sew bottom  Sew top  Finished  Ideal
    4100       2  A     both           50       50      4000   4000
    1100       2  a1    both           50       50      1000   1001

    ATTACHMENT POINTS (mm from the harness)

    Point  Ideal  Finished  Deviation  Tolerance
    a1      5001      5000         -1          3

    """

  with_tool(() => {
    expect run_command("- --step 5", input: sheet) == CommandResult { stdout: expected }
  })
}

test "a line that lacks a material is bad input" with scenarios {
  sheet = material_header + """
    A,,4000,50,50,,yes,main
    upper1,A,1000,50,50,3,yes,upper
    upper2,A,1100,50,50,3,yes,

    """

  with_tool(() => {
    expect run_command("- --step 5", input: sheet)
      == bad_input(["some lines have a material, but not upper2, on line 4"])
  })
}

// ## The sheet of materials

test "empty allowances come from the sheet of materials, and a shortage still gets a list"
    with scenarios {
  sheet = material_header + """
    A,,4001,,,,yes,main
    a1,A,1000,,,3,yes,upper
    a2,A,1060,0,,3,yes,upper
    a3,A,1200,,70,3,yes,upper
    tow,,2000,,,2,no,main

    """

  spools = spool_header + """
    upper,60,50,15,5
    spare,10,10,0,0
    main,120,100,20,250.5

    """

  expected = """
    PROTOTYPE CUTTING LIST (mm, in steps of 5)
    9 pieces in 4 different lengths (4 before sharing)

    Material   Cut  Pieces  Line  Sides  Sew bottom  Sew top  Finished  Ideal
    main      4220       2  A     both          120      100      4000   4001
    main      2220       1  tow   one           120      100      2000   2000
    upper     1330       2  a3    both           60       70      1200   1200
    upper     1110       4  a1    both           60       50      1000   1000
                            a2    both            0       50      1060   1060

    ATTACHMENT POINTS (mm from the harness)

    Point  Ideal  Finished  Deviation  Tolerance
    a1      5001      5000         -1          3
    a2      5061      5060         -1          3
    a3      5201      5200         -1          3
    tow     2000      2000          0          2

    MATERIALS (metres)

    Material  Pieces  Lengths  Needed  Stock  To order
    main           3        2   10.72  250.5         0
    upper          6        2    7.19      5      2.19

    """

  with_tool(() => {
    expect run_with_spools(sheet, spools) == CommandResult { stdout: expected }
  })
}

test "waste and stock change nothing but the last table" with scenarios {
  sheet = material_header + "a,,1001,50,50,4,yes,red\nb,,1004,50,50,4,no,red"
  (waste, stock, last_row) = each(
    ("0", "3.3", "red 3 1 3.3 3.3 0"),
    ("0.001", "3.3", "red 3 1 3.301 3.3 0.001"),
    ("17", "100", "red 3 1 3.351 100 0"),
    ("1000000", "0", "red 3 1 3003.3 0 3003.3"),
  )

  with_tool(() => {
    plain = run_command("- --step 10", input: sheet)
    result = run_with_spools(sheet, spool_header + "red,1,2,{waste},{stock}", step: "10")
    expect result.exit_code == 0 and result.stderr == ""
    expect result.stdout.cut_text("MATERIALS").0 == plain.stdout.cut_text("MATERIALS").0
    expect (result.stdout.lines().last() else "").words().list().join(" ") == last_row
  })
}

test "a material that isn't in the sheet is named, and an impossible point isn't" with scenarios {
  sheet = material_header + """
    A,,4000,50,50,,yes,main
    a1,A,1002,50,50,1,yes,dyneema

    """

  spools = spool_header + "main,120,100,20,250\nDyneema,60,50,15,100\n"
  with_tool(() => {
    expect run_with_spools(sheet, spools)
      == bad_input(["dyneema isn't in spools.csv, but the design uses it for a1, on line 3"])
    expect run_with_spools(sheet, each("", spool_header))
      == bad_input(["main isn't in spools.csv, but the design uses it for A, on line 2"])
  })
}

test "a material with two rows is bad input, even if no line uses it" with scenarios {
  spools = spool_header + "spare,10,10,0,5\nmain,120,100,20,250\nspare,10,10,0,7\n"
  with_tool(() => {
    expect run_with_spools(material_header + "a1,,1000,50,50,1,yes,main\n", spools)
      == bad_input(["spools.csv: spare has a second row, on line 4"])
  })
}

test "a sheet of materials has to exist, and needs a design with materials" with scenarios {
  with_tool(() => {
    expect run_command("wing.csv --step 5 --materials x")
      == bad_input(["\"x\": no such file or folder"])
    expect run_with_spools(small_wing, spool_header + each("", "main,120,100,20,250"))
      == bad_input(["spools.csv was given, but the design has no materials"])
  })
}

// ## Fixed cuts

test "a fixed main keeps its cut, and the lines on it are chosen around it" with scenarios {
  rows = """
    A,,4203.4,120,100,,yes,4420
    a1,A,1512.4,60,50,3,yes,
    a2,A,1431.9,60,50,3,yes,

    """

  expected = """
    PROTOTYPE CUTTING LIST (mm, in steps of 5)
    6 pieces in 3 different lengths (3 before sharing)

     Cut  Pieces  Line  Sides  Sew bottom  Sew top  Finished   Ideal
    4420       2  A     both          120      100      4200  4203.4
    1625       2  a1    both           60       50      1515  1512.4
    1545       2  a2    both           60       50      1435  1431.9

    ATTACHMENT POINTS (mm from the harness)

    Point   Ideal  Finished  Deviation  Tolerance
    a1     5715.8      5715       -0.8          3
    a2     5635.3      5635       -0.3          3

    """

  with_tool(() => { expect run_fixed(rows) == CommandResult { stdout: expected } })
}

test "a main gives way to a fixed line that it carries" with scenarios {
  rows = """
    A,,4001,50,50,,yes,
    a1,A,1003,50,50,3,yes,1100
    a2,A,1198,50,50,5,yes,

    """

  expected = """
    PROTOTYPE CUTTING LIST (mm, in steps of 5)
    6 pieces in 3 different lengths (3 before sharing)

     Cut  Pieces  Line  Sides  Sew bottom  Sew top  Finished  Ideal
    4105       2  A     both           50       50      4005   4001
    1295       2  a2    both           50       50      1195   1198
    1100       2  a1    both           50       50      1000   1003

    ATTACHMENT POINTS (mm from the harness)

    Point  Ideal  Finished  Deviation  Tolerance
    a1      5004      5005         +1          3
    a2      5199      5200         +1          5

    """

  with_tool(() => { expect run_fixed(rows) == CommandResult { stdout: expected } })
}

test "all lines may be fixed, however far from their ideals" with scenarios {
  sheet = header.replace("\n", ",Fixed_Cut\n") + """
    A,,4000,120,100,,yes,4250
    a1,A,1500,60,50,5,yes,1580
    a2,A,1402.5,60,50,5,yes,1485
    S,,6000,60,50,2,no,6110
    ,,,,,,,900

    """

  expected = """
    PROTOTYPE CUTTING LIST (mm, in steps of 5)
    7 pieces in 4 different lengths (4 before sharing)

     Cut  Pieces  Line  Sides  Sew bottom  Sew top  Finished   Ideal
    6110       1  S     one            60       50      6000    6000
    4250       2  A     both          120      100      4030    4000
    1580       2  a1    both           60       50      1470    1500
    1485       2  a2    both           60       50      1375  1402.5

    ATTACHMENT POINTS (mm from the harness)

    Point   Ideal  Finished  Deviation  Tolerance
    a1       5500      5500          0          5
    a2     5402.5      5405       +2.5          5
    S        6000      6000          0          2

    """

  with_tool(() => {
    expect run_command("- --step 5", input: sheet) == CommandResult { stdout: expected }
  })
}

test "a column of fixed cuts that no line fills in changes nothing" with scenarios {
  rows = """
    A,,4203.4,120,100,,yes,
    a1,A,1512.7,60,50,5,yes,
    a2,A,1506.2,60,50,5,yes,
    B,,4198.1,120,100,,yes,
    b1,B,1511.4,60,50,5,yes,
    b2,B,1431.9,60,50,3,yes,

    """

  expected = """
    PROTOTYPE CUTTING LIST (mm, in steps of 5)
    12 pieces in 4 different lengths (5 before sharing)

     Cut  Pieces  Line  Sides  Sew bottom  Sew top  Finished   Ideal
    4420       4  A     both          120      100      4200  4203.4
                  B     both          120      100      4200  4198.1
    1625       2  a1    both           60       50      1515  1512.7
    1620       4  a2    both           60       50      1510  1506.2
                  b1    both           60       50      1510  1511.4
    1540       2  b2    both           60       50      1430  1431.9

    ATTACHMENT POINTS (mm from the harness)

    Point   Ideal  Finished  Deviation  Tolerance
    a1     5716.1      5715       -1.1          5
    a2     5709.6      5710       +0.4          5
    b1     5709.5      5710       +0.5          5
    b2       5630      5630          0          3

    """

  with_tool(() => { expect run_fixed(rows) == CommandResult { stdout: expected } })
}

test "a fixed cut has to be a number, and a multiple of the step" with scenarios {
  with_tool(() => {
    expect run_fixed("A,,4000,50,50,,yes,\nupper1,A,1002,50,50,5,yes,1102\n") == bad_input([
      "upper1 has a fixed cut of 1102 mm, which isn't a multiple of the step of 5 mm",
    ])
    expect run_fixed("A,,4000,50,50,,yes,\na1,A,1002,50,50,5,yes,keep\n")
      == bad_input(["fixed_cut: must be a number with at most 3 decimal places, on line 3"])
  })
}

test "a fixed cut that leaves half a millimetre too little is bad input" with scenarios {
  with_tool(() => {
    expect run_fixed("A,,4000,50,50,,yes,\nlink1,A,20,50,50.5,15,yes,110\n") == bad_input([
      "link1 has a fixed cut of 110 mm, and the least that its allowances allow is 110.5 mm",
    ])
  })
}

test "a fixed cut has to leave 10 mm, whichever sheet gave its allowances" with scenarios {
  sheet = material_header.replace("\n", ",fixed_cut\n") + "link,,20,,50,15,yes,red,110"
  with_tool(() => {
    expect run_with_spools(sheet, spool_header + "red,50,0,0,0").exit_code == 0
    expect run_with_spools(sheet, spool_header + "red,50.001,0,0,0") == bad_input([
      "link has a fixed cut of 110 mm, and the least that its allowances allow is 110.001 mm",
    ])
  })
}

test "one run names each bad fixed cut and short line, and no impossible point" with scenarios {
  rows = """
    a,,1000,50,50,5,yes,1100.001
    b,,1000,50,50,5,yes,99
    c,,14,50,50,5,yes,115
    d,,1002,50,50,0,yes,
    """

  with_tool(() => {
    expect run_fixed(rows) == bad_input([
      "c is too short: it's 14 mm, and the least that a step of 5 mm allows is 15 mm",
      "a has a fixed cut of 1100.001 mm, which isn't a multiple of the step of 5 mm",
      "b has a fixed cut of 99 mm, which isn't a multiple of the step of 5 mm",
      "b has a fixed cut of 99 mm, and the least that its allowances allow is 110 mm",
    ])
  })
}

// ## Sharing

test "swapping two rows doesn't change their cut" with scenarios {
  // 1002 and 1003 are equally good for both.
  (a, b) = ("a,,1002,0,0,4,yes\n", "b,,1003,0,0,5,yes\n")
  with_tool(() => {
    first = run_command("- --step 1", input: header + a + b).stdout.lines()
    second = run_command("- --step 1", input: header + b + a).stdout.lines()
    expect first[1] == "4 pieces in 1 length (2 before sharing)" and second[1] == first[1]
    expect first[4].words().first() == second[4].words().first()
  })
}

test "a line shares a length down to 10 mm, and no further" with scenarios {
  // a would have to be 9.9 mm to share with b.
  sheet = header + """
    A,,4000,50,50,,yes
    a,A,20,50,40.1,15,yes
    b,A,30,35,35,3,yes
    c,A,20,100,90,15,yes
    d,A,30,85,85,3,yes

    """

  expected = """
    PROTOTYPE CUTTING LIST (mm, in steps of 5)
    10 pieces in 4 different lengths (5 before sharing)

     Cut  Pieces  Line  Sides  Sew bottom  Sew top  Finished  Ideal
    4100       2  A     both           50       50      4000   4000
     200       4  c     both          100       90        10     20
                  d     both           85       85        30     30
     110       2  a     both           50     40.1      19.9     20
     100       2  b     both           35       35        30     30

    ATTACHMENT POINTS (mm from the harness)

    Point  Ideal  Finished  Deviation  Tolerance
    a       4020    4019.9       -0.1         15
    b       4030      4030          0          3
    c       4020      4010        -10         15
    d       4030      4030          0          3

    """

  with_tool(() => {
    expect run_command("- --step 5", input: sheet) == CommandResult { stdout: expected }
  })
}

// ## Sharing around fixed cuts

test "no line moves to join a fixed line's batch, and no fixed line moves to share" with scenarios {
  rows = """
    A,,4000,50,50,,yes,4100
    a1,A,1002,50,50,8,yes,1100
    a2,A,1003,50,50,8,yes,1105
    a3,A,1011,50,50,8,yes,

    """

  expected = """
    PROTOTYPE CUTTING LIST (mm, in steps of 5)
    8 pieces in 4 different lengths (4 before sharing)

     Cut  Pieces  Line  Sides  Sew bottom  Sew top  Finished  Ideal
    4100       2  A     both           50       50      4000   4000
    1110       2  a3    both           50       50      1010   1011
    1105       2  a2    both           50       50      1005   1003
    1100       2  a1    both           50       50      1000   1002

    ATTACHMENT POINTS (mm from the harness)

    Point  Ideal  Finished  Deviation  Tolerance
    a1      5002      5000         -2          8
    a2      5003      5005         +2          8
    a3      5011      5010         -1          8

    """

  with_tool(() => { expect run_fixed(rows) == CommandResult { stdout: expected } })
}

test "a fixed line counts toward the metres, and its own material doesn't move to join it"
    with scenarios {
  sheet = material_header.replace("\n", ",fixed_cut\n") + """
    A,,4203.4,,,,yes,PPSL 200,4425
    a1,A,1512.7,,,7,yes,PPSL 120,1615
    a2,A,1509.2,,,7,yes,PPSL 120,
    a3,A,1509.2,,,7,yes,PPSL 70,

    """

  spools = spool_header + """
    PPSL 200,120,100,20,250
    PPSL 120,60,50,15,6
    PPSL 70,60,50,15,40.5

    """

  expected = """
    PROTOTYPE CUTTING LIST (mm, in steps of 5)
    8 pieces in 4 different lengths (4 before sharing)

    Material   Cut  Pieces  Line  Sides  Sew bottom  Sew top  Finished   Ideal
    PPSL 120  1620       2  a2    both           60       50      1510  1509.2
    PPSL 120  1615       2  a1    both           60       50      1505  1512.7
    PPSL 200  4425       2  A     both          120      100      4205  4203.4
    PPSL 70   1620       2  a3    both           60       50      1510  1509.2

    ATTACHMENT POINTS (mm from the harness)

    Point   Ideal  Finished  Deviation  Tolerance
    a1     5716.1      5710       -6.1          7
    a2     5712.6      5715       +2.4          7
    a3     5712.6      5715       +2.4          7

    MATERIALS (metres)

    Material  Pieces  Lengths  Needed  Stock  To order
    PPSL 120       4        2    6.53      6      0.53
    PPSL 200       2        1    8.89    250         0
    PPSL 70        2        1    3.27   40.5         0

    """

  with_tool(() => {
    expect run_with_spools(sheet, spools) == CommandResult { stdout: expected }
  })
}

test "sharing doesn't undo a small retrim, and free lines still share" with scenarios {
  rows = """
    A,,4000,50,50,,yes,4100
    a1,A,1000,50,50,5,yes,1100
    a2,A,1005,50,50,5,yes,
    a3,A,1200,50,50,5,yes,
    a4,A,1204,50,50,5,yes,

    """

  expected = """
    PROTOTYPE CUTTING LIST (mm, in steps of 1)
    10 pieces in 4 different lengths (5 before sharing)

     Cut  Pieces  Line  Sides  Sew bottom  Sew top  Finished  Ideal
    4100       2  A     both           50       50      4000   4000
    1302       4  a3    both           50       50      1202   1200
                  a4    both           50       50      1202   1204
    1105       2  a2    both           50       50      1005   1005
    1100       2  a1    both           50       50      1000   1000

    ATTACHMENT POINTS (mm from the harness)

    Point  Ideal  Finished  Deviation  Tolerance
    a1      5000      5000          0          5
    a2      5005      5005          0          5
    a3      5200      5202         +2          5
    a4      5204      5202         -2          5

    """

  with_tool(() => {
    expect run_fixed(rows, step: "1") == CommandResult { stdout: expected }
  })
}

test "free lines don't leave fixed lines' batches if that would add a length" with scenarios {
  rows = """
    A,,4000,50,50,,yes,4100
    a1,A,1000,50,50,5,yes,1100
    a2,A,1010,50,50,5,yes,1110
    a3,A,1000,50,50,5,yes,
    a4,A,1010,50,50,5,yes,

    """

  expected = """
    PROTOTYPE CUTTING LIST (mm, in steps of 5)
    10 pieces in 3 different lengths (3 before sharing)

     Cut  Pieces  Line  Sides  Sew bottom  Sew top  Finished  Ideal
    4100       2  A     both           50       50      4000   4000
    1110       4  a2    both           50       50      1010   1010
                  a4    both           50       50      1010   1010
    1100       4  a1    both           50       50      1000   1000
                  a3    both           50       50      1000   1000

    ATTACHMENT POINTS (mm from the harness)

    Point  Ideal  Finished  Deviation  Tolerance
    a1      5000      5000          0          5
    a2      5010      5010          0          5
    a3      5000      5000          0          5
    a4      5010      5010          0          5

    """

  with_tool(() => { expect run_fixed(rows) == CommandResult { stdout: expected } })
}

test "a free line takes a fixed line's cut, so that two others can share" with scenarios {
  rows = """
    A,,4000,50,50,,yes,4100
    a1,A,1000,50,50,5,yes,1100
    a2,A,1010,50,50,5,yes,1110
    a3,A,1200,50,50,5,yes,1300
    a4,A,1000,50,50,5,yes,
    a5,A,1010,50,50,5,yes,
    a6,A,1205,50,50,5,yes,

    """

  expected = """
    PROTOTYPE CUTTING LIST (mm, in steps of 5)
    14 pieces in 5 different lengths (5 before sharing)

     Cut  Pieces  Line  Sides  Sew bottom  Sew top  Finished  Ideal
    4100       2  A     both           50       50      4000   4000
    1300       4  a3    both           50       50      1200   1200
                  a6    both           50       50      1200   1205
    1110       2  a2    both           50       50      1010   1010
    1105       4  a4    both           50       50      1005   1000
                  a5    both           50       50      1005   1010
    1100       2  a1    both           50       50      1000   1000

    ATTACHMENT POINTS (mm from the harness)

    Point  Ideal  Finished  Deviation  Tolerance
    a1      5000      5000          0          5
    a2      5010      5010          0          5
    a3      5200      5200          0          5
    a4      5000      5005         +5          5
    a5      5010      5005         -5          5
    a6      5205      5200         -5          5

    """

  with_tool(() => { expect run_fixed(rows) == CommandResult { stdout: expected } })
}

// ## Lifted limits, and warnings

test "lines go past their usual limits to make up for a fixed cut" with scenarios {
  rows = """
    A,,4000,50,50,,yes,4130
    a1,A,1500,50,50,5,yes,
    a2,A,1402.5,50,50,3,yes,
    """

  with_tool(() => {
    result = run_fixed(rows)
    expect result.exit_code == 0
      and result.stderr == limit_warning("a1", "-30") + limit_warning("a2", "-27.5")
    expect result.stdout.lines()[4..7] == [
      "4130       2  A     both           50       50      4030    4000",
      "1570       2  a1    both           50       50      1470    1500",
      "1475       2  a2    both           50       50      1375  1402.5",
    ]
  })
}

test "a main goes past its usual limit to make up for its fixed uppers" with scenarios {
  rows = """
    A,,4040,120,100,,yes,
    a1,A,1000,50,50,2,yes,1130
    a2,A,1201,50,50,2,yes,1330

    """

  expected = """
    PROTOTYPE CUTTING LIST (mm, in steps of 5)
    6 pieces in 3 different lengths (3 before sharing)

     Cut  Pieces  Line  Sides  Sew bottom  Sew top  Finished  Ideal
    4230       2  A     both          120      100      4010   4040
    1330       2  a2    both           50       50      1230   1201
    1130       2  a1    both           50       50      1030   1000

    ATTACHMENT POINTS (mm from the harness)

    Point  Ideal  Finished  Deviation  Tolerance
    a1      5040      5040          0          2
    a2      5241      5240         -1          2

    """

  with_tool(() => {
    expect run_fixed(rows) == CommandResult { stdout: expected, stderr: limit_warning("A", "-30") }
  })
}

test "each line that makes up for a mistyped fixed cut gets a warning" with scenarios {
  rows = """
    A,,4203.4,120,100,,yes,4200
    a1,A,1512.7,60,50,5,yes,
    a2,A,1521.2,60,50,5,yes,

    """

  expected = """
    PROTOTYPE CUTTING LIST (mm, in steps of 5)
    6 pieces in 2 different lengths (3 before sharing)

     Cut  Pieces  Line  Sides  Sew bottom  Sew top  Finished   Ideal
    4200       2  A     both          120      100      3980  4203.4
    1850       4  a1    both           60       50      1740  1512.7
                  a2    both           60       50      1740  1521.2

    ATTACHMENT POINTS (mm from the harness)

    Point   Ideal  Finished  Deviation  Tolerance
    a1     5716.1      5720       +3.9          5
    a2     5724.6      5720       -4.6          5

    """

  warnings = limit_warning("a1", "+227.3") + limit_warning("a2", "+218.8")
  with_tool(() => {
    expect run_fixed(rows) == CommandResult { stdout: expected, stderr: warnings }
  })
}

test "a line gets a warning just if it's moved by a step, and by more than its tolerance"
    with scenarios {
  // The upper can be cut to at most 995, which is just within its usual limit or just past it.
  (main_ideal, ideal, tolerance, warning) = each(
    ("4000.001", "999.999", "0", ""),
    ("4000", "1000", "0", limit_warning("a1", "-5")),
    ("3991", "1002", "7", ""),
    ("3991", "1002.001", "7", limit_warning("a1", "-12.001")),
  )

  rows = "A,,{main_ideal},0,0,,yes,4005\na1,A,{ideal},0,0,{tolerance},yes,"
  with_tool(() => {
    result = run_fixed(rows)
    expect result.exit_code == 0 and result.stderr == warning
  })
}

test "a single main with mirrored uppers gets its list, and one warning" with scenarios {
  sheet = header + """
    A,,4000,50,50,,no
    a1,A,1001,50,50,3,yes
    a2,A,1199,50,50,3,yes

    """

  expected = """
    PROTOTYPE CUTTING LIST (mm, in steps of 5)
    5 pieces in 3 different lengths (3 before sharing)

     Cut  Pieces  Line  Sides  Sew bottom  Sew top  Finished  Ideal
    4100       1  A     one            50       50      4000   4000
    1300       2  a2    both           50       50      1200   1199
    1100       2  a1    both           50       50      1000   1001

    ATTACHMENT POINTS (mm from the harness)

    Point  Ideal  Finished  Deviation  Tolerance
    a1      5001      5000         -1          3
    a2      5199      5200         +1          3

    """

  with_tool(() => {
    expect run_command("- --step 5", input: sheet)
      == CommandResult { stdout: expected, stderr: side_warning("A") }
  })
}

test "a line may get both warnings, but only with a list" with scenarios {
  rows = "R,,500,0,0,,no,500\nA,R,4000,0,0,,no,\na1,A,1000,0,0,2,yes,1030\n"
  (other_row, exit_code) = each(("b,,1002,0,0,1,yes,", 1), ("b,,14,0,0,1,yes,", 2))
  with_tool(() => {
    expect run_fixed(rows).stderr == limit_warning("A", "-30") + side_warning("A")

    refusal = run_fixed(rows + other_row)
    expect refusal.exit_code == exit_code and not refusal.stderr.contains("warning")
  })
}
