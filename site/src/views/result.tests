import test_tabs { css, open_tab }
import ../helpers { enter, equations, symbols }
import ../math/helpers as math { long_system }
import ../model/link
import ../model/notebook { Notebook }
import ../model/reader { expect_to_refute, expect_to_solve, read_equation, read_sum }

with test_tabs

test "a single solution is given at the end, and checked in the original equations" {
  tab = open_tab("/")
  expect not tab.is_visible("One solution")
  tab.click("Finish from here")
  expect tab.is_visible("One solution")
  expect symbols(tab, ".answer") == ["(x,y,z)=(1,2,3)"]
  expect symbols(tab, ".substitutions li")
    == ["2(1)+(2)−(3)=1✓", "(1)−(2)+2(3)=5✓", "−(1)+2(2)+(3)=6✓"]
}

test "a family is written in its free variables, which can be tried out" {
  tab = open_tab("/")
  tab.click("A free variable")
  tab.click("Finish from here")
  expect symbols(tab, ".answer li") == ["x=1−z", "y=1+z", "zisfree"]
  tab.type("Value of z", "3")
  expect symbols(tab, ".member") == ["(x,y,z)=(−2,4,3)"]
  expect symbols(tab, ".substitutions li")[0] == "(−2)+2(4)−(3)=3✓"

  tab.click("Five unknowns")
  tab.click("Finish from here")
  expect symbols(tab, ".answer li") == ["x₁=2−3x₂−2x₄", "x₂isfree", "x₃=2+2x₄", "x₄isfree", "x₅=3"]
}

test "a contradiction is pointed out when it appears, and is traced to the original rows" {
  tab = open_tab("/")
  tab.click("A contradiction")
  for _ in 0..4 { tab.click("Next") }
  expect tab.count(css(".rows .contradiction")) == 0 and tab.count(css(".next .danger")) == 0
  tab.click("Next")
  expect symbols(tab, ".rows .contradiction .equation") == ["0=14"]
  expect tab.has_text(css(".next .danger"), "Row 3 says 0 = 14")
  tab.click("Finish from here")
  expect tab.is_visible("No solution")
    and tab.has_text(css(".outcome"), "Row 3 came to say this at step 5.")
  expect symbols(tab, ".outcome .label") == ["2R₁", "−R₂", "R₃", "total"]
  expect symbols(tab, ".outcome .equation") == ["2x−2y−2z=2", "−x−y+3z=−3", "−x+3y−z=15", "0=14"]
}

test "the result says why its contradiction isn't the matrix's 0 = 1, unless it is" {
  tab = open_tab("/#1_2_3~2_4_13.0_9.9")
  expect symbols(tab, ".answer") == ["0=7"] and equations(tab)[1] == "0=1"
  expect tab.has_text(css(".difference"), "The matrix now shows 0 = 1 because later moves")
  expect tab.has_text(css(".difference"), "divide both sides of 0 = 7 by 7.")
  tab.visit("/#1_2_3~2_4_7.0_9.9")
  expect symbols(tab, ".answer") == ["0=1"] and tab.count(css(".difference")) == 0
}

// The right sides were worked out from the solution, by another program.
const largest = """
  -327656086450/999999999989 -418542625292/987654321011 318877881330/123456789011
    -860074163764/555555555557 -5.24745386290 495229634588 249863563058;
  388388593764/999999999989 -432137785961/987654321011 -845589052310/123456789011
    439585980646/555555555557 4.38522957466 446588483985 -472714179750;
  -149189497040/999999999989 -318847457870/987654321011 -369533835539/123456789011
    664119824408/555555555557 6.79359782600 610137330525 -794773247042;
  357834731468/999999999989 378426819152/987654321011 562357380249/123456789011
    -804014157130/555555555557 -6.44609001816 331234293054 369936154825;
  859637858207/999999999989 503624371422/987654321011 256844214591/123456789011
    -627653288517/555555555557 1.88868996202 775047855750 654332130345;
  784199741025/999999999989 314867000461/987654321011 -583555113085/123456789011
    -934164417177/555555555557 -8.88688560392 -619632925008 550886409272
  """

test "the largest system that can be entered is solved exactly" {
  set_time_limit(120s)
  tab = open_tab("/")
  enter(tab, largest)
  tab.click("Finish from here")
  expect symbols(tab, ".answer") == [
    "(x₁,x₂,x₃,x₄,x₅,x₆)=(999999999989,−987654321011,123456789011,−555555555557,100000000000,−1)",
  ]
  expect tab.texts(css(".substitutions .solved")).join("") == "✓✓✓✓✓✓"
}

// Opening a tab is slow, so this tries a few systems of each shape.
test "whatever result is read off the page is true of the original system" {
  set_time_limit(120s)
  system = long_system(each(2, 4, 6), each(1, 2, 3, 6), each(0..4))
  letters = unknown_names(system.unknowns())
  var book = Notebook(system)
  book.go_to(0, book.length())
  tab = open_tab("/#{link.encode(book)}")
  expect symbols(tab, ".journal li:first-child .equation").map(text => read_equation(text, letters))
    == system.rows
  if book.outcome() == :impossible {
    if tab.has_text(css(".outcome"), "said this as it was entered") {
      expect system.rows.any(
        row => row.find_where(entry => not entry.is_zero()) == system.unknowns()
      )
    } else {
      expect_to_refute(symbols(tab, ".outcome .label"), symbols(tab, ".outcome .equation"), system)
    }

    return
  }

  sums: List<Text> = if book.outcome() is :single(_) {
    (try symbols(tab, ".answer")[0].cut('=').1).split(',').list().map(text => Text(text))
  } else {
    symbols(tab, ".answer li").map(text => (text.cut('=').1 else text).replace("isfree", ""))
  }

  expect_to_solve(sums.map(text => read_sum(text, letters)), system)
  expect symbols(tab, ".substitutions li").count(text => text.ends_with("✓")) == system.height()
}

test "a minus stays on the same line as its fraction, wherever an answer wraps" {
  set_time_limit(120s)
  rows = [
    "7_3_-2_5_1_9_4", "2_-8_1_4_6_3_-7", "5_1_9_-3_2_8_1", "-4_6_2_7_-9_1_5", "3_2_-6_1_8_-5_9",
    "1_9_4_-2_3_7_-6",
  ]

  // All six have one solution, and the first two have a family with long formulas.
  tab = open_tab("/#{rows[..each(6, 2)].join("~")}.0_99.99")
  for width in 250..=450 by 20 {
    tab.resize(width, 800)
    heights = tab.bounding_boxes(css(".answer .unbroken")).map(box => box.height)
    line = tab.bounding_boxes(css(".answer .fraction"))[0].height
    expect heights.size >= 6 and heights.all(height => height <= line)
  }
}
