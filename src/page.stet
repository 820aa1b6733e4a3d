// The text of a report, and the names that it gives to things.
import ./notation
import ./problem
import ./switched { Stretch }

pub type Page { pub readonly text: Text = "", unknown: Text, step_count: Size = 0 }

pub fn Page.new(unknown: Str) -> Page { Page { unknown } }

pub fn Page.heading(edit self, title: Str) {
  if not @text.is_empty() { @text.add("\n") }
  @text.add("{title}\n")
}

// Starts the next numbered step.
pub fn Page.step(edit self, title: Str) {
  @step_count += 1
  @heading("{@step_count}. {title}")
}

pub fn Page.line(edit self, text: Str) { @text.add("  {text}\n") }

// Adds a line that belongs to the one before.
pub fn Page.detail(edit self, text: Str) { @text.add("    {text}\n") }

pub fn Page.derivative(self, order: Size) -> Text { problem.derivative_name(@unknown, order) }

// Returns Y for y, and Vbar for V.
pub fn Page.transformed(self) -> Text {
  capital = @unknown.upper_ascii()
  if capital == @unknown { "{capital}bar" } else { capital }
}

// The name of the input's transform.
pub fn Page.input(self) -> Str {
  if @unknown.upper_ascii() == "F" { "G(s)" } else { "F(s)" }
}

// Where i is a current, the square root of -1 is j.
pub fn Page.imaginary_unit(self) -> Str {
  if @unknown == "i" { "j" } else { "i" }
}

// Returns names for the constants in partial fractions.
pub fn Page.constants(self, count: Size) -> List<Text> {
  letters = "A B C D E J K M N P Q R".words().filter(letter => letter != @unknown.upper_ascii())
  List.filled_by(count, at => if count <= letters.size {
    copy letters[at]
  } else {
    "{letters[0]}{at + 1}"
  })
}

pub fn range(stretch: Stretch) -> Text {
  start = notation.of_number(stretch.start)
  if stretch.end is some(end) { "{start} <= t < {notation.of_number(end)}" } else { "t >= {start}" }
}

// Writes a = b = c, and leaves out a step that changes nothing.
pub fn equalities(take sides: List<Text>) -> Text {
  var distinct_sides = take sides
  distinct_sides.dedup()
  distinct_sides.join(" = ")
}

test "names don't clash with the unknown" {
  expect Page("V").transformed() == "Vbar"
  expect Page("f").input() == "G(s)"
  expect Page("b").constants(3) == ["A", "C", "D"]
  expect Page("a").constants(20)[19] == "B20"
}
