table Mark | written: Str {
  opening  | "("
  closing  | ")"
  prime    | "'"
  letter   | "t"
}

test "brackets are paired as they are by a stack" (marks: List<Mark>) {
  text = marks.map(mark => mark.written).join("")
  var open = List<Size>()
  for at, mark in marks {
    if mark is :opening { open.push(at) }
    if mark is not :closing { continue }

    opening = open.pop()
    expect find_opening(text, at) == opening
    if opening is some(start) { expect find_closing(text, start) == at }
  }

  for start in open { expect find_closing(text, start) is none }
}

test find_enclosing_prime {
  "(y)'", 1          => 3
  "((y) + (t)')'", 2 => 12
  "((y)')'", 2       => 4
  "y + (t)'", 0      => none
  "(t)' + (y) '", 8  => none
  "(y + (t)'", 1     => none
  "y)'", 0           => 2
}
