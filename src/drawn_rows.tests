// Names, rows of numbers and window sizes, for generated tests of how the list is laid out.
import ./drawn { Ending }

pub type Columns = Int where 40 <= it <= 130
pub type ElementCount = Int where 1 <= it <= 9

pub table NamePart | written: Str {
  pople            | "6-311++G(3df,3pd)"
  dunning          | "aug-cc-pVTZ"
  fitting          | "-RIFIT"
  star             | "*"
  remark           | " (group copy)"
  wide             | "基底"
  long_and_wide    | "相関無撞着基底関数"
}

pub type Name = List<NamePart> where it.size <= 6

pub fn name_text(parts: [NamePart]) -> Text { "def2" + parts.map(part => part.written).join("") }

// Returns a name with the same widths and spaces, in letters that tell each place in it from every
// other, and from the rest of its row.
pub fn with_distinct_letters(name: Str) -> Text {
  var distinct = ""
  for at, char in name.char_list() {
    first = if Int(char) < 128 { 0x100 } else { 0x4e00 }
    letter = Char.of(u32(first + at)) else panic("it's a letter")
    distinct.push_char(if char == ' ' { char } else { letter })
  }

  distinct
}

// All that the library allows between two numbers on a line.
pub table Gap | written: Str {
  space       | " "
  spaces      | "     "
  tab         | "\t"
  padded_tabs | " \t\t "
}

pub table Sign | written: Str {
  no_sign      | ""
  plus         | "+"
  minus        | "-"
}

pub type Point = after_zero | first | last | left_out

// Zeros fill the digits out to this many. A u64 can have as many by itself, but seldom does.
pub type Places = Int where 0 <= it <= 20

pub data Number { gap: Gap, sign: Sign, digits: u64, places: Places, point: Point, ending: Ending }
pub type OtherNumbers = List<Number> where it.size <= 20

pub fn Number.text(self) -> Text {
  digits = "{@digits}".pad_start(@places, '0')
  figures = match @point {
    :after_zero => "0.{digits}"
    :first => ".{digits}"
    :last => "{digits}."
    :left_out => digits
  }

  "{@sign.written}{figures}{@ending.written}"
}

// A shell's exponent is refused unless it's above zero.
pub fn Number.above_zero(self) -> Number {
  Number { ..self, sign: if @sign is :minus { :plus } else { @sign }, digits: max(@digits, 1) }
}

// Returns numbers that are written in the same ways, but all differ, and none of them is zero.
pub fn with_distinct_digits(numbers: [Number]) -> List<Number> {
  List.filled_by(numbers.size, at => Number { ..numbers[at], digits: u64(at + 1) })
}

pub fn row_text(numbers: [Number]) -> Text {
  numbers.map(number => number.gap.written + number.text()).join("")
}
