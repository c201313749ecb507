// Reads a pattern's instructions as a person would, with no help from the code that wrote them.
import ../rules/board { Peg }

pub data Reading { pegs: Map<Int, Peg>, sequence: List<Int> }

pub fn read_pattern(instructions: Str) -> Reading {
  var reading = Reading { pegs: Map(), sequence: [] }, heading = ""
  for line in instructions.lines() {
    if not line.starts_with(" ") {
      heading = line
      continue
    }

    numbers = line.words().list().map(word => word.to_int() else panic("a row has only numbers"))
    if heading.starts_with("PEGS") {
      reading.pegs[numbers[0]] = Peg { x: numbers[1], y: numbers[2] }
    } else {
      reading.sequence.extend(numbers)
    }
  }

  reading
}

// The pegs that the thread visits, in order.
pub fn Reading.visits(self) -> List<Peg> { @sequence.map(number => @pegs[number]) }
