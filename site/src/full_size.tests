// A loom that winds more chords than a real piece, which has from 2,500 to 6,500.
import ./frame { Frame }
import ./rules/board { cell_count }
import ./rules/cell { Cell }
import ./rules/loom { Loom }

// Every chord helps on black, and these are about as few pegs as have room for so many.
pub fn full_size_loom() -> Loom {
  Loom(Frame(:circle).pegs(126), 5, List.filled(cell_count, Cell { wanted: 0 }), 120, 5_000_000)
}
