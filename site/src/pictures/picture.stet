// The ready-made pictures.
import ../rules/cell { Cell }
import ./cat { cat }
import ./eye { eye }
import ./sailboat { sailboat }
import ./owl { owl }
import ./portrait { portrait }
import ./sketch { Sketch }

pub table Picture | label: Str {
  eye             | "Eye"
  cat             | "Cat"
  portrait        | "Portrait"
  sailboat        | "Sailboat"
  owl             | "Owl"
  blank           | "Blank"
}

pub fn Picture.drawing(self) -> List<Cell> {
  sketch = match self {
    :eye => eye()
    :cat => cat()
    :portrait => portrait()
    :sailboat => sailboat()
    :owl => owl()
    :blank => Sketch(1)
  }

  sketch.drawing()
}
