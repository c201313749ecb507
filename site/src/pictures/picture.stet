// The ready-made pictures.
import ../rules/cell { Cell }
import ./cat { cat }
import ./eye { eye }
import ./lighthouse { lighthouse }
import ./owl { owl }
import ./portrait { portrait }
import ./sketch { Sketch }

pub table Picture | label: Str {
  eye             | "Eye"
  cat             | "Cat"
  portrait        | "Portrait"
  lighthouse      | "Lighthouse"
  owl             | "Owl"
  blank           | "Blank"
}

pub fn Picture.drawing(self) -> List<Cell> {
  sketch = match self {
    :eye => eye()
    :cat => cat()
    :portrait => portrait()
    :lighthouse => lighthouse()
    :owl => owl()
    :blank => Sketch(1)
  }

  sketch.drawing()
}
