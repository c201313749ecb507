// The threads that there are to choose from.
import ./rules/track { Gauge }

pub table Thickness | label: Str | gauge: Gauge {
  fine              | "Fine"     | 120
  medium            | "Medium"   | 170
  bold              | "Bold"     | 320
}

pub table Reel | label: Str | meters: Size {
  tiny         | "100 m"    | 100
  small        | "500 m"    | 500
  medium       | "1,000 m"  | 1000
  large        | "2,500 m"  | 2500
}
