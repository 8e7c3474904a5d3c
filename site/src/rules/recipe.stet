// A recipe is a climate as text, such as "50.20.20.5.5-…", with a hyphen between the wheels. It's
// what the page saves, and what it puts in a link.
//
// Unless they're all 1, the lengths go in front, as in "9_2_15_1_6-50.20.20.5.5-…". At the end, a
// link that was cut short could lose them unnoticed. With dots, "2.5" would read as two lengths.
import ./climate { Climate, Length }
import ./wheel { Percent, Wheel }

pub table Preset | label: Str {
  changeable     | "Changeable"
  summer         | "Long summer"
  showers        | "April showers"
  rainy          | "Rainy afternoon"
  clockwork      | "Clockwork"
  winter         | "Endless winter"
  fates          | "Two fates"
}

table recipe_for(preset: Preset) -> Str {
  :changeable => "40.18.30.5.7-20.15.25.25.15-35.10.30.20.5-25.15.45.15.0-30.15.10.0.45"
  :summer     => "80.12.5.3.0-55.25.5.15.0-70.10.20.0.0-40.0.50.10.0-100.0.0.0.0"
  :showers    => "35.10.55.0.0-15.10.60.12.3-30.8.50.12.0-10.10.65.15.0-40.0.50.0.10"
  :rainy      => "9_2_15_1_6-40.18.30.5.7-20.15.25.25.15-35.10.30.20.5-25.15.45.15.0-30.15.10.0.45"
  :clockwork  => "0.100.0.0.0-0.0.100.0.0-0.0.0.100.0-0.0.0.0.100-100.0.0.0.0"
  :winter     => "40.35.15.0.10-15.30.20.10.25-15.20.30.10.25-0.25.25.15.35-0.0.0.0.100"
  :fates      => "50.50.0.0.0-40.20.0.30.10-0.0.75.25.0-0.0.50.50.0-0.0.0.0.100"
}

pub fn Preset.climate(self) -> Climate {
  read_recipe(recipe_for(self)) else panic("a preset's recipe is wrong")
}

pub fn write_recipe(climate: Climate) -> Text {
  wheels = climate.wheels.map(wheel => wheel.wedges.map(size => "{size}").join(".")).join("-")
  if climate.lengths.all(length => length == 1) { return wheels }
  lengths = climate.lengths.map(length => "{length}").join("_")
  "{lengths}-{wheels}"
}

pub fn read_recipe(text: Str) -> Climate? {
  if not text.has('_') { return read_wheels(text) }
  (lengths, wheels) = text.cut('-')
  Climate { ..try read_wheels(try wheels), lengths: try read_lengths(lengths) }
}

fn read_lengths(text: Str) -> [Length; 5]? {
  [a, b, c, d, e] = text.split('_').list() else return none
  [
    try read_length(a),
    try read_length(b),
    try read_length(c),
    try read_length(d),
    try read_length(e),
  ]
}

fn read_length(text: Str) -> Length? { Length.of(try text.to_int()) }

fn read_wheels(text: Str) -> Climate? {
  [a, b, c, d, e] = text.split('-').list() else return none
  Climate {
    wheels: [
      try read_wheel(a),
      try read_wheel(b),
      try read_wheel(c),
      try read_wheel(d),
      try read_wheel(e),
    ],
  }
}

fn read_wheel(text: Str) -> Wheel? {
  [a, b, c, d, e] = text.split('.').list() else return none
  Wheel.from_wedges([
    try read_size(a),
    try read_size(b),
    try read_size(c),
    try read_size(d),
    try read_size(e),
  ])
}

fn read_size(text: Str) -> Percent? { Percent.of(try text.to_int()) }
