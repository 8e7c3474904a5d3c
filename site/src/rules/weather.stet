// The five kinds of weather, in the order that their wedges go round a wheel.
pub table Weather | label: Str {
  sun             | "Sun"
  wind            | "Wind"
  drizzle         | "Drizzle"
  storm           | "Storm"
  snow            | "Snow"
}
