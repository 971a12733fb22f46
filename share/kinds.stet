// How long a listed crop can live.
pub table Kind  | label: Str {
  annual        | "Annual"
  overwintering | "Overwintering"
  perennial     | "Perennial"
}
