// What a landmark can be.
pub table Sight | label: Str {
  shed          | "Shed"
  compost       | "Compost"
  water         | "Water"
  tree          | "Tree"
  bench         | "Bench"
  gate          | "Gate"
}
