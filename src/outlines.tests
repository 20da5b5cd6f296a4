// Sums up what was read, in a form that's short to compare.
import ./bends { Part }

// Returns each part's name, with its number of bends or else its flaw.
pub fn outline(parts: [Part]) -> List<Text> {
  parts.map(part => "{part.name}: {part.flaw else "{part.bends.size}"}")
}
