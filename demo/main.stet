// Examines a common shortcut for comparing colors, which leaves out the square root.

import examiner

data Color { name: Str, red: Int, green: Int, blue: Int }

fn difference(a: Color, b: Color) -> Int {
  (a.red - b.red).pow(2) + (a.green - b.green).pow(2) + (a.blue - b.blue).pow(2)
}

fn main() {
  colors = [
    Color { name: "gray", red: 128, green: 128, blue: 128 },
    Color { name: "silver", red: 192, green: 192, blue: 192 },
    Color { name: "white", red: 255, green: 255, blue: 255 },
    Color { name: "black", red: 0, green: 0, blue: 0 },
    Color { name: "navy", red: 0, green: 0, blue: 128 },
  ]

  report = examiner.examine(colors, difference, examiner.Options { worst_count: 2 })
  Console.print(report.describe(colors.map(color => color.name)))
}
