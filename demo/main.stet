// Learns what a taster means by similar coffees. Plain distance goes almost wholly by altitude,
// which has the largest numbers, but the taster goes by roast and acidity, and has made two slips.

import json
import similar { Distance, Judgment, Report }

data Coffee { name: Text, features: List<F64> }

const feature_names: List<Text> = ["altitude", "price", "roast", "acidity"]

const coffees: List<Coffee> = [
  Coffee { name: "Sidamo", features: [1900.0, 19.0, 2.0, 8.0] },
  Coffee { name: "Kona", features: [600.0, 45.0, 3.0, 7.0] },
  Coffee { name: "Nyeri", features: [1750.0, 24.0, 4.0, 9.0] },
  Coffee { name: "Huila", features: [1600.0, 16.0, 5.0, 6.0] },
  Coffee { name: "Santos", features: [900.0, 11.0, 5.0, 3.0] },
  Coffee { name: "Antigua", features: [1550.0, 30.0, 7.0, 6.0] },
  Coffee { name: "Toraja", features: [1850.0, 21.0, 8.0, 2.0] },
  Coffee { name: "Malabar", features: [700.0, 14.0, 9.0, 1.0] },
]

// In each answer, the first coffee tastes more like the second than like the third.
const answers: List<(Int, Int, Int)> = [
  (0, 1, 6),
  (0, 2, 5),
  (0, 3, 7),
  (0, 1, 3),
  (0, 4, 6),
  (1, 0, 7),
  (1, 2, 4),
  (1, 3, 6),
  (1, 3, 7),
  (2, 1, 6),
  (2, 0, 4),
  (2, 1, 5),
  (2, 3, 7),
  (3, 5, 0),
  (3, 1, 6),
  (3, 4, 7),
  (3, 2, 6),
  (4, 3, 1),
  (4, 6, 0),
  (4, 5, 2),
  (5, 3, 0),
  (5, 4, 0),
  (5, 3, 7),
  (6, 7, 0),
  (6, 7, 5),
  (6, 4, 2),
  (7, 6, 1),
  (7, 6, 4),
  (7, 5, 1),
  (7, 4, 0),
  (1, 7, 0),
  (6, 1, 4),
]

fn describe(judgment: Int) -> Text {
  (anchor, closer, farther) = answers[judgment]
  "{coffees[anchor].name} is more like {coffees[closer].name} than {coffees[farther].name}"
}

fn print_report(report: Report) {
  for candidate in report.candidates {
    Console.print("{candidate.distance.kind()}: {candidate.held_back} held-back judgments")
  }

  Console.print("Chose {report.distance.kind()}, which satisfies {report.score} in all.\n")
  for influence in report.features {
    Console.print("{feature_names[influence.feature]}: {(100.0 * influence.share).to_fixed(0)}%")
  }

  Console.print("")
  for finding in report.unreconciled {
    Console.print("{finding.reason}: {describe(finding.judgment)}")
    cycle = report.contradiction_with(finding.judgment) else continue
    for other in cycle[1..] { Console.print("  but {describe(other)}") }
  }
}

fn main() {
  records = coffees.map(coffee => coffee.features)
  judgments = answers.map(((anchor, closer, farther)) => Judgment.triplet(anchor, closer, farther))
  report = similar.learn(records, judgments)
  print_report(report)

  // The distance can be saved, and used later on records that it has never seen.
  distance = json.decode<Distance>(json.encode(report.distance))
  distances = records.map(record => distance.between(record, [1900.0, 20.0, 9.0, 1.5]))
  nearest = distances.find_min_by(apart => apart) else panic("there are coffees")
  Console.print("\nA new dark roast is most like {coffees[nearest].name}.")
}
