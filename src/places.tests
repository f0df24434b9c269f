import json
import ./paperwork { Buyer, GardenLimit, Instruction, Lot }
import ./samples { lot, order, refusal }

// Each name in these papers is its own place in their JSON, such as "lots[1].garden".
fn signposted_papers() -> Papers {
  lots = List.filled_by(2, at => Lot {
    ..lot(at + 1),
    garden: "lots[{at}].garden",
    grade: "lots[{at}].grade",
  })

  var instructions = List.filled_by(3, at => Instruction {
    ..order("instructions[{at}].id", 3.00),
    buyer: "buyers[{at}].name",
    grade: "instructions[{at}].grade",
    gardens: ["instructions[{at}].gardens[0]", "instructions[{at}].gardens[1]"],
    garden_limits: List.filled_by(2, entry => GardenLimit {
      garden: "instructions[{at}].garden_limits[{entry}].garden",
      max_sacks: 40,
    }),
  })

  instructions[1].gardens = none
  Papers { lots, buyers: instructions.map(each => Buyer { name: each.buyer }), instructions }
}

test "wherever two spellings are written, the refusal gives the place of each" {
  kind = each(".name", ".id", ".grade", ".garden")
  source = json.encode(signposted_papers())
  paths = source.split('"').filter(piece => piece.contains(kind))
  expect paths.size >= 3
  for upper in paths {
    for lower in paths.filter(path => path != upper) {
      respelled = json.decode<Papers>(source.replace(upper, "TEA").replace(lower, "tea"))
      mistake = try refusal(respelled)
      expect "{mistake}".ends_with("\"tea\", at {upper} and {lower}")
        or "{mistake}".ends_with("\"TEA\", at {lower} and {upper}")
    }
  }
}
