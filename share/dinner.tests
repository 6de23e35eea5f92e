import codec

// The release before `Claims` wrote these bytes, so don't make them again.
const saved_soup =
  "849a003d0d637a31fb6404841e0d7c31ce3e97fe4174455461636f7301a2031e0d7c31ce3e416644466973680241"
    + "70435069650401841e0d7c31ce3e97fe417245526f617374036084d85dc2aa17b3f8c5417384df304f3aa79d6b"
    + "ff44536f75700240034700000000000000837e11eda117b3000147000000000000006201841e0d7c31ce3e97fe"
    + "417245526f6173740560426379"

test "a dinner that an earlier release saved keeps each claim, in its order" {
  var soup = Dinner {
    cook_id: "cy",
    dish: Dish { id: "s", details: Details { name: "Soup", spare: 2 }, batch: Batch { frozen: 1 } },
  }

  soup.claims[1] = [Claim { dish_id: "r", dish_name: "Roast", portions: 3 }]
  soup.claims[4] = [
    Claim { dish_id: "f", dish_name: "Fish", portions: 2 },
    Claim { dish_id: "p", dish_name: "Pie", portions: 4 },
    Claim { dish_id: "t", dish_name: "Tacos", portions: 1 },
  ]

  soup.frozen_claims[1] = [Claim { dish_id: "r", dish_name: "Roast", portions: 5 }]
  saved = codec.from_hex(saved_soup) else panic("that's hex")
  expect bytes.read_row<Dinner>(saved) == soup
}

test "a dinner is read back as it was saved" (planned: Dinner) {
  var saved = List<u8>()
  bytes.write_row(planned, edit saved)
  expect bytes.read_row<Dinner>(saved) == planned
}
