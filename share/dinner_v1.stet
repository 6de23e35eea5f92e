// How a dinner was saved before its claims on one night became a list. Only `upgrade` uses these,
// and they have to stay for as long as any data or backup has such a dinner.
part of dinner

data DinnerV1 {
  cook_id: Text,
  dish: Dish? = none,
  claims: Map<Day, ClaimsV1> = Map(),
  frozen_claims: Map<Day, ClaimsV1> = Map(),
}

pub DinnerV1 is Bytes<InStore>

// The newest claim, with the older ones inside it.
data ClaimsV1 { dish_id: Text, dish_name: Text, portions: Portions, displaced: List<Claim> = [] }

fn DinnerV1.upgraded(self) -> Dinner {
  Dinner {
    cook_id: @cook_id,
    dish: @dish,
    claims: as_lists(@claims),
    frozen_claims: as_lists(@frozen_claims),
  }
}

fn as_lists(saved: Map<Day, ClaimsV1>) -> Map<Day, Claims> {
  var lists = Map<Day, Claims>()
  for day, ClaimsV1 { dish_id, dish_name, portions, displaced } in saved {
    lists[day] = displaced + [Claim { dish_id, dish_name, portions }]
  }

  lists
}
