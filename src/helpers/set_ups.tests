// The plans that scenes start from. Each returns Ann, who is the organizer, and Bo and Cy.
import server/scenarios { TestClient }
import ./dates { friday, march, monday, thursday, tuesday, wednesday }
import ./people { three_housemates }
import ./planning { cook, free, freeze_some, move_dinner, plan_roast, resize, use }

// Ann's roast on Monday leaves 6 portions, for 3 days. Cy claims 3 for Thursday's soup, and then Bo
// claims 2 for Tuesday's tacos.
pub fn roast_week() -> (TestClient, TestClient, TestClient) {
  (ann, bo, cy) = three_housemates()
  cook(ann, monday, "Roast", spare: 6)
  cook(cy, thursday, "Soup")
  use(cy, monday, thursday, 3)
  cook(bo, tuesday, "Tacos")
  use(bo, monday, tuesday, 2)
  (ann, bo, cy)
}

// As `roast_week`, but the tacos leave 4 portions for 3 days, and the soup claims 2 of those too.
pub fn taco_week() -> (TestClient, TestClient, TestClient) {
  (ann, bo, cy) = roast_week()
  resize(bo, tuesday, 4)
  use(cy, tuesday, thursday, 2)
  (ann, bo, cy)
}

// As `roast_week`, but the roast leaves 8, so 3 are unclaimed.
pub fn big_roast_week() -> (TestClient, TestClient, TestClient) {
  (ann, bo, cy) = roast_week()
  resize(ann, monday, 8)
  (ann, bo, cy)
}

// As `big_roast_week`, and Bo has frozen those 3.
pub fn frozen_week() -> (TestClient, TestClient, TestClient) {
  (ann, bo, cy) = big_roast_week()
  freeze_some(bo, monday, 3)
  (ann, bo, cy)
}

// As `frozen_week`. Bo claims 2 frozen portions for 20 March, and then Cy claims 1 for 10 March.
pub fn claimed_batch() -> (TestClient, TestClient, TestClient) {
  (ann, bo, cy) = frozen_week()
  plan_roast(bo, march(20), 2)
  plan_roast(cy, march(10), 1)
  (ann, bo, cy)
}

// Ann's roast on Monday leaves 6 for 4 days. Bo's tacos on Wednesday claim 2, and leave 2 for 3
// days. Cy's soup on Friday claims 3 of the roast and 1 of the tacos.
pub fn soup_week() -> (TestClient, TestClient, TestClient) {
  (ann, bo, cy) = three_housemates()
  cook(ann, monday, "Roast", spare: 6, keeps: 4)
  cook(bo, wednesday, "Tacos", spare: 2, keeps: 3)
  use(bo, monday, wednesday, 2)
  cook(cy, friday, "Soup")
  use(cy, monday, friday, 3)
  use(cy, wednesday, friday, 1)
  (ann, bo, cy)
}

// As `soup_week`, but the Tacos have moved to Thursday, whose Fish the Soup had claimed 2 of.
pub fn fish_week() -> (TestClient, TestClient, TestClient) {
  (ann, bo, cy) = soup_week()
  cook(ann, thursday, "Fish", spare: 2)
  use(cy, thursday, friday, 2)
  free(ann, thursday)
  move_dinner(bo, wednesday, thursday)
  (ann, bo, cy)
}
