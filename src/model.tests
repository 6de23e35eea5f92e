// Plays generated weeks on the real server, and compares each step with a slow and plain model.
import time
import server/scenarios { TestClient }
import ../share/dinner { Details }
import ./claims { use }
import ./dishes { cook, resize }
import ./households { founder }
import ./main { play }
import ./nights { seen_night }
import ./weeks { march, week_of }

const night_count = 5

type Night = Int where 0 <= it < night_count
type Few = Int where 0 <= it <= 4
type Keeps = Int where 1 <= it <= 4

type Step =
  | ask(from: Night, to: Night, portions: Few)
  | remake(night: Night, spare: Few, keeps: Keeps)
  | replace_dish(Night)

// `wanted` is by night. `lost` is what each night had claimed of a dish that this one replaced.
data Tub { spare: Int = 4, keeps: Int = 3, wanted: [Int; 5] = [0; 5], lost: [Int; 5] = [0; 5] }

// Hands portions out one at a time, and returns what each night gets.
fn Tub.hand_out(self, cooked: Night) -> [Int; 5] {
  var left = @spare, given = [0; 5]
  for night in 0..night_count {
    while cooked < night <= cooked + @keeps and left > 0 and given[night] < @wanted[night] {
      given[night] += 1
      left -= 1
    }
  }

  given
}

// Returns whether the step is allowed.
fn apply(edit tubs: List<Tub>, step: Step) -> Bool {
  match step {
    :ask(from, to, portions) => {
      var asked = tubs[from], fair = tubs[from].hand_out(from)
      asked.wanted[to] = portions
      asked.lost[to] = 0
      fair[to] = portions
      if portions > tubs[from].wanted[to] and asked.hand_out(from) != fair { return false }
      tubs[from] = asked
    }
    :remake(night, spare, keeps) => tubs[night] = Tub { ..tubs[night], spare, keeps }
    :replace_dish(night) => {
      var fresh = Tub {}
      for to in 0..night_count {
        fresh.lost[to] = tubs[night].lost[to] + tubs[night].wanted[to]
      }

      tubs[night] = fresh
    }
  }

  true
}

fn date(night: Night) -> time.Date { march(night + 1) }

fn send(ann: TestClient, step: Step) {
  match step {
    :ask(from, to, portions) => use(ann, date(from), date(to), portions)
    :remake(night, spare, keeps) => resize(ann, date(night), spare, keeps)
    :replace_dish(night) => {
      ann.send(Server.dishes.call_off(seen_night(ann, date(night))))
      ann.send(Server.dishes.add(date(night), Details { name: "Stew", spare: 4 }))
    }
  }
}

// Starting with rival claims gives the generated steps something to upset.
const opening: List<Step> = [:ask(0, 3, 2), :ask(0, 1, 2), :ask(1, 2, 1), :ask(1, 4, 2)]

test "the server agrees with the model after every step" (steps: List<Step>) with scenarios {
  set_time_limit(5m)
  play(() => {
    ann = founder("Ann")
    var tubs = List.filled(night_count, Tub {})
    for night in 0..night_count { cook(ann, date(night), "Stew", spare: 4) }

    for step in opening + steps {
      if apply(edit tubs, step) {
        send(ann, step)
      } else {
        expect send(ann, step) fails e and e.kind is :invalid
      }

      saved = week_of(ann).plan
      for night in 0..night_count {
        var missing = 0
        for from in 0..night_count {
          missing += tubs[from].lost[night]
            + tubs[from].wanted[night]
            - tubs[from].hand_out(from)[night]
        }

        day = date(night).day_number()
        expect saved.short_by(day) == missing
        expect saved.pot(day).unclaimed() == tubs[night].spare - tubs[night].hand_out(night).sum()
      }
    }
  })
}
