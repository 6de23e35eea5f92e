// Plays generated weeks on the real server, and compares each step with a slow and plain model.
import calls { Edit, Seen }
import time
import server/scenarios { TestClient, kill, start, wait }
import ../share/dinner { Details, Kind }
import ../share/move { Move }
import ../share/plan { Loss, Plan, Shortage, Transfer }
import ../share/pot { SomePortions }
import ../share/taking_out { TakingOut }
import ./dishes
import ./freezer
import ./helpers/dates { march }
import ./helpers/people { home_of, id_of, three_housemates }
import ./helpers/planning { call_off, calling_off, claiming, dropping, free, freeing }
import ./helpers/reading { seen_night, week_of }
import ./households
import ./housemates
import ./invitations
import ./main { play }
import ./moves
import ./news
import ./nights
import ./weeks

// The nights run from Friday 5 March to Sunday 21 March, so they're in three weeks.
const night_count = 17

fn date(night: Int) -> time.Date { march(night + 5) }

fn night_of(day: Int) -> Int { day - date(0).day_number() }

// ## Steps

type Person = ann | bo | cy
type Night = Int where 1 <= it <= 8
type AnyNight = Int where 0 <= it < night_count
type Age = Int where -1 <= it <= 8
type Few = Int where 0 <= it <= 4
type Some = Int where 1 <= it <= 3
type Keeps = Int where 1 <= it <= 7
type Days = Int where 1 <= it <= 3

// A night's own cook acts, unless `by` names someone. So most steps are allowed.
type Step =
  | ask(from: Night, age: Age, portions: Few, by: Person?)
  | remake(night: Night, spare: Few, keeps: Keeps, by: Person?)
  | add_dish(night: Night, spare: Few, keeps: Keeps, by: Person?)
  | call_off(night: Night, by: Person?)
  | volunteer(night: Night, by: Person)
  | hand_over(night: Night, to: Person, by: Person?)
  | free(night: Night, by: Person?)
  | move(night: Night, near: AnyNight, by: Person?)
  | move_again(near: AnyNight)
  | repeat_cooks(is_last_week: Bool)
  | leave(person: Person, is_removed: Bool)
  | join(Person)
  | promote(Person)
  | freeze(night: Night, portions: Some, by: Person)
  | put_back(night: Night, portions: Some, by: Person)
  | take_out(night: Night, portions: Some, by: Person)
  | ask_frozen(from: Night, age: Age, portions: Few, by: Person?)
  | do_without(pick: Few)
  | sleep(Days)
  | restart

// ## The model

type Verdict = done | forbidden | invalid | not_found

// `wanted` is by night. `lost` is what each night had claimed of each dish that was called off.
// `eaten` is what each night that has passed took out.
data Tub {
  has_dish: Bool = false,
  spare: Int = 0,
  keeps: Int = 0,
  wanted: [Int; night_count] = [0; night_count],
  lost: List<List<Int>> = List.filled(night_count, List<Int>()),
  eaten: Map<Int, Int> = Map(),
  remade_on: Int = 0,
  bag: Bag = Bag {},
}

// A dish's portions in the freezer. `held` is how many are in there now, and `frozen` how many went
// in and weren't put back. The model's nights end long before any use-by date.
data Bag {
  frozen: Int = 0,
  held: Int = 0,
  wanted: [Int; night_count] = [0; night_count],
  lost: List<List<Int>> = List.filled(night_count, List<Int>()),
  eaten: Map<Int, Int> = Map(),
  filled_on: Int = 0,
}

// Returns what each night has had from the bag, or would get from what's in it.
fn Bag.hand_out(self, cooked: Int) -> [Int; night_count] {
  var left = @held, given = [0; night_count]
  for night in cooked + 1..night_count {
    given[night] = @eaten.get(night) else 0
    while not @eaten.has(night) and left > 0 and given[night] < @wanted[night] {
      given[night] += 1
      left -= 1
    }
  }

  given
}

fn Bag.unclaimed(self, cooked: Int) -> Int {
  @held + @eaten.values().sum() - @hand_out(cooked).sum()
}

fn Tub.unclaimed(self, cooked: Int) -> Int { @spare - @bag.frozen - @hand_out(cooked).sum() }

// Hands portions out one at a time, and returns what each night gets.
fn Tub.hand_out(self, cooked: Int) -> [Int; night_count] {
  var left = @spare - @bag.frozen, given = [0; night_count]
  for night in 0..night_count {
    appetite = @eaten.get(night) else @wanted[night]
    while cooked < night <= cooked + @keeps and left > 0 and given[night] < appetite {
      given[night] += 1
      left -= 1
    }
  }

  given
}

fn Tub.called_off(self) -> Tub {
  var empty = Tub {}
  for night in 0..night_count {
    empty.lost[night] = (@lost[night] + [@wanted[night]]).filter(count => count > 0)
    empty.bag.lost[night] = (@bag.lost[night] + [@bag.wanted[night]]).filter(count => count > 0)
  }

  empty
}

data House {
  today: Int = 0,
  organizer: Person = :ann,
  residents: List<Person> = [:ann, :bo, :cy],
  cooks: Map<Int, Person> = Map(),
  tubs: List<Tub> = List.filled(night_count, Tub {}),
  last_moved_to: Int = 1,
}

fn House.actor(self, step: Step) -> Person {
  match step {
    :ask(from, age, _, by) | :ask_frozen(from, age, _, by) =>
      by else (@cooks.get(from + age) else @organizer)
    :remake(night, _, _, by)
      | :add_dish(night, _, _, by)
      | :call_off(night, by)
      | :hand_over(night, _, by)
      | :move(night, _, by)
      | :free(night, by) => by else (@cooks.get(night) else @organizer)
    :do_without(pick) if @lost_claim(pick) is some(lost) => @cooks[lost.to]
    :move_again(_) => @cooks.get(@last_moved_to) else @organizer
    :volunteer(_, person) | :join(person) | :leave(person, false) => person
    :freeze(_, _, person) | :put_back(_, _, person) | :take_out(_, _, person) => person
    else => @organizer
  }
}

// The nights that a step moves a dinner between. Most are taken, so it looks a little further for a
// free one.
fn House.journey(self, step: Step) -> (Int, Int) {
  (from, near) = match step {
    :move(night, near, _) => (Int(night), near)
    :move_again(near) => (@last_moved_to, near)
    else => panic("that isn't a move")
  }

  choices = List.filled_by(5, i => (near + i) % night_count)
  (from, choices.first_where(night => not @cooks.has(night)) else near)
}

// `place` counts a dinner's lost claims on one night, from the oldest on.
data Lost { from: Int, to: Int, place: Int, kind: Kind }

// One of the claims that the coming dinners have on called-off dishes, if there are any.
fn House.lost_claim(self, pick: Int) -> Lost? {
  var all = List<Lost>()
  for from, tub in @tubs {
    for to in @today..night_count {
      for place, _ in tub.lost[to] { all.push(Lost { from, to, place, kind: :fresh }) }
      for place, _ in tub.bag.lost[to] { all.push(Lost { from, to, place, kind: :frozen }) }
    }
  }

  if all.is_empty() { none } else { all[pick % all.size] }
}

// The night of the dish or the batch that a step is about.
fn House.dish_night(self, step: Step) -> Int? {
  match step {
    :ask(night, _, _, _) | :ask_frozen(night, _, _, _) => night
    :add_dish(night, _, _, _) | :remake(night, _, _, _) | :call_off(night, _) => night
    :freeze(night, _, _) | :put_back(night, _, _) | :take_out(night, _, _) => night
    :move(_, _, _) | :move_again(_) => @journey(step).0
    :do_without(pick) => @lost_claim(pick)?.from
    else => none
  }
}

// A step that's refused changes nothing.
fn House.apply(edit self, step: Step) -> Verdict {
  who = @actor(step)
  if not @residents.has(who) and step is not :join(_) { return :forbidden }

  match step {
    :ask(from, age, portions, _) => return @ask(who, from, from + age, portions)
    :remake(night, spare, keeps, _) => return @remake(who, night, spare, keeps)
    :add_dish(night, spare, keeps, _) => {
      if night < @today or @cooks.get(night) != who { return :forbidden }
      if @tubs[night].has_dish { return :invalid }
      @tubs[night] = Tub { ..@tubs[night], has_dish: true, spare, keeps }
    }
    :call_off(night, _) => {
      if night < @today or @cooks.get(night) != who { return :forbidden }
      if @tubs[night].bag.frozen > 0 { return :invalid }
      @tubs[night] = @tubs[night].called_off()
    }
    :volunteer(night, _) => {
      if night < @today or @cooks.has(night) { return :forbidden }
      @cooks[night] = who
    }
    :hand_over(night, to, _) => {
      if not @may_give(who, night) { return :forbidden }
      if not @residents.has(to) { return :not_found }
      @cooks[night] = to
    }
    :free(night, _) => {
      if not (@may_give(who, night) and @cooks.has(night)) { return :forbidden }
      if @tubs[night].bag.frozen > 0 { return :invalid }
      @free(night)
    }
    :move(_, _, _) | :move_again(_) => return @move(who, @journey(step).0, @journey(step).1)
    :repeat_cooks(is_last_week) => @repeat_cooks(monday(is_last_week))
    // The last person takes the plan with them, and then sets up afresh so that play can go on.
    :leave(_, false) if @residents.size == 1 => for night in 0..night_count { @free(night) }
    :leave(person, _) => return @leave(person)
    :join(person) => {
      if @residents.has(person) { return :invalid }
      @residents.push(person)
    }
    :promote(person) => {
      if not @residents.has(person) { return :not_found }
      @organizer = person
    }
    :freeze(night, portions, _) => return @freeze(night, portions)
    :put_back(night, portions, _) => return @put_back(night, portions)
    :take_out(night, portions, _) => {
      if portions > @tubs[night].bag.held { return :invalid }
      @tubs[night].bag.held -= portions
    }
    :ask_frozen(from, age, portions, _) => return @ask_frozen(who, from, from + age, portions)
    :do_without(pick) => {
      Lost { from, to, place, kind } = @lost_claim(pick) else return :done
      edit lost = if kind == :frozen { @tubs[from].bag.lost[to] } else { @tubs[from].lost[to] }
      _ = lost.remove(place)
    }
    :sleep(days) => for _ in 0..days { @have_dinner() }
    :restart => {}
  }

  :done
}

fn monday(is_last_week: Bool) -> Int {
  if is_last_week { 10 } else { 3 }
}

fn House.have_dinner(edit self) {
  tonight = @today
  for cooked, edit tub in @tubs {
    tub.eaten[tonight] = tub.hand_out(cooked).get(tonight) else 0
    thawed = tub.bag.hand_out(cooked).get(tonight) else 0
    tub.bag.eaten[tonight] = thawed
    tub.bag.held -= thawed
  }

  @today += 1
}

fn House.may_give(self, who: Person, night: Int) -> Bool {
  night >= @today and (who == @organizer or @cooks.get(night) == who)
}

fn House.ask(edit self, who: Person, from: Int, to: Int, portions: Int) -> Verdict {
  if to < @today or @cooks.get(to) != who { return :forbidden }

  var asked = @tubs[from], fair = @tubs[from].hand_out(from)
  asked.wanted[to] = portions
  if portions > 0 { asked.lost[to] = [] }
  fair[to] = portions
  if portions > @tubs[from].wanted[to] and asked.hand_out(from) != fair { return :invalid }
  @tubs[from] = asked
  :done
}

fn House.ask_frozen(edit self, who: Person, from: Int, to: Int, portions: Int) -> Verdict {
  if to < @today or @cooks.get(to) != who { return :forbidden }

  var asked = @tubs[from].bag, fair = @tubs[from].bag.hand_out(from)
  asked.wanted[to] = portions
  if portions > 0 { asked.lost[to] = [] }
  fair[to] = portions
  if portions > @tubs[from].bag.wanted[to] and asked.hand_out(from) != fair { return :invalid }
  @tubs[from].bag = asked
  :done
}

fn House.freeze(edit self, night: Int, portions: Int) -> Verdict {
  today = @today
  edit tub = @tubs[night]
  if today < night or today > night + tub.keeps or portions > tub.unclaimed(night) {
    return :invalid
  }

  tub.bag.frozen += portions
  tub.bag.held += portions
  tub.bag.filled_on = today
  :done
}

fn House.put_back(edit self, night: Int, portions: Int) -> Verdict {
  today = @today
  edit tub = @tubs[night]
  if today > night + tub.keeps or portions > tub.bag.unclaimed(night) { return :invalid }
  tub.bag.frozen -= portions
  tub.bag.held -= portions
  tub.remade_on = today
  :done
}

fn House.remake(edit self, who: Person, night: Int, spare: Int, keeps: Int) -> Verdict {
  if not @tubs[night].has_dish { return :invalid }
  cook = @cooks.get(night) else return :forbidden
  keeper = if night < @today and not @residents.has(cook) { @organizer } else { cook }
  if who != keeper { return :forbidden }
  if @tubs[night].spare == spare and @tubs[night].keeps == keeps { return :done }

  if spare < @tubs[night].bag.frozen { return :invalid }

  remade = Tub { ..@tubs[night], spare, keeps, remade_on: @today }
  for past in 0..min(@today, night_count) {
    if remade.hand_out(night)[past] < @tubs[night].hand_out(night)[past] { return :invalid }
  }

  @tubs[night] = remade
  :done
}

fn House.free(edit self, night: Int) {
  _ = @cooks.swap_remove(night)
  @tubs[night] = @tubs[night].called_off()
  for edit tub in @tubs {
    tub.wanted[night] = 0
    tub.lost[night] = []
    tub.bag.wanted[night] = 0
    tub.bag.lost[night] = []
  }
}

fn House.move(edit self, who: Person, from: Int, to: Int) -> Verdict {
  if from < @today or @cooks.get(from) != who { return :forbidden }
  if @tubs[from].bag.frozen > 0 or to == from { return :invalid }
  if to < @today or @cooks.has(to) { return :forbidden }

  _ = @cooks.swap_remove(from)
  @cooks[to] = who
  @last_moved_to = to
  for edit tub in @tubs {
    tub.wanted.swap(from, to)
    tub.lost.swap(from, to)
    tub.bag.wanted.swap(from, to)
    tub.bag.lost.swap(from, to)
  }

  // The dish takes the coming dinners' claims with it. What was lost on either night stays there.
  var left = copy @tubs[from]
  @tubs[to] = Tub { ..@tubs[to], has_dish: left.has_dish, spare: left.spare, keeps: left.keeps }
  for night in @today..night_count {
    @tubs[to].wanted[night] = replace(edit left.wanted[night], 0)
    @tubs[to].bag.wanted[night] = replace(edit left.bag.wanted[night], 0)
  }

  @tubs[from] = left.called_off()
  :done
}

fn House.repeat_cooks(edit self, first: Int) {
  for night in max(first, @today)..first + 7 {
    cook = @cooks.get(night - 7) else continue
    if @residents.has(cook) and not @cooks.has(night) { @cooks[night] = cook }
  }
}

fn House.leave(edit self, person: Person) -> Verdict {
  if not @residents.has(person) { return :not_found }
  if person == @organizer { return :invalid }

  @residents.retain(other => other != person)
  for night in @today..night_count {
    if @cooks.get(night) != person { continue }
    has_food = @tubs[night].has_dish or @arrows().any(arrow => arrow.to == night)
    if night == @today and has_food { @cooks[night] = @organizer } else { @free(night) }
  }

  :done
}

data Arrow {
  from: Int,
  to: Int,
  wanted: Int,
  served: Int,
  shortage: Shortage?,
  kind: Kind = :fresh,
}

fn House.arrows(self) -> List<Arrow> {
  var arrows = List<Arrow>()
  for from, tub in @tubs {
    for to, served in tub.hand_out(from) {
      wanted = tub.wanted[to] + tub.lost[to].sum()
      shortage: Shortage? = if served == wanted {
        none
      } else if to <= from and (to < @today or tub.lost[to].is_empty()) {
        :too_early
      } else if not tub.lost[to].is_empty() {
        :called_off
      } else if to > from + tub.keeps {
        :too_old
      } else if to < tub.remade_on {
        :missed
      } else {
        :too_few
      }

      if wanted > 0 { arrows.push(Arrow { from, to, wanted, served, shortage }) }
    }
  }

  for from, tub in @tubs {
    for to, served in tub.bag.hand_out(from) {
      wanted = tub.bag.wanted[to] + tub.bag.lost[to].sum()
      cause: Shortage = if to <= from and (to < @today or tub.bag.lost[to].is_empty()) {
        :too_early
      } else if not tub.bag.lost[to].is_empty() {
        :called_off
      } else if to < tub.bag.filled_on {
        :missed
      } else {
        :too_few
      }

      shortage = if served < wanted { some(cause) } else { none }
      if wanted > 0 {
        arrows.push(Arrow { from, to, wanted, served, shortage, kind: :frozen })
      }
    }
  }

  arrows
}

// ## The server

// Both lists are in the order of `Person`.
data Accounts { clients: List<TestClient>, ids: List<Text> }

// The calls are made from the organizer's view of the plan, so someone who has left can try too.
fn Accounts.send(self, house: House, step: Step) {
  (actor, host) = (@clients[Int(house.actor(step))], @clients[Int(house.organizer)])
  home = home_of(host)
  match step {
    :ask(from, age, portions, _) => { actor.send(asking(host, from, from + age, portions, :fresh)) }
    :remake(night, spare, keeps, _) => {
      typed = Details { name: "Stew", spare, keeps }
      was = week_of(host, date(night)).plan.dish(date(night).day_number())?.details else typed
      _ = actor.send(
        Server.dishes.change(home, date(night), dish_id(host, night), Edit.of(was, typed))
      )
    }
    :add_dish(night, spare, keeps, _) => {
      actor.send(Server.dishes.add(home, date(night), Details { name: "Stew", spare, keeps }))
    }
    :call_off(night, _) => actor.send(calling_off(host, date(night)))
    :volunteer(night, _) => actor.send(Server.nights.volunteer(home, date(night)))
    :hand_over(night, to, _) => {
      actor.send(Server.nights.assign(home, seen_night(host, date(night)), @ids[Int(to)]))
    }
    :free(night, _) => actor.send(freeing(host, date(night)))
    // The server only accepts this if it agrees with the model about who would be shorter.
    :move(_, _, _) | :move_again(_) => {
      (from, to) = house.journey(step)
      losses = changes_by_move(house, step)
        .filter(((_, was, count)) => count > was)
        .map(((it, _, count)) => Loss { day: date(it).day_number(), short_by: count })
      shown = week_of(host, date(from)).plan.dish(date(from).day_number())?.id
      actor.send(Server.moves.move(home, Seen.of(Move {
        from: date(from),
        to: date(to),
        dish_id: shown,
        losses,
      })))
    }
    :repeat_cooks(is_last) =>
      _ = actor.send(Server.nights.repeat_cooks(home, date(monday(is_last))))
    :leave(person, true) => actor.send(Server.housemates.remove(home, @ids[Int(person)]))
    :leave(_, false) => {
      actor.send(Server.housemates.leave(home, deletes_plan: house.residents.size == 1))
      if house.residents.size == 1 { actor.send(Server.households.set_up("Another house")) }
    }
    :join(_) => actor.send(Server.invitations.accept(host.send(Server.invitations.code())))
    :promote(person) => actor.send(Server.housemates.make_organizer(home, @ids[Int(person)]))
    :freeze(night, portions, _) => {
      actor.send(Server.freezer.freeze(home, date(night), dish_id(host, night), portions))
    }
    :put_back(night, portions, _) => {
      actor.send(Server.freezer.put_back(home, date(night), dish_id(host, night), portions))
    }
    // The server only accepts this if it agrees with the model about who would be short.
    :take_out(night, portions, _) => {
      var after = copy house
      _ = after.apply(step)
      losses = changes(house, after)
        .map(((it, count)) => Loss { day: date(it).day_number(), short_by: count })
      asked = TakingOut { date: date(night), dish_id: dish_id(host, night), portions, losses }
      actor.send(Server.freezer.take_out(home, Seen.of(asked)))
    }
    :ask_frozen(from, age, portions, _) => {
      actor.send(asking(host, from, from + age, portions, :frozen))
    }
    :do_without(pick) => {
      Lost { from, to, place, kind } = house.lost_claim(pick) else return
      (shown, day) = (week_of(host, date(to)).plan, date(to).day_number())
      claims = shown.transfers_to(kind, day)
      listed = claims.filter(it => night_of(it.from) == from)
      actor.send(dropping(host, date(from), date(to), kind, listed[place].dish_id))
    }
    :sleep(days) => wait(24h * days)
    :restart => {
      kill()
      start([])
    }
  }
}

// To ask for 0 is to do without the dish that has that night now.
fn asking(host: TestClient, from: Int, to: Int, portions: Few, kind: Kind) -> calls.ExportCall<()> {
  count = SomePortions.of(portions)
    else return dropping(host, date(from), date(to), kind, dish_id(host, from))
  claiming(host, date(from), date(to), count, kind)
}

fn dish_id(host: TestClient, night: Int) -> Text {
  week_of(host, date(night)).plan.dish(date(night).day_number())?.id else ""
}

fn Accounts.play_step(self, edit house: House, step: Step) {
  // By now every night has passed, and much more sleep would end the sessions.
  if step is :sleep(_) and house.today >= night_count { return }

  before = copy house
  verdict = house.apply(step)
  if verdict == :done {
    old_news = @news(before)
    @send(before, step)
    for item in @news(house) {
      if not old_news.has(item) { expect_full_dates(item, before.dish_night(step)) }
    }

    if house.residents.size < before.residents.size { @expect_news_of_leaving(before, house) }
    if step is :freeze(_, _, _) | :put_back(_, _, _) | :take_out(_, _, _) {
      @expect_dated_news(house, changes(before, house))
    }

    if step is :remake(_, _, _, _) | :call_off(_, _) and not changes(before, house).is_empty() {
      @expect_dated_news(house, changes(before, house))
    }

    if step is :move(_, _, _) | :move_again(_) {
      @expect_dated_news(house, changes_by_move(before, step).map(it => (it.0, it.2)))
    }
  } else {
    expect @send(before, step) fails e and e.kind.name == verdict.name
  }
}

// The model adds up a dinner's claims on one night, and gives the oldest one's reason. Like the
// page, it doesn't say what became of a dish that was too late for a passed dinner.
fn as_arrow(shown: Plan, newest: Transfer, today: Int) -> Arrow {
  Transfer { kind, from, to, served, .. } = newest
  claims = shown.transfers_to(kind, to).filter(it => it.from == from)
  expect claims.last() == newest and claims.sum(it => it.served) == served
  wanted = claims.sum(it => it.wanted)
  shortage = if to < today and to <= from { some(Shortage.too_early) } else { claims[0].shortage }
  Arrow { from: night_of(from), to: night_of(to), wanted, served, shortage, kind }
}

fn missing(arrows: [Arrow], night: Int) -> Int {
  arrows.filter(arrow => arrow.to == night).sum(arrow => arrow.wanted - arrow.served)
}

// Each night whose shortage differs, with what that now is.
fn changes(before: House, after: House) -> List<(Int, Int)> {
  (old_arrows, new_arrows) = (before.arrows(), after.arrows())
  List
    .filled_by(night_count, night => (night, missing(new_arrows, night)))
    .filter(((night, count)) => count != missing(old_arrows, night))
}

// Each night whose dinner's shortage differs after a move, with what that was and what it now is.
fn changes_by_move(before: House, step: Step) -> List<(Int, Int, Int)> {
  var after = copy before
  _ = after.apply(step)
  ((from, to), old_arrows, new_arrows) = (before.journey(step), before.arrows(), after.arrows())
  List
    .filled_by(night_count, night => {
      (
        night,
        missing(old_arrows, if night == to { from } else { night }),
        missing(new_arrows, night),
      )
    })
    .filter(((night, was, count)) => night != from and was != count)
}

// The middle week's page may draw any of the nights, so its plan has to be right about them all.
fn Accounts.expect_same_week(self, house: House) {
  (week, arrows) = (week_of(@clients[Int(house.organizer)], date(3)), house.arrows())
  expect night_of(week.today) == house.today
  expect week.people.map(person => (person.id, person.is_organizer))
    == house.residents.sorted_by(it => Int(it)).map(it => (@ids[Int(it)], it == house.organizer))

  for night, tub in house.tubs {
    day = date(night).day_number()
    expect week.plan.dinners.get(day)?.cook_id == house.cooks.get(night).map(it => @ids[Int(it)])
    arriving = week.plan.all_transfers_to(day).filter(it => it.newer_claims == 0)
    leaving = week.plan.transfers_from(:fresh, day) + week.plan.transfers_from(:frozen, day)
    expect arriving.map(it => as_arrow(week.plan, it, week.today))
      == arrows.filter(it => it.to == night)
    expect leaving.map(it => as_arrow(week.plan, it, week.today)) == arrows.filter(it => {
      it.from == night and night < it.to and (it.kind == :frozen or it.to <= night + 7)
    })

    expect week.plan.short_by(day) == missing(arrows, night)
    expect week.plan.pot(day).unclaimed() == tub.unclaimed(night)
    expect week.plan.batch(day).frozen == tub.bag.frozen
    expect week.plan.in_freezer(day, week.today) == tub.bag.held
    expect week.plan.unclaimed_in_batch(day) == tub.bag.unclaimed(night)
  }
}

fn Accounts.expect_same_alerts(self, house: House) {
  arrows = house.arrows()
  for person in Person.all {
    expected = List
      .filled_by(night_count, night => (night, missing(arrows, night)))
      .filter(
        ((night, count)) => night >= house.today and house.cooks.get(night) == person and count > 0
      )
    alerts = @clients[Int(person)].send(Server.weeks.my_short_dinners())
    expect alerts.map(it => (night_of(it.day), it.short_by)) == expected
  }
}

fn Accounts.news(self, house: House) -> List<news.Item> {
  @clients[Int(house.organizer)].send(Server.news.latest())
}

// Every day has its weekday, day and month, and every dish has its own night.
fn expect_full_dates(item: news.Item, dish_night: Int?) {
  var rest = ([item.headline] + item.consequences).join(" ")
  if dish_night is some(night) {
    for word in ["from", "for"] { rest = rest.replace("Stew {word} {in_words(night)}", "") }
  }

  for night in 0..night_count { rest = rest.replace(in_words(night), "") }
  for part in ["Stew", "day", "March"] { expect not rest.contains(part) }
}

// A night that was freed has no claims, so it isn't missing anything.
fn Accounts.expect_news_of_leaving(self, before: House, after: House) {
  var expected = List<Text>()
  for night in 0..night_count {
    count = missing(after.arrows(), night)
    if count > missing(before.arrows(), night) {
      expected.push("{in_words(night)} is now {count} short")
    }
  }

  expect @news(after)[0].consequences == expected
}

fn Accounts.expect_dated_news(self, after: House, changed: [(Int, Int)]) {
  expected = changed.map(((night, count)) => {
    if count == 0 { return Text("{in_words(night)} is no longer short") }
    Text("{in_words(night)} is now {count} short")
  })

  expect @news(after)[0].consequences == expected
}

fn in_words(night: Int) -> Text {
  weekdays = ["Friday", "Saturday", "Sunday", "Monday", "Tuesday", "Wednesday", "Thursday"]
  "{weekdays[night % 7]} {date(night).day} March"
}

// Starting with rival claims gives the generated steps something to upset.
fn opening() -> List<Step> {
  var steps = List<Step>()
  for night in 1..=8 {
    steps.push(:volunteer(night, Person.all[night % 3]))
    steps.push(:add_dish(night, 4, if night % 2 == 1 { 7 } else { 3 }, none))
  }

  steps.push(:repeat_cooks(true))
  for (from, age, portions) in [
    (1, 7, 1), (1, 3, 1), (1, 1, 2), (2, 1, 1), (2, 3, 2), (3, 7, 2), (7, 1, 1), (8, 2, 2),
  ] {
    steps.push(:ask(from, age, portions, none))
  }

  steps
}

fn compare_with_model(steps: [Step]) {
  play(() => {
    (ann, bo, cy) = three_housemates()
    clients: List<TestClient> = [ann, bo, cy]
    accounts = Accounts { ids: clients.map(id_of), clients }
    wait(96h)

    var house = House {}
    for step in opening() { accounts.play_step(edit house, step) }
    expect house.arrows().size == 8

    for step in steps {
      accounts.play_step(edit house, step)
      accounts.expect_same_week(house)
      accounts.expect_same_alerts(house)
    }
  })
}

// Each round has a claim and an edit, which would otherwise be rare among so many kinds of step.
data Round { other: Step, ask: (Night, Age, Few), remake: (Night, Few, Keeps) }

fn Round.steps(self) -> List<Step> {
  [@other, :ask(@ask.0, @ask.1, @ask.2, none), :remake(@remake.0, @remake.1, @remake.2, none)]
}

test "the server agrees with the model after every step" (steps: List<Step>) with scenarios {
  set_time_limit(5m)
  compare_with_model(steps)
}

test "the server agrees with the model while cooks vie for portions" (rounds: [Round; 10])
    with scenarios {
  set_time_limit(5m)
  compare_with_model(rounds.flat_map(round => round.steps()))
}

// The dish on night 1 is claimed for nights 2, 4 and 8, so some of those pass while they're short.
test "the server agrees with the model while a dish is corrected each day" (
  corrections: [(Few, Keeps); 10],
) with scenarios {
  set_time_limit(5m)
  var steps = List<Step>()
  for (spare, keeps) in corrections { steps.extend([:remake(1, spare, keeps, none), :sleep(1)]) }
  compare_with_model(steps)
}

// Most nights have a dish or a claim, and Bo or Cy cooks two in three.
test "the server agrees with the model whichever night its cooks leave on" (
  earlier: Round,
  night: Night,
  is_removed: Bool,
  later: [Round; 2],
) with scenarios {
  set_time_limit(5m)
  var steps = earlier.steps() + List.filled(night, Step.sleep(1))
  steps.extend([:leave(:bo, is_removed), :leave(:cy, not is_removed)])
  compare_with_model(steps + later.flat_map(round => round.steps()))
}

// Nights 1 to 3 have passed, and each had a different cook.
test "the server agrees with the model about who corrects a dish, as people come and go" (
  corrections: [(Few, Keeps); 7],
) with scenarios {
  set_time_limit(5m)
  turns: List<Step> = [
    :sleep(1), :leave(:bo, false), :promote(:cy), :leave(:ann, true), :join(:bo),
    :promote(:bo), :join(:ann),
  ]

  var steps: List<Step> = [:sleep(3)]
  for i, (spare, keeps) in corrections {
    steps.push(turns[i])
    for person in Person.all {
      for night in 1..=3 { steps.push(:remake(night, spare, keeps, person)) }
    }
  }

  compare_with_model(steps)
}

test "the server agrees with the model as nights pass and everyone leaves" with scenarios {
  compare_with_model([
    :remake(1, 2, 7, none), :sleep(3), :remake(1, 1, 7, none), :remake(1, 4, 3, none),
    :ask(1, 1, 0, none), :free(2, :ann), :hand_over(4, :cy, none), :leave(:cy, true),
    :remake(2, 4, 4, none), :join(:cy), :remake(2, 4, 4, none), :restart, :promote(:bo),
    :leave(:cy, false), :leave(:ann, false), :leave(:bo, false),
  ])
}

// Each round changes the batch of night 3, whose dish keeps for a week, and may let a night pass.
data FreezerRound {
  freeze: Some,
  ask_frozen: (Age, Few),
  put_back: Some?,
  take_out: Some?,
  spare: Few?,
  other: Step?,
  sleeps: Bool,
}

fn FreezerRound.steps(self) -> List<Step> {
  var steps: List<Step> = [
    :freeze(3, @freeze, :bo),
    :ask_frozen(3, @ask_frozen.0, @ask_frozen.1, none),
  ]
  if @spare is some(spare) { steps.push(:remake(3, spare, 7, none)) }
  if @take_out is some(portions) { steps.push(:take_out(3, portions, :cy)) }
  if @sleeps { steps.push(:sleep(1)) }
  if @put_back is some(portions) { steps.push(:put_back(3, portions, :ann)) }
  if @other is some(step) { steps.push(step) }
  steps
}

// Night 3 leaves 4. Two are frozen and claimed for nights 4 and 8, and two are fresh for night 10.
const frozen_opening: List<Step> = [
  :sleep(3), :freeze(3, 2, :cy), :ask_frozen(3, 5, 1, none), :ask_frozen(3, 1, 1, none),
]

test "the server agrees with the model as portions go in and out of the freezer" (
  rounds: [FreezerRound; 8],
) with scenarios {
  set_time_limit(5m)
  compare_with_model(frozen_opening + rounds.flat_map(round => round.steps()))
}

test "the server agrees with the model as dinners pass while the freezer has too few"
    with scenarios {
  compare_with_model(
    frozen_opening + [
      :take_out(3, 2, :bo), :sleep(2), :ask(3, 7, 0, none), :freeze(3, 2, :bo),
      :put_back(3, 1, :cy),
      :ask(3, 2, 1, none), :remake(3, 3, 7, none), :sleep(1), :ask_frozen(3, 5, 0, none),
      :put_back(3, 1, :ann), :freeze(3, 1, :ann), :ask_frozen(3, 4, 1, none), :sleep(1),
      :leave(:bo, false), :take_out(3, 1, :bo), :restart, :sleep(1), :take_out(3, 1, :cy),
    ]
  )
}

// Each round moves a dinner, often twice, and may first free a night that others have claimed from.
data MoveRound {
  free: Night?,
  move: (Night, AnyNight),
  again: AnyNight?,
  ask: (Night, Age, Few),
  do_without: Few?,
  other: Step?,
  sleeps: Bool,
}

fn MoveRound.steps(self) -> List<Step> {
  var steps = List<Step>()
  if @free is some(night) { steps.push(:free(night, none)) }
  steps.extend([:move(@move.0, @move.1, none), :ask(@ask.0, @ask.1, @ask.2, none)])
  if @sleeps { steps.push(:sleep(1)) }
  if @again is some(near) { steps.push(:move_again(near)) }
  if @do_without is some(pick) { steps.push(:do_without(pick)) }
  if @other is some(step) { steps.push(step) }
  steps
}

test "the server agrees with the model as dinners move" (uses_freezer: Bool, rounds: [MoveRound; 6])
    with scenarios {
  set_time_limit(5m)
  first: List<Step> = if uses_freezer { frozen_opening } else { [] }
  compare_with_model(first + rounds.flat_map(round => round.steps()))
}

// Night 8 claims from nights 1 and 7, and night 4 from night 1.
test "the server agrees with the model as a dish moves over lost claims, and past its own"
    with scenarios {
  compare_with_model([
    :free(7, none), :move(1, 7, none), :move_again(1), :move(1, 7, none), :sleep(3), :sleep(2),
    :move_again(9), :move(8, 7, none), :move_again(16), :restart, :free(5, none), :move(6, 5, none),
    :ask(7, 3, 0, none), :leave(:bo, false),
  ])
}

test "the server agrees with the model as a cook does without one of a night's lost dishes"
    with scenarios {
  compare_with_model([
    :free(7, none), :move(1, 7, none), :call_off(7, none), :do_without(each(0, 1, 2, 3)), :restart,
    :do_without(0), :do_without(0), :do_without(0),
  ])
}
