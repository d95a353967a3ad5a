// Compares generated statements with a plain model of the rules, which shares no code with the
// library. The model counts days of November, whole kilometers and millimeters, and centavos.

import random
import /src/cover { Cover, CoverError, Payment }
import /src/leg { Kilometers, Speed }
import /src/money { Pesos }
import /src/rain { Rainfall }
import /src/samples { declared, fix_at, november, november_days, readings }
import /src/season { NamedTrack, Season }
import /src/terms { Terms }
import /typhoon { Statement }

// Some shares are in two triggers, so that an event often meets exactly as large a share.
const text = """
  season 2027-11-02 to 2027-11-24
  market Plaza
    at 0 km east 0 km north
    gauge Main
    backup Spare
  rain trigger Long
    wait 2 days
    total 3 days
    pay 20% at 200 mm
    pay 45% at 350 mm
  storm trigger Wind
    wait 1 day
    pay 45% within 40 km at 150 km/h
    pay 10% within 60 km at 100 km/h
  rain trigger Short
    total 1 day
    pay 10% at 150 mm
  """

const plaza = Terms.compile(text) catch e { panic("{e.message}") }

fn rounding_plaza(pesos: Int) -> Terms {
  Terms.compile(text.replace("market", "round up to {pesos} pesos\nmarket"))
}

type Span { first: Int, last: Int }

fn Span.days(self) -> List<Int> { List.filled_by(@last - @first + 1, i => @first + i) }
fn Span.meets(self, other: Span) -> Bool { @days().any(day => other.days().has(day)) }

// A storm that stands still, from noon on its first day to noon on its last.
type Gale { name: Text, span: Span, km: Int, wind: Int }
type Plan { id: Text, span: Span, gales: List<Gale> }
type Paid { id: Text, span: Span, centavos: Int }

type World {
  gales: List<Gale> = [],
  plans: List<Plan> = [],  // By date.
  main: List<Int?> = [],
  spare: List<Int?> = [],
  paid: List<Paid> = [],
  amount: Int,
  joined: Int,
  step: Int = 1,
}

fn World.draw(edit rng: random.Rng) -> World {
  joined = 1 + rng.below(if rng.below(4) == 0 { 25 } else { 3 })
  var world = World { amount: rng.below(100_000), joined }
  wetness = 2 + rng.below(4)
  for _ in 0..30 {
    world.main.push(if rng.below(4) == 0 { none } else { 50 * rng.below(wetness) })
    world.spare.push(if rng.below(3) == 0 { none } else { 50 * rng.below(wetness) })
  }

  var first = 1 + rng.below(4)
  for n in 0..rng.below(7) {
    if first > 26 { break }
    last = first + rng.below(4)
    world.plans.push(Plan { id: "E{n}", span: Span { first, last }, gales: [] })
    first = last + 1 + rng.below(3)
  }

  for n in 0..rng.below(8) {
    owner = rng.below(world.plans.size + 1)
    day = (world.plans.get(owner)?.span.first else (1 + rng.below(25))) + rng.below(3)
    span = Span { first: day, last: day + rng.below(2) }
    gale = Gale { name: "S{n}", span, km: 20 + 20 * rng.below(4), wind: 50 + 50 * rng.below(3) }
    world.gales.push(gale)
    if edit world.plans.get(owner) is some(plan) {
      plan.gales.insert(rng.below(plan.gales.size + 1), gale)
    }
  }

  // Most payments agree with their event, and the rest have some other id.
  for plan in copy world.plans {
    if rng.below(3) > 0 { continue }
    id = if rng.below(3) == 0 { "E{rng.below(8)}" } else { plan.id }
    world.paid.push(Paid { id, span: plan.span, centavos: 5000 * rng.below(3) })
  }

  world
}

fn World.season(self, edit rng: random.Rng) -> Season {
  storms = @gales.map(gale => NamedTrack {
    name: gale.name,
    fixes: gale.span.days().map(day => fix_at(day, 12, 0, Kilometers(gale.km), Speed(gale.wind))),
  })

  var rain = readings("Main", 1, @main.map(day => day.map(mm => Rainfall(mm))))
    + readings("Spare", 1, @spare.map(day => day.map(mm => Rainfall(mm))))
  var events = @plans.map(plan => {
    declared(plan.id, plan.span.first, plan.span.last, plan.gales.map(gale => gale.name))
  })

  rng.shuffle(edit rain)
  rng.shuffle(edit events)
  Season(storms, rain, events)
}

fn World.cover(self) -> Cover {
  payments = @paid.map(paid => Payment {
    event: paid.id,
    days: november_days(paid.span.first, paid.span.last),
    amount: Pesos.units(paid.centavos),
  })

  Cover { market: "Plaza", amount: Pesos.units(@amount), starts: november(@joined), payments }
}

fn World.covered(self, span: Span, wait: Int) -> List<Int> {
  span.days().filter(day => max(2, @joined + wait) <= day <= 24)
}

fn World.rain(self, day: Int) -> Int? { @main[day - 1] else @spare[day - 1] }

fn Gale.percent(self) -> Int {
  if @km <= 40 and @wind >= 150 { 45 } else if @km <= 60 and @wind >= 100 { 10 } else { 0 }
}

table Rule | title: Str | wait: Int | length: Int | top: Int {
  long     | "Long"     | 2         | 3           | 45
  short    | "Short"    | 0         | 1           | 10
}

fn Rule.percent(self, mm: Int) -> Int {
  match self {
    :long => if mm >= 350 { 45 } else if mm >= 200 { 20 } else { 0 }
    :short => if mm >= 150 { 10 } else { 0 }
  }
}

type Shower { span: Span, mm: Int, percent: Int }

fn World.showers(self, span: Span, rule: Rule) -> List<Shower> {
  days = @covered(span, rule.wait)
  if days.is_empty() { return [] }
  size = min(rule.length, days.size)
  List.filled_by(days.size - size + 1, start => {
    run = Span { first: days[start], last: days[start] + size - 1 }
    mm = run.days().sum(day => @rain(day) else 0)
    Shower { span: run, mm, percent: rule.percent(mm) }
  })
}

fn World.is_wholly_refused(self) -> Bool {
  @paid.sum(paid => paid.centavos) > @amount
    or @paid.any(paid => paid.centavos > 0 and not paid.span.meets(Span { first: 2, last: 24 }))
}

fn World.is_refused(self, plan: Plan) -> Bool {
  @paid.any(listed => if listed.id == plan.id {
    listed.centavos > 0 and not listed.span.meets(plan.span)
  } else {
    listed.span.meets(plan.span) and @paid.any(paid => paid.id == listed.id and paid.centavos > 0)
  })
}

fn World.worst_gale(self, plan: Plan) -> Gale? {
  measured = plan.gales.filter(gale => @covered(plan.span, 1).any(day => gale.span.days().has(day)))
  measured.sorted_by(gale => (-gale.percent(), gale.km)).first()
}

fn World.met(self, plan: Plan) -> Int {
  if @is_refused(plan) { return 0 }
  var percent = @worst_gale(plan)?.percent() else 0
  for rule in Rule.all {
    for shower in @showers(plan.span, rule) { percent = max(percent, shower.percent) }
  }

  percent
}

fn World.possible(self, plan: Plan) -> Int {
  open = Rule.all.filter(rule => @covered(plan.span, rule.wait).any(day => @rain(day) is none))
  max(@met(plan), open.map(rule => rule.top).max() else 0)
}

fn World.overlooked_rain(self, rule: Rule) -> List<Text> {
  var spells = List<List<Shower>>()
  for shower in @showers(Span { first: 1, last: 30 }, rule) {
    is_shown = @plans.any(plan => plan.span.meets(shower.span) and @met(plan) >= shower.percent)
    if shower.percent == 0 or is_shown { continue }
    match spells.find_where(spell => spell.any(other => other.span.meets(shower.span))) {
      some(at) => spells[at].push(shower)
      none => spells.push([shower])
    }
  }

  spells.map(spell => {
    worst = spell.sorted_by(shower => (-shower.mm, shower.span.first))[0]
    "{rule.title} {worst.percent}%: {worst.span.first} to {worst.span.last}, {worst.mm}"
  })
}

fn World.overlooked_wind(self) -> List<Text> {
  @gales
    .filter(gale => gale.percent() > 0 and not @covered(gale.span, 1).is_empty())
    .filter(gale => not @plans.any(plan => plan.gales.has(gale) and @met(plan) >= gale.percent()))
    .map(gale => "Wind {gale.percent()}%: {gale.name}, {gale.km}")
}

fn World.rounded(self, centavos: Int) -> Int { (centavos + @step - 1) / @step * @step }

fn World.worth(self, percent: Int) -> Int { @rounded(@amount * percent / 100) }

fn World.lines(self) -> List<Text> {
  var lines = List<Text>(), payments = List<Text>()
  var left = @amount - @paid.sum(paid => paid.centavos), total = 0, undecided = 0
  for plan in @plans {
    if @is_refused(plan) {
      lines.push("{plan.id} refused")
      continue
    }

    before = @paid.filter(paid => paid.id == plan.id).sum(paid => paid.centavos)
    earned = @worth(@met(plan))
    due = (earned - before).clamp(0, left)
    open = (@worth(@possible(plan)) - before).clamp(0, left) - due
    left -= due
    total += due
    undecided += open
    lines.push("{plan.id} {[due, earned, open, left]} {@worst_gale(plan)?.name else "calm"}")
    if due > 0 {
      payments.push("record {plan.id} {plan.span.first} to {plan.span.last}, {due}")
    }
  }

  lines.push("in all {[total, left, min(undecided, left)]}")
  lines + payments + @overlooked_rain(:long) + @overlooked_wind() + @overlooked_rain(:short)
}

fn Statement.lines(self) -> List<Text> {
  var lines = @entries.map(entry => {
    :settled(it) = entry.verdict else return "{entry.event} refused"
    amounts = [it.payout.units, it.earned.units, it.undecided.units, it.cover_left.units]
    "{entry.event} {amounts} {it.findings[1].outcome.storm else "calm"}"
  })

  lines.push("in all {[@total.units, @cover_left.units, @undecided.units]}")
  for paid in @payments {
    lines.push(
      "record {paid.event} {paid.days.first.day} to {paid.days.last.day}, {paid.amount.units}"
    )
  }

  for item in @overlooked {
    weather = match (item.measurement, item.storm, item.days) {
      (:storm(seen), some(name), none) => "{name}, {seen.distance.units / 1000}"
      (:rain(seen), none, some(run)) => "{run.first.day} to {run.last.day}, {seen.rain.units / 100}"
      else => panic("a storm has a name, and a run has days")
    }

    lines.push("{item.trigger} {item.tier.share.units / 100}%: {weather}")
  }

  lines
}

// Expects the world's statement to say what the model does, to stay within the cover, and to pay
// nothing once it's recorded. Returns its total, or none if the cover was rightly refused.
fn World.checked_total(self, terms: Terms, season: Season) -> Pesos? {
  var cover = @cover()
  if @is_wholly_refused() {
    expect Statement(terms, season, cover) fails CoverError { .. }
    return none
  }

  statement = Statement(terms, season, cover)
  expect statement.lines() == @lines()
  cover.payments += statement.payments
  expect cover.payments.sum(payment => payment.amount.units) <= @amount
  expect Statement(terms, season, cover).total == 0
  statement.total
}

test "a statement says what the model does, and pays nothing once it's recorded" (seed: u64) {
  var rng = random.new(seed)
  for _ in 0..10 {
    world = World.draw(edit rng)
    _ = world.checked_total(plaza, world.season(edit rng))
  }
}

test "a rounded statement says what the model does, and is between the plain one and the cover" (
  seed: u64,
) {
  var rng = random.new(seed)
  for _ in 0..10 {
    pesos = 1 + rng.below(if rng.below(4) == 0 { 1000 } else { 50 })
    world = World { ..World.draw(edit rng), step: 100 * pesos }
    season = world.season(edit rng)
    total = world.checked_total(rounding_plaza(pesos), season) else continue
    expect total >= Statement(plaza, season, world.cover()).total
  }
}
