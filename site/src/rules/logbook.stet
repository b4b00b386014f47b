// What the machinist writes down about one tool: the jobs on the edge that's in the machine, the
// edges that came before it, and the order that it's working on.
import json { Json }
import time
import unicode

pub const max_speed = 20_000

pub type Name = Text where not it.is_blank(), "Give it a name."
pub type Speed = Int where 1 <= it <= max_speed, "Enter a whole number from 1 to 20,000."
pub type SpeedStep = Int where 1 <= it <= 100, "Enter a whole number from 1 to 100."
pub type Parts = Int where 1 <= it <= 100_000, "Enter a whole number from 1 to 100,000."
pub type Hundredths = Decimal(2)
pub type Minutes = Hundredths where 0 < it <= 100_000, "Enter from 0.01 to 100,000 minutes."
pub type Amount = Hundredths where 0 <= it <= 10_000_000, "Enter from 0 to 10,000,000."

pub fn as_float(number: Hundredths) -> F64 { F64(number.units) / 100.0 }

// `minutes` is the time in the cut for each of the parts.
pub data Job { material: Name, speed: Speed, minutes: Minutes, parts: Parts = 1 }

pub fn Job.total_minutes(self) -> F64 { as_float(@minutes) * F64(@parts) }

// The same cut at another speed, with the same feed and depth. Its time is rounded up, and it's
// none if that's too long to log.
pub fn Job.at_speed(self, speed: Speed) -> Job? {
  spec length = @minutes.units * @speed
  claim (result is none) == (length > 100_000 * 100 * speed)
  claim if result is some(job) {
    job.speed == speed
      and job.material == @material
      and job.parts == @parts
      and length <= job.minutes.units * speed < length + speed
  }

  minutes = try Minutes.of(Hundredths.units((@minutes.units * @speed).ceil_div(speed)))
  Job { ..self, speed, minutes }
}

pub table Outcome | label: Str {
  worn            | "Worn out"
  broke           | "Broke in the cut"
  collision       | "Broke in a collision"
  still_good      | "Removed still good"
}

pub type Jobs = List<Job> where it.size >= 1, "An edge needs at least one job."

// An edge that has come out of the machine.
pub data Edge { jobs: Jobs, outcome: Outcome, day: time.Date, note: Text = "" }

// `usual_exponent` is the handbook's n in Taylor's equation, V·Tⁿ = C. Learning starts from it.
pub table Grade    | label: Str         | usual_exponent: F64 {
  carbide          | "Carbide"          | 0.25
  high_speed_steel | "High-speed steel" | 0.125
  ceramic          | "Ceramic or CBN"   | 0.5
}

pub table SpeedUnit | label: Str {
  meters            | "m/min"
  feet              | "ft/min"
}

// `percent` of edges may wear out before the page says to change them. In a normal distribution,
// that many lie over `deviations` standard deviations below the middle.
pub table Caution | label: Str     | percent: Int | deviations: F64 {
  finishing       | "Finishing"    | 2            | 2.0537
  general         | "General work" | 10           | 1.2816
  roughing        | "Roughing"     | 25           | 0.6745
}

pub data Setup {
  name: Name,
  grade: Grade = :carbide,
  unit: SpeedUnit = :meters,
  caution: Caution = :general,
  currency: Text = "$",
  edge_price: Amount = 4,
  hourly_rate: Amount = 60,
  change_minutes: Amount = 2,
  // A round speed is a multiple of this, and the page recommends no other.
  speed_step: SpeedStep = 1,
}

pub type Made = Int where 0 <= it <= 100_000, "Enter a whole number from 0 to 100,000."

// So many of one part. `first` is that part as it was first ordered, and `speed` is the one that
// it's now planned at. Every conversion starts from `first`, so that rounding doesn't pile up.
pub data Order { first: Job, speed: Speed, total: Parts, made: Made = 0 }
  where first.parts == 1 and made <= total and first.at_speed(speed) is not none

pub fn Order.new(part: Job, total: Parts) -> Order {
  claim result.part() == Job { ..part, parts: 1 } and result.first == result.part()
  claim result.total == total and result.made == 0

  Order { first: Job { ..part, parts: 1 }, speed: part.speed, total }
}

pub fn Order.part(self) -> Job {
  @first.at_speed(@speed) else panic("an order's speed converts")
}

pub fn Order.left(self) -> Int { @total - @made }

pub fn Order.is_done(self) -> Bool { @made == @total }

// Whether a job's parts are the order's, at any speed.
pub fn Order.is_for(self, job: Job) -> Bool {
  spec length = @first.minutes.units * @first.speed
  claim result
    == (job.material == @first.material
      and length <= job.minutes.units * job.speed < length + job.speed)

  @first.at_speed(job.speed) == Job { ..job, parts: 1 }
}

// Another tab may change a tool while a form is open. So whatever replaces or removes a part of one
// is told what its caller saw there, and does nothing if that's gone. It then returns false, which
// is a refusal, unless what it was to put there is there already.
pub type Tool {
  pub readonly setup: Setup,
  pub is_example: Bool = false,
  // The jobs of the edge that's in the machine, oldest first.
  pub readonly current: List<Job> = [],
  // Each finished edge has a number, which isn't given out again unless Undo takes it back.
  pub readonly finished: Map<Int, Edge> = Map(),
  last_number: Int = 0,
  pub readonly order: Order? = none,
}
  claim every number, _ in @finished { number <= @last_number }

pub Tool is Json

pub fn Tool.new(setup: Setup) -> Tool { Tool { setup } }

pub fn Tool.change_setup(edit self, seen: Setup, setup: Setup) -> Bool {
  claim result == (old @setup == seen or old @setup == setup)
  claim identical(self, if old @setup == seen { Tool { ..old self, setup } } else { old self })

  if @setup != seen { return @setup == setup }
  @setup = setup
  true
}

// Places, corrects, moves or cancels the order. Nothing that the advice goes by is touched.
pub fn Tool.change_order(edit self, seen: Order?, order: Order?) -> Bool {
  claim result == (old @order == seen or old @order == order)
  claim identical(self, if old @order == seen { Tool { ..old self, order } } else { old self })

  if @order != seen { return @order == order }
  @order = order
  true
}

pub fn Tool.log(edit self, job: Job) {
  claim @current == old @current + [job]
  claim identical(self, Tool { ..old self, current: @current, order: @order })

  // The order's own parts count toward it, up to its total, and nothing else about it changes.
  claim (@order is none) == (old @order is none)
  claim if old @order is some(before) and @order is some(after) {
    (after.first, after.speed, after.total) == (before.first, before.speed, before.total)
      and after.left() == max(0, before.left() - (if before.is_for(job) { job.parts } else { 0 }))
  }

  @current.push(job)
  if @order is some(order) and order.is_for(job) {
    @order = Order { ..order, made: min(order.made + job.parts, order.total) }
  }
}

pub fn Tool.remove_job(edit self, position: Size, seen: Job) -> Bool {
  claim result == (old @current.get(position) == seen)
  claim if not result { identical(self, old self) }
  claim if result {
    @current == old @current[..position] + old @current[position + 1..]
  }

  claim identical(self, Tool { ..old self, current: @current })

  if @current.get(position) != seen { return false }
  _ = @current.remove(position)
  true
}

// Files the current edge, and starts a fresh one. Returns false too if it hasn't cut anything.
pub fn Tool.change_edge(
  edit self,
  seen: Tool,
  outcome: Outcome,
  day: time.Date,
  note: Str,
) -> Bool {
  // Its jobs alone don't tell it from the next edge, which may have cut the same.
  claim result == (old self == seen and not old @current.is_empty())
  claim if result { @current.is_empty() } else { identical(self, old self) }
  claim every number, edge in old @finished { @finished.get(number) == edge }
  claim @finished.size == old @finished.size + (if result { 1 } else { 0 })
  claim if result {
    @finished.get(@last_number) is some(edge)
      and edge.jobs == old @current
      and (edge.outcome, edge.day, edge.note) == (outcome, day, note)
      and not (old @finished).has(@last_number)
  }

  claim @setup == old @setup and @order == old @order

  if self != seen { return false }
  jobs = Jobs.of(@current) else return false
  @add_edge(Edge { jobs, outcome, day, note })
  @current = []
  true
}

pub fn Tool.add_edge(edit self, edge: Edge) {
  claim @finished.values() == old @finished.values() + [edge]
  claim @last_number > old @last_number and @finished.get(@last_number) == edge
  claim every number, other in old @finished { @finished.get(number) == other }
  claim identical(self, Tool { ..old self, finished: @finished, last_number: @last_number })

  @last_number += 1
  @finished[@last_number] = edge
}

pub fn Tool.correct_edge(edit self, number: Int, seen: Edge, edge: Edge) -> Bool {
  spec was = old @finished.get(number)
  claim result == (was == seen or was == edge)
  claim if was == seen { @finished.get(number) == edge } else { identical(self, old self) }
  claim every other: Int {
    other == number or @finished.get(other) == old @finished.get(other)
  }

  claim identical(self, Tool { ..old self, finished: @finished })

  if @finished.get(number) != seen { return @finished.get(number) == edge }
  @finished[number] = edge
  true
}

pub fn Tool.delete_edge(edit self, number: Int, seen: Edge) -> Bool {
  claim result == (old @finished.get(number) == seen)
  claim if result { not @finished.has(number) } else { identical(self, old self) }
  claim every other: Int {
    other == number or @finished.get(other) == old @finished.get(other)
  }

  claim identical(self, Tool { ..old self, finished: @finished })

  if @finished.get(number) != seen { return false }
  @finished.retain((other, _) => other != number)
  true
}

// A part at another speed. The order's part is converted from the one first ordered, so that it
// still counts, and that never makes it longer.
pub fn Tool.convert(self, part: Job, speed: Speed) -> Job? {
  spec is_ordered = @order is some(order) and order.is_for(part)
  claim is_ordered or result == part.at_speed(speed)
  claim if is_ordered and result is some(job) { @order is some(order) and order.is_for(job) }
  claim if part.at_speed(speed) is some(plain) {
    result is some(job)
      and job.minutes <= plain.minutes
      and job == Job { ..plain, minutes: job.minutes }
  }

  if @order is some(order) and order.is_for(part) {
    return Job { ..order.first, parts: part.parts }.at_speed(speed)
  }

  part.at_speed(speed)
}

// Every job of this tool, oldest first.
pub fn Tool.jobs(self) -> List<Job> { @finished.values().flat_map(edge => edge.jobs) + @current }

// An order's material sets its spelling too, or its parts might be logged under another.
pub fn Tool.materials(self) -> List<Name> {
  materials_of(if @order is some(order) { @jobs() + [order.first] } else { @jobs() })
}

// Each material once, in the order that they were first cut.
pub fn materials_of(jobs: [Job]) -> List<Name> {
  claim every material in result {
    any job in jobs { job.material == material }
  }

  claim every job in jobs { result.has(job.material) }
  claim every i in 0..result.size { not result[..i].has(result[i]) }

  var materials = List<Name>()
  for job in jobs {
    if not materials.has(job.material) { materials.push(job.material) }
  }

  materials
}

// Parts that were logged one after another, and are alike, become one job.
pub fn merged(jobs: [Job]) -> List<Job> {
  var runs = List<Job>()
  for job in jobs {
    if runs.last() is some(last)
        and Job { ..last, parts: job.parts } == job
        and Parts.of(last.parts + job.parts) is some(parts) {
      runs[runs.size - 1].parts = parts
    } else {
      runs.push(job)
    }
  }

  runs
}

// "4140Steel " and "4140 steel" are one material, so a name takes the spelling that's in use.
pub fn spell_like(typed: Str, known: [Name]) -> Name? {
  wanted = spelling_key(typed)
  if known.first_where(name => spelling_key(name) == wanted) is some(name) { return name }
  Name.of(unicode.trim(typed))
}

fn spelling_key(name: Str) -> Text { unicode.words(unicode.name_key(name)).join("") }
