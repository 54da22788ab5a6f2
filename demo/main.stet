// A tour of the package, with headings, hues and times of day.
import arcs { Arc, ArcSet, Circle, Position, Turn }

const compass = Circle(360)
const color_wheel = Circle(360)
pub const day = Circle(24 * 60)

fn main() {
  steer()
  blend_hues()
  plan_a_call()
  plan_work("The office", hours(9, 17))
  plan_work("The help desk", hours(0, 24))
}

fn steer() {
  heading = compass.at(350)
  Console.print("From 350 to 20, turn by {heading.turn_to(compass.at(20), :shortest)} degrees.")

  channel = compass.at(340).through(compass.at(15))
  Console.print("The nearest heading to 20 in {channel} is {channel.clamp(compass.at(20)).tick}.")

  channels = ArcSet.of(compass, [channel, compass.at(90).through(compass.at(120))])
  if channels.nearest_inside(compass.at(60), :shortest) is some(allowed) {
    Console.print("The nearest heading to 60 in {channels} is {allowed.tick}.")
  }

  winds = [355, 10, 340, 5].map(degrees => compass.at(degrees))
  if Arc.covering(winds) is some(arc) { Console.print("The wind stayed within {arc}.") }
}

fn blend_hues() {
  magenta = color_wheel.at(300)
  yellow = color_wheel.at(60)
  by_red = List.filled_by(5, step => magenta.interpolate(yellow, :forward, step, 4).tick)
  by_blue = List.filled_by(5, step => magenta.interpolate(yellow, :backward, step, 4).tick)
  Console.print("Magenta fades to yellow by {by_red}, or by {by_blue}.")
}

fn plan_a_call() {
  // Both keep their hours in local time, so each is rotated to UTC.
  sydney = hours(8, 18).rotated(Turn(-10 * 60))
  seattle = hours(9, 17).rotated(Turn(8 * 60))
  both = sydney.intersection(seattle)
  Console.print("Sydney and Seattle are both at work {describe(both)} UTC.")

  // Maintenance keeps half an hour clear of anyone's working day.
  quiet = sydney.union(seattle).widened(30).complement()
  Console.print("Maintenance can run {describe(quiet)} UTC.")
}

fn plan_work(name: Str, open: ArcSet) {
  now = day.at(16 * 60 + 30)
  Console.print("{name} is open {describe(open)}, and it's {clock(now)}.")

  match open.nearest_outside(now, :forward) {
    some(closing) => Console.print("  It closes at {clock(closing)}.")
    none => Console.print("  It never closes.")
  }

  if open.nearest_slot(now, :forward, 60) is some(slot) {
    Console.print("  The next whole hour is from {clock(slot.first)} until {clock(slot.end())}.")
  }

  // A deadline may be days away, so it's a turn. Rotating by it gives only the time of day.
  if open.turn_to_use_up(now, 8 * 60) is some(wait) {
    due = clock(now.rotated(wait))
    Console.print("  Eight working hours are up in {Int(wait)} minutes, at {due}.")
  }
}

// Returns the times of day that a shift passes, from one hour until another.
pub fn hours(start: Int, end: Int) -> ArcSet {
  // Positions forget whole days, so the length is tested first, in a type that can't overflow.
  if i128(end) - start >= 24 { return ArcSet.full(day) }
  shift = on_the_hour(start).until(on_the_hour(end)) else panic("a shift has different ends")
  ArcSet.of(day, [shift])
}

fn on_the_hour(hour: Int) -> Position { day.at(hour.floor_mod(24) * 60) }

fn describe(times: ArcSet) -> Text {
  if times.is_empty() { return "never" }
  if times.is_full() { return "all day" }
  times.arcs().map(arc => "from {clock(arc.first)} until {clock(arc.end())}").join(" and ")
}

fn clock(time: Position) -> Text {
  "{(time.tick / 60).zero_pad(2)}:{(time.tick % 60).zero_pad(2)}"
}
