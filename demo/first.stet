import arcs { ArcSet, Circle }

fn main() {
  compass = Circle(360)

  // The short way from 350 degrees to 20 crosses zero.
  heading = compass.at(350)
  Console.print("{heading.turn_to(compass.at(20), :shortest)}")  // 30

  // An arc goes forward from its first position to its last, so it can cross zero too.
  beam = compass.at(315).through(compass.at(45))
  Console.print("{beam.contains(heading)}")  // true

  // Sets of arcs can be combined. Here a mast's shadow cuts the beam in two.
  shadow = compass.at(10).through(compass.at(20))
  lit = ArcSet.of(compass, [beam]).difference(ArcSet.of(compass, [shadow]))
  Console.print("{lit}")  // 21 through 45, 315 through 9
}
