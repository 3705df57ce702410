// The page with the map and the timetable.
import ./testing/samples { screen_after }
import ./testing/window { up }

test "the map shows the trains and each carriage's stops, and takes no time" {
  screen = screen_after("{up}wwm")
  expect screen.contains("●ABCD▶") and screen.contains("◀EFGH●")
  expect screen.contains("Arrives  09:10     09:25     09:40     09:55")
  expect screen.contains("   C     Alder Jn  Midford   Crow Jn   Eastwick")
  expect screen_after("m ").contains("08:55") and screen_after("mm").contains("walk")
}
