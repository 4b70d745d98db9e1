// Short ways to write travel in tests.
import zone { LocalTime }
import ./places { Waypoint }

// Reads "FR 2027-06-01T09:00", which may have a zone's name after it.
pub fn waypoint(text: Str) -> Waypoint {
  words = text.words().list()
  Waypoint(copy words[0], words.get(2), LocalTime.read(words[1]) else panic("not a local time"))
}
