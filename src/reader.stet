// Reads the log while writers add to it.
import io
import ./in_flight { Extent }
import ./scan { Entry }

// Visits all that's settled. A record that's still being written is left out.
pub fn read_all<E>(path: Path, visit: fn(Entry) fails E | io.Error) -> Extent {
  file = io.open(path)
  extent = in_flight.extent(file, 0)
  scan.each_entry(file, 0, extent.settled, visit)
  extent
}
