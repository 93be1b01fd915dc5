// Reads the log while writers add to it.
import io
import ./scan { Entry }

pub fn read_all<E>(path: Path, visit: fn(Entry) fails E | io.Error) {
  file = io.open(path)
  scan.each_entry(file, 0, file.size(), visit)
}
