// Helpers for the tests in which something happens while a download is on its way.
import server/scenarios
import ./scenes { hire }
import ./tapes { Tape, add, footage }

// The program has all of Quay, then all of Market, and then all of Harbor.
pub data Documentary { quay: Tape, market: Tape, harbor: Tape, program: Tape }

// By default, Market is much more than the server sends to a client that has stopped reading.
pub fn Documentary.new(market_width: Size = 4_000) -> Documentary {
  ann = hire("ann", "archivist")
  Documentary {
    quay: add(ann, "source", "Quay", footage(0, 100), width: 4),
    market: add(ann, "source", "Market", footage(100, 200), market_width),
    harbor: add(ann, "source", "Harbor", footage(200, 400), width: 4),
    program: add(ann, "program", "Doc", footage(0, 400)),
  }
}

pub fn Documentary.sources(self) -> List<Tape> { [@quay, @market, @harbor] }

// Begins a download from the program, and reads nothing until `pause` is over. The server can send
// 64 KiB meanwhile. Returns the body, or none if it broke off short of its declared length.
pub fn Documentary.download(self, route: Str, pause: fn()) -> List<u8>? {
  path = "/files/{@program.id}/{route}"
  headers = @program.client.headers.map(((name, value)) => "{name}: {value}\r\n").join("")
  request = "GET {path} HTTP/1.1\r\nhost: localhost\r\nconnection: close\r\n{headers}\r\n"
  first = scenarios.write_bytes_until("slow", request, 0s, _ => true).bytes()
  scenarios.wait(1s)
  pause()
  arrived = first + scenarios.write_bytes_until("slow", [], 5s, it => it.is_closed()).bytes()
  scenarios.close("slow")

  (head, rest) = arrived.cut_bytes("\r\n\r\n")
  expect head.starts_with("HTTP/1.1 200")
  declared = head.cut_bytes("content-length: ").1?.cut('\r').0.to_int()
  (length, body) = (declared else panic("it has a length"), rest else panic("it has a body"))
  expect body.size <= length
  if body.size < length { none } else { copy body }
}
