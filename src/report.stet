// A sensor's datagram: MEASUREMENT SENSOR RANK INTERVAL_MS SEQUENCE VALUE
import ./name { Name }
import ./value { Value }

// 1 is the best.
pub type Rank = Int where 1 <= it <= 1_000_000

// A sensor's last value stands for a few intervals, so an interval can't be endless.
type IntervalMs = Int where 1 <= it <= 600_000

pub data Report {
  measurement: Name,
  sensor: Name,
  rank: Rank,
  interval: Duration,  // how soon the sensor promises to report again
  sequence: u64,       // higher in each of its datagrams than in the last
  value: Value,
}

pub fn parse(datagram: [u8]) -> Report? {
  words = (try datagram.utf8()).words().list()
  [measurement, sensor, rank, interval_ms, sequence, number] = words[..] else return none
  Report {
    measurement: try Name.of(measurement),
    sensor: try Name.of(sensor),
    rank: try Rank.of(try rank.to_int()),
    interval: Duration.from_ms(try IntervalMs.of(try interval_ms.to_int())),
    sequence: try sequence.to_u64(),
    value: try value.parse(number),
  }
}

test "a datagram has six fields, and may end with a line break" {
  expect parse("heading gyro1 2 100 7 359.5{each("", "\n", "\r\n")}") == Report {
    measurement: "heading",
    sensor: "gyro1",
    rank: 2,
    interval: 100ms,
    sequence: 7,
    value: 359.5,
  }
}

test "a datagram with a bad field is refused" {
  datagram = each(
    "",
    "heading gyro1 2 100 7",
    "heading gyro1 2 100 7 359.5 extra",
    "heading - 2 100 7 359.5",
    "heading gyro1 0 100 7 359.5",
    "heading gyro1 2 0 7 359.5",
    "heading gyro1 2 600001 7 359.5",
    "heading gyro1 2 100 -7 359.5",
    "heading gyro1 2 100 7 nan",
  )
  expect parse(datagram) is none
}

test "no datagram makes the parser panic" (datagram: List<u8>) { _ = parse(datagram) }
