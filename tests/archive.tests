// Engineers keep blocks for decades, so one that version 1 wrote has to stay readable.

import codec
import lagged_gauge { Gauge, Series }
import ./plain

const saved_block = [
  "4c474301358080a1a3dafdb10680d293ad0350030203746f650117014301010380400b0e017f29ceb7758204706f",
  "6e640011014300724fa58d8d120178920285b2002000a4ed018003c0da6200483d023ff0e4d13400fccbecffff35",
  "007ccaebffff360024007d028458002000a81002a98f6a2aaaabbf52eb9686c29866045ab38370e6302a314b3211",
  "91de2de3981f0b91cf4a5b8c02758c19665895ccb4cdca89ddf06cc21434c79cf57b88786c7cd150472a09b5a886",
  "9775201ef1dcf81ecfc89a84ac66952498a15ab018c1efe3e798a70b85bea56b39",
]

fn saved_series() -> Series {
  var pond = List<i32?>.filled_by(80, at => i32(at * at * at % 997 + 30 * at))
  var toe =
    List<i32?>.filled_by(80, at => pond[max(at - 3, 0)].map(level => 2 * level + i32(at % 2)))
  (pond[20], toe[41], toe[60]) = (none, none, i32.min_value())
  gauges: List<Gauge> = [
    Gauge { name: "toe", readings: toe },
    Gauge { name: "pond", readings: pond },
  ]
  Series { start: Moment.from_seconds(1_798_761_600), interval: 15m, gauges }
}

test "a saved block still gives its readings" {
  block = try codec.from_hex(saved_block.join(""))
  expect lagged_gauge.dependencies(block, "toe") == ["pond"]
  for gauge in lagged_gauge.describe(block).gauges {
    expect gauge.pace == 15m and gauge.first_due == saved_series().start
  }

  expect lagged_gauge.decompress([block]) == saved_series()
  expect plain.read_block(block) == saved_series().gauges.map(gauge => gauge.readings)
}
