// Engineers keep blocks for decades, so one in any version of the format has to stay readable.

import codec
import lagged_gauge { Gauge, Series }
import ./plain

const saved_block = [
  "4c474301358080a1a3dafdb10680d293ad0350030203746f650117014301010380400b0e017f29ceb7758204706f",
  "6e640011014300724fa58d8d120178920285b2002000a4ed018003c0da6200483d023ff0e4d13400fccbecffff35",
  "007ccaebffff360024007d028458002000a81002a98f6a2aaaabbf52eb9686c29866045ab38370e6302a314b3211",
  "91de2de3981f0b91cf4a5b8c02758c19665895ccb4cdca89ddf06cc21434c79cf57b88786c7cd150472a09b5a886",
  "9775201ef1dcf81ecfc89a84ac66952498a15ab018c1efe3e798a70b85bea56b39",
]

fn saved_series() -> Series {
  var pond = List<i32?>.filled_by(80, at => i32(at * at * at % 997 + 30 * at))
  var toe =
    List<i32?>.filled_by(80, at => pond[max(at - 3, 0)].map(level => 2 * level + i32(at % 2)))
  (pond[20], toe[41], toe[60]) = (none, none, i32.min_value())
  gauges: List<Gauge> = [
    Gauge { name: "toe", readings: toe },
    Gauge { name: "pond", readings: pond },
  ]
  Series { start: Moment.from_seconds(1_798_761_600), interval: 15m, gauges }
}

test "a saved block still gives its readings" {
  block = try codec.from_hex(saved_block.join(""))
  expect lagged_gauge.dependencies(block, "toe") == ["pond"]
  for gauge in lagged_gauge.describe(block).gauges {
    expect gauge.pace == 15m and gauge.first_due == saved_series().start
  }

  expect lagged_gauge.decompress([block]) == saved_series()
  expect plain.read_block(block) == saved_series().gauges.map(gauge => gauge.readings)
}

const saved_paced_block = [
  "4c474302578080a1a3dafdb10680d293ad03c801010303746f6503040214014701010780400b080020c28158cf04",
  "706f6e64010301130143007665e2df3e0477656972021107700087017201493a01010bff3f0c08017f1dee4d1326",
  "464c9d3d0d0181001effffff7f1edfffff7f0204b90089dc1d0d4a20919876c095df041f080320001c6302820202",
  "8458004b055864aafdc28c4f3e0addb26d7d3c1c0b46db89c52160e7b6816e58241d2bfbb429e6b1513e6206bb1e",
  "9617a15464105e17a7679954bc118ebd198cdcb0159482bdcff5bef6a1a8103f5184db4991544aa569cc1f93a47c",
  "a8072f63053ab8decf702ce8c845193f008621e77163c1c4cd8db5b735b79ba7845415014813a3053fe0bcef03",
]

// The toe is read less often than the pond and the weir more often, with gaps and extra readings.
fn saved_paced_series() -> Series {
  level = List.filled_by(300, at => at / 3 * (at / 3) * (at / 3) % 997 * 3)
  ramp = List.filled_by(290, at => i32((level[at] + level[at + 1] + level[at + 2]) / 3))
  var pond = List<i32?>.filled_by(200, at => if at % 3 == 1 { ramp[at + 20] } else { none })
  var toe = List<i32?>.filled_by(200, at => if at % 4 == 2 { 2 * ramp[at + 13] } else { none })
  weir = List<i32?>.filled_by(200, at => i32(at % 2) - ramp[at + 9])
  (pond[61], pond[99], toe[122], toe[0], toe[1]) = (none, 5, none, i32.min_value(), 8)
  gauges: List<Gauge> = [
    Gauge { name: "toe", readings: toe },
    Gauge { name: "pond", readings: pond },
    Gauge { name: "weir", readings: weir },
  ]
  Series { start: Moment.from_seconds(1_798_761_600), interval: 15m, gauges }
}

test "a saved block in version 2 still gives its readings" {
  (block, series) = (try codec.from_hex(saved_paced_block.join("")), saved_paced_series())
  summary = lagged_gauge.describe(block)
  expect summary.gauges.map(gauge => (gauge.pace, gauge.first_due - summary.start))
    == [(1h, 30m), (45m, 15m), (15m, 0s)]
  expect ["toe", "weir"].all(name => lagged_gauge.dependencies(block, name) == ["pond"])
  expect lagged_gauge.decompress([block]) == series
  expect plain.read_block(block) == series.gauges.map(gauge => gauge.readings)
}
