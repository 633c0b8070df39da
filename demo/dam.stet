// Makes up the readings of a tailings dam, for the demo, the benchmark and the tests.
//
// Rain and pumping move the pond. Water seeps along lines of five pressure gauges, each of which
// follows the one before it some hours later, and feels the air pressure at once. Every gauge has
// noise, dropouts and spikes, and some lose their logger for a day.

import lagged_gauge { Gauge, Series }
import random { Rng }

const line_length = 5
const new_year = Moment.from_seconds(1_798_761_600)  // This is the start of 2027.

// The first gauge is the pond, in millimeters, and the second is a barometer. The others are named
// by their line and their place in it. All but the pond are in pascals.
pub fn simulate(gauge_count: Size, days: Size, interval: Duration) -> Series {
  require gauge_count >= 2, interval > 0s

  var rng = random.new(2027)
  slot_count = 24h * days / interval
  hours = interval.float_seconds() / 3600.0
  pond = pond_levels(edit rng, slot_count, hours)
  air = wander(edit rng, slot_count, 30.0 * hours.sqrt())
  var gauges: List<Gauge> = [
    Gauge { name: "pond", readings: measure(edit rng, pond, 12_000.0, 0.3, hours) },
    Gauge { name: "air", readings: measure(edit rng, air, 101_300.0, 1.0, hours) },
  ]

  var upstream = List<F64>()
  for i in 0..gauge_count - 2 {
    if i % line_length == 0 { upstream = pond.map(level => level * 9.81) }
    upstream = seep(edit rng, upstream, hours)
    air_share = 0.5 * rng.float()
    pressure = List.filled_by(slot_count, at => upstream[at] + air_share * air[at])
    readings = measure(edit rng, pressure, 50_000.0 + 200_000.0 * rng.float(), 1.0, hours)
    gauges.push(Gauge { name: "P{i / line_length + 1}-{i % line_length + 1}", readings })
  }

  Series { start: new_year, interval, gauges }
}

// Leaves just the readings that loggers with paces of their own would take. The pond is still read
// at every slot, one line in four every six hours, and the rest hourly. Each line has its own
// logger, as does the barometer, and each gauge is checked by hand about once a month.
pub fn mix_paces(edit series: Series) {
  var rng = random.new(2028), stride = 1, first = 0
  check_chance = series.interval.float_seconds() / (24h * 30).float_seconds()
  for at, edit gauge in series.gauges {
    if at == 1 or at % line_length == 2 {
      pace = if at / line_length % 4 == 3 { 6h } else { 1h }
      stride = max(pace / series.interval, 1)
      first = rng.below(stride)
    }

    for slot, edit reading in gauge.readings {
      if slot % stride != first and not rng.chance(check_chance) { reading = none }
    }
  }
}

fn pond_levels(edit rng: Rng, slot_count: Size, hours: F64) -> List<F64> {
  var levels = wander(edit rng, slot_count, 8.0 * hours.sqrt()), rain = 0.0, stored = 0.0
  for edit level in levels {
    if rng.chance(hours / 100.0) { rain += 60.0 * rng.float() }
    rain *= (-hours / 3.0).exp()
    stored = stored * (-hours / 200.0).exp() + rain * hours
    level += stored
  }

  levels
}

// The water arrives late, weaker and a little smeared, and meets some local disturbance.
fn seep(edit rng: Rng, upstream: [F64], hours: F64) -> List<F64> {
  delay = ((1.0 + 7.0 * rng.float()) / hours).round().to_int_clamped()
  share = 0.6 + 0.35 * rng.float()
  response = 1.0 - (-hours / (0.05 + 0.15 * rng.float())).exp()
  var pressures = wander(edit rng, upstream.size, 3.0 * hours.sqrt()), arrived = 0.0
  for at, edit pressure in pressures {
    arrived += response * (share * upstream[max(at - delay, 0)] - arrived)
    pressure += arrived
  }

  pressures
}

fn wander(edit rng: Rng, slot_count: Size, step: F64) -> List<F64> {
  var level = 0.0, levels = List<F64>()
  for _ in 0..slot_count {
    level += step * rng.normal()
    levels.push(level)
  }

  levels
}

fn measure(edit rng: Rng, values: [F64], base: F64, noise: F64, hours: F64) -> List<i32?> {
  var readings = List<i32?>(), silent_hours = 0.0
  for value in values {
    if rng.chance(hours / 5000.0) { silent_hours = 24.0 }
    silent_hours -= hours
    readings.push(
      if silent_hours > 0.0 or rng.chance(0.002) {
        none
      } else if rng.chance(0.0003) {
        i32.wrap(rng.next())
      } else {
        i32((base + value + noise * rng.normal()).round().to_int_clamped())
      }
    )
  }

  readings
}
