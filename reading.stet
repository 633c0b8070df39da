// Opens consecutive blocks, decodes them, and joins each gauge's readings.

part of lagged_gauge

// ## Opening blocks

fn open(bytes: [u8], at: Size) -> Block fails ReadError {
  claim every month: Month {
    if block.is_block_of(bytes, month) { succeeds and result.is_of(month) }
  }

  Block.open(bytes) catch damage { fail :damaged(at, damage) }
}

// Joining months that don't meet would put readings at the wrong times.
fn open_consecutive(blocks: [List<u8>]) -> List<Block> fails ReadError {
  claim if succeeds { result.size == blocks.size > 0 }
  claim if succeeds {
    every at in 1..result.size { result[at - 1].schedule.leads_into(result[at].schedule) }
  }

  claim every work: Patchwork {
    if work.is_in(blocks) { succeeds and work.is_opened_as(result) }
  }

  if blocks.is_empty() { fail :no_blocks }
  var opened = List<Block>()
  for at, bytes in blocks {
    invariant opened.size == at
    invariant every work: Patchwork {
      if work.is_in(blocks) {
        every k in 0..at { work.patches[k].is_opened_as(opened[k]) }
      }
    }

    month = open(bytes, at)

    if opened.last() is some(before) and not before.schedule.leads_into(month.schedule) {
      fail :not_consecutive(at)
    }

    opened.push(month)
  }

  opened
}

// ## Reading every gauge

// Where some of a gauge's readings are: a month's position, and the gauge's in that month.
data Place { month: Size, gauge: Size }

// Lists each gauge's places by its name. Looking for every gauge in every month would take far
// longer, if there were many blocks with no slots.
fn find_places(opened: [Block]) -> Map<Text, List<Place>> {
  claim every _, found in result { are_in(found, opened) }
  claim every work: Patchwork {
    if work.is_opened_as(opened) { work.has_places(result) }
  }

  var places = Map<Text, List<Place>>()
  for at, month in opened {
    invariant every _, found in places { are_in(found, opened) }
    invariant every work: Patchwork {
      if work.is_opened_as(opened) { work.has_places_before(places, at) }
    }

    for gauge, entry in month.entries {
      invariant every _, found in places { are_in(found, opened) }
      invariant every work: Patchwork {
        if work.is_opened_as(opened) { work.has_places_within(places, at, gauge) }
      }

      spec earlier = places
      places.get_or_insert(entry.name, []).push(Place { month: at, gauge })
      prove places.keys()
        == earlier.keys() + if earlier.has(entry.name) { [] } else { [entry.name] }
      prove every work: Patchwork {
        if work.is_opened_as(opened) { places.keys() == work.names_within(at, gauge + 1) }
      } by {
        one_more_name(work, at, gauge)
      }
    }
  }

  places
}

// Returns how many slots that many gauges have in all the blocks, if `max_readings` allows for
// them.
fn count_all_gauges(opened: [Block], gauge_count: Size, max_readings: Size) -> Size
    fails ReadError {
  claim every work: Patchwork {
    if work.is_opened_as(opened) {
      exact = gauge_count * work.slot_count()
      if exact <= max_readings { succeeds and result == exact } else { fails }
    }
  }

  gauge_counts = List<Size>.filled(opened.size, gauge_count)
  prove every work: Patchwork {
    if work.is_opened_as(opened) {
      readings_in(opened, gauge_counts, opened.size) == gauge_count * work.slot_count()
    }
  } by {
    readings_are_bounded(work, opened, gauge_counts, gauge_count, opened.size)
  }

  count_readings(opened, gauge_counts, max_readings)
}

// Returns each block's gauges, or fails with the first block that's damaged.
fn decode_all_gauges(opened: [Block]) -> List<List<List<i32?>>> fails ReadError {
  claim if succeeds {
    result.size == opened.size
      and every at, gauges in result { gauges.size == opened[at].entries.size }
  }

  claim every work: Patchwork {
    if work.is_opened_as(opened) { succeeds and work.is_decoded_as(result) }
  }

  results(parallel.map(opened, month => try_all_gauges(month)))
}

fn try_all_gauges(month: Block) -> Attempt<List<List<i32?>>> {
  claim if result is :done(gauges) { gauges.size == month.entries.size }
  claim every patch: Patch {
    if patch.is_opened_as(month) { result is :done(gauges) and patch.is_decoded_as(gauges) }
  }

  :done(month.read_all() catch damage { return :failed(damage) })
}

// The gauges have `reading_count` slots between them.
fn joined_gauges(
  opened: [Block],
  decoded: [List<List<i32?>>],
  places: Map<Text, List<Place>>,
  reading_count: Size,
) -> List<Gauge> {
  proved require decoded.size == opened.size,
    every at, gauges in decoded { gauges.size == opened[at].entries.size }
  proved require every _, found in places { are_in(found, opened) }
  claim every work: Patchwork {
    if work.is_opened_as(opened)
        and work.is_decoded_as(decoded)
        and work.has_places(places)
        and reading_count == places.size * work.slot_count() {
      work.has_gauges(result)
    }
  }

  prove every work: Patchwork {
    every name, found in places {
      if work.is_opened_as(opened) and work.has_places(places) {
        padded(work.laid_out(found), work.slot_count()) == work.readings(name)
      }
    }
  } by {
    places_have_the_readings(work, name, opened.size)
  }

  parallel.filled_by(places.size, at => Gauge {
    name: places.key_at(at),
    readings: joined(opened, decoded, places.value_at(at), reading_count / places.size),
  })
}

// Returns one gauge's readings from each of its places, with gaps everywhere else.
// allow(slow-guard): it goes through the places anyway.
fn joined(
  opened: [Block],
  decoded: [List<List<i32?>>],
  places: [Place],
  slot_count: Size,
) -> List<i32?> {
  require decoded.size == opened.size
  require places.all(
    place => place.month < decoded.size and place.gauge < decoded[place.month].size
  )
  claim every work: Patchwork {
    if work.is_opened_as(opened) and work.is_decoded_as(decoded) {
      result == padded(work.laid_out(places), slot_count)
    }
  }

  var readings = List<i32?>()
  readings.reserve(slot_count)
  for i, place in places {
    invariant every work: Patchwork {
      if work.is_opened_as(opened) and work.is_decoded_as(decoded) {
        readings == work.laid_out(places[..i])
      }
    }

    times = opened[place.month].schedule
    first = (times.start - opened[0].schedule.start) / times.interval
    prove every work: Patchwork {
      if work.is_opened_as(opened) { first == work.slots_before(place.month) }
    } by {
      patches_keep_time(work, place.month)
    }

    readings.grow_to(first, none)
    readings.extend(decoded[place.month][place.gauge])
  }

  readings.grow_to(slot_count, none)
  readings
}

// ## Reading one gauge

// Returns the gauge's position in each block, which is none where the block lacks it.
fn find_positions(opened: [Block], name: Str) -> List<Size?> fails ReadError {
  claim if succeeds { are_positions_in(result, opened) }
  claim every work: Patchwork {
    if work.is_opened_as(opened) {
      if work.names().has(name) {
        succeeds and work.has_positions(name, result)
      } else {
        fails :no_such_gauge(unknown) and unknown == name
      }
    }
  }

  positions = opened.map(month => month.find(name))
  prove every work: Patchwork {
    if work.is_opened_as(opened) { work.has_positions(name, positions) }
  }

  prove every work: Patchwork {
    if work.is_opened_as(opened) {
      work.names().has(name) == any position in positions { position is not none }
    }
  } by {
    names_are_the_patches(work, opened.size)
  }

  if positions.all(position => position is none) { fail :no_such_gauge(name) }
  positions
}

// Fails unless `max_readings` allows for the gauge and those that it depends on.
fn check_one_gauge_fits(opened: [Block], positions: [Size?], max_readings: Size) fails ReadError {
  proved require are_positions_in(positions, opened)
  claim never fails :no_such_gauge(_)
  claim every work: Patchwork {
    if work.is_opened_as(opened) and work.names().size > 0 and work.fits(max_readings) { succeeds }
  }

  // Where a block lacks the gauge, its gaps take as much memory as one gauge's readings.
  gauge_counts = List<Size>.filled_by(opened.size, at => {
    if positions[at] is some(gauge) { opened[at].network.needed_for(gauge).size } else { 1 }
  })

  prove every work: Patchwork {
    if work.is_opened_as(opened) and work.names().size > 0 and work.fits(max_readings) {
      readings_in(opened, gauge_counts, opened.size) <= max_readings
    }
  } by {
    no_patch_is_wider(work)
    readings_are_bounded(work, opened, gauge_counts, work.names().size, opened.size)
  }

  _ = count_readings(opened, gauge_counts, max_readings)
}

// Returns the gauge's readings in all the blocks, or fails with the first block that's damaged.
fn decode_one_gauge(opened: [Block], positions: [Size?], name: ProofOnly<Text>) -> List<i32?>
    fails ReadError {
  proved require are_positions_in(positions, opened)
  claim every work: Patchwork {
    if work.is_opened_as(opened) and work.has_positions(name, positions) {
      succeeds and result == work.readings(name)
    }
  }

  parts = results(parallel.filled_by(opened.size, at => try_one_gauge(opened[at], positions[at])))
  readings = parts.flatten()
  prove every work: Patchwork {
    if work.is_opened_as(opened) and work.has_positions(name, positions) {
      readings == work.readings(name)
    }
  } by {
    parts_join(work, name, parts, opened.size)
  }

  readings
}

// The position is none if the month lacks the gauge.
fn try_one_gauge(month: Block, position: Size?) -> Attempt<List<i32?>> {
  require if position is some(gauge) { gauge < month.entries.size }
  claim every patch: Patch {
    if patch.is_opened_as(month) {
      result is :done(readings) and readings == patch.readings_at(position)
    }
  }

  gauge = position else return :done(List.filled(month.schedule.slot_count, none))
  :done(month.read_one(gauge) catch damage { return :failed(damage) })
}

// ## Decoding blocks side by side

// What came of decoding one block. A parallel loop could fail with the damage itself, but
// `parallel` only claims what each item is if its closure can't fail, and the round trip's proof
// needs that.
type Attempt<T> = done(T) | failed(Damage)

// Turns the attempts back into values, or fails with the first block that's damaged.
fn results<T: Owned>(take attempts: List<Attempt<T>>) -> List<T> fails ReadError {
  claim succeeds == every attempt in attempts { attempt is :done(_) }
  claim if succeeds {
    result.size == attempts.size
      and every at, attempt in attempts { attempt is :done(value) and identical(result[at], value) }
  }

  var values = List<T>()
  for at, attempt in take attempts {
    match take attempt {
      :done(value) => values.push(value)
      :failed(damage) => fail :damaged(at, damage)
    }
  }

  values
}

// ## Keeping to `max_readings`

// Returns how many slots would be decoded, given how many gauges would be in each month.
fn count_readings(opened: [Block], gauge_counts: [Size], max_readings: Size) -> Size
    fails ReadError {
  spec exact = readings_in(opened, gauge_counts, opened.size)
  require gauge_counts.size == opened.size
  claim if exact <= max_readings { succeeds and result == exact } else { fails :too_large }

  var total: Size = 0
  for at, month in opened {
    invariant total == readings_in(opened, gauge_counts, at), total <= max_readings

    more = i128(month.schedule.slot_count) * gauge_counts[at]
    if more > max_readings - total { fail :too_large }
    total += Int(more)
  }

  total
}

spec fn readings_in(opened: [Block], gauge_counts: [Size], end: Int) -> Int {
  range_list(0, end).sum(at => if 0 <= at < min(opened.size, gauge_counts.size) {
    opened[at].schedule.slot_count * gauge_counts[at]
  } else {
    0
  })
}
