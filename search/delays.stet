// Finds the delay at which each gauge best matches each other one, by cross-correlation.
//
// Trying each delay in turn would take `slots * delays` steps for a pair. Here the month is cut
// into pieces a few times as long as the longest delay. The products of the pieces' spectra are
// added up and transformed back once, which takes a few steps for each slot, however many delays
// there are.

must not panic

import parallel
import ../format/track { max_slots }
import ./fourier { Point, Transform, lanes }
import ./signal { Overlap, Signal, overlap, power_at_pace }

// Followers are matched this many at a time: one as each lane's real part, and one as its
// imaginary.
const batch_size = 2 * lanes

// This many leaders share each load of the followers' spectra.
const leaders_at_once = 4

// The strength is the size of the sum of `follower[t] * leader[t - delay]`, which is a correlation
// if each signal's squares add up to 1. `as_correlation` corrects it for a short signal or a slower
// follower. The coverage is the share of the follower's known slots that it was measured in.
pub data Match { delay: u32 = 0, strength: F32 = 0.0, coverage: F32 = 1.0 }

// Holds the signals that may lead, and their spectra.
pub type Leaders {
  cut: Cut,
  pub readonly count: Size,
  pub readonly signals: List<Signal>,

  // Each item is for `leaders_at_once` leaders, and is laid out as `Cut.spectra` does.
  spectra: List<List<Quartet>>,
}
  claim @signals.size == @count, @cut.fits(@signals)
  claim @spectra.size == @count.ceil_div(leaders_at_once)
  claim every group in @spectra { group.size == @cut.point_count() }

type Quartet { real: [F32; leaders_at_once], imaginary: [F32; leaders_at_once] }

// A leader's pieces are `stride` slots long. A follower's are longer by `max_delay`, and overlap.
type Cut {
  transform: Transform,
  slot_count: Size,
  max_delay: Size,
  stride: Size,
  piece_count: Size,
}
  claim @max_delay < @transform.size, @stride <= @transform.size
  claim (@piece_count - 1) * @stride <= @slot_count,
    @transform.size * @piece_count <= 1 << 40,
    @piece_count > 0

spec fn Cut.point_count(self) -> Int { @transform.size * @piece_count }

spec fn Cut.fits(self, signals: [Signal]) -> Bool {
  every signal in signals { signal.values.size == @slot_count }
}

// Each signal has `slot_count` items.
pub fn Leaders.new(take signals: List<Signal>, slot_count: Size, max_delay: Size) -> Leaders {
  require max_delay < slot_count <= max_slots
  proved require every signal in signals { signal.values.size == slot_count }
  claim result.slot_count() == slot_count,
    result.count == signals.size,
    result.max_delay() == max_delay

  cut = Cut.new(slot_count, max_delay)
  groups = parallel.filled_by(signals.size.ceil_div(lanes), group => {
    cut.quartets(signals[group * lanes..].first_items(lanes))
  })

  proof batches_add_up(
    groups,
    lanes / leaders_at_once,
    signals.size.ceil_div(leaders_at_once),
    groups.size,
  )
  Leaders { cut, count: signals.size, signals, spectra: groups.flatten() }
}

pub spec fn Leaders.slot_count(self) -> Size { @cut.slot_count }
pub spec fn Leaders.max_delay(self) -> Size { @cut.max_delay }

// A row has a match for each leader.
pub spec fn Leaders.is_row(self, row: [Match]) -> Bool {
  row.size == @count and every found in row { found.delay <= @max_delay() }
}

// Returns each follower's best match with each leader.
pub fn Leaders.best_matches(self, followers: [Signal]) -> List<List<Match>> {
  proved require every signal in followers { signal.values.size == @slot_count() }
  claim result.size == followers.size, every row in result { @is_row(row) }

  batches = parallel.filled_by(followers.size.ceil_div(batch_size), batch => {
    @match_batch(followers[batch * batch_size..].first_items(batch_size))
  })

  proof batches_add_up(batches, batch_size, followers.size, batches.size)
  batches.flatten()
}

// Every batch is full, apart from the last.
proof fn batches_add_up<T: Exact>(batches: [List<T>], full: Int, total: Int, count: Int) {
  require full > 0, total >= 0, 0 <= count <= batches.size
  require every i, batch in batches { batch.size == min(full, total - i * full) }
  decreases count
  claim batches[..count].flat_map(batch => batch).size == min(count * full, total)

  if count > 0 { batches_add_up(batches, full, total, count - 1) }
}

fn Leaders.match_batch(self, followers: [Signal]) -> List<List<Match>> {
  require followers.size <= batch_size
  proved require @cut.fits(followers)
  claim result.size == followers.size, every row in result { @is_row(row) }

  size = @cut.transform.size
  spectra = @cut.spectra(followers, size)
  var matches = List.filled(followers.size, List.filled(@count, Match {}))
  var sums = List.filled(leaders_at_once * size, Point {})
  for group, leader_spectra in @spectra {
    add_products(spectra, leader_spectra, @cut.piece_count, edit sums)
    first = group * leaders_at_once
    for part in 0..min(leaders_at_once, @count - first) {
      edit correlations = sums[part * size..(part + 1) * size]
      @cut.transform.inverse(edit correlations)
      best = peaks(correlations[..@cut.max_delay + 1], 1.0 / F32(size))
      for follower, edit row in matches {
        row[first + part] =
          as_correlation(best[follower], followers[follower], @signals[first + part])
      }
    }
  }

  matches
}

// Even an exact copy would look like a weak match, because of the slots that one signal lacks, and
// of a faster leader's moves within the follower's pace. This leaves those out.
fn as_correlation(found: Match, follower: Signal, leader: Signal) -> Match {
  require follower.values.size == leader.values.size
  claim result.delay == found.delay

  if follower.known_count == 0 or leader.known_count == 0 { return Match { delay: found.delay } }
  var shared = Overlap { count: follower.known_count, follower_power: 1.0, leader_power: 1.0 }
  if follower.is_short() or leader.is_short() { shared = overlap(follower, leader, found.delay) }
  if follower.pace.stride > leader.pace.stride {
    shared.leader_power = power_at_pace(follower, leader, found.delay)
  }

  most = (shared.follower_power * shared.leader_power).sqrt()
  Match {
    delay: found.delay,
    strength: if most > 0.0 { found.strength / most } else { 0.0 },
    coverage: F32(shared.count) / F32(follower.known_count),
  }
}

fn Cut.new(slot_count: Size, max_delay: Size) -> Cut {
  require max_delay < slot_count <= max_slots
  claim result.slot_count == slot_count, result.max_delay == max_delay

  var size = 64
  while size < 2 * max_delay {
    invariant size.is_power_of_two(), 64 <= size <= 4 * max_slots

    size *= 2
  }

  stride = size - max_delay
  piece_count = slot_count.ceil_div(stride)
  Cut { transform: Transform.new(size), slot_count, max_delay, stride, piece_count }
}

// Transforms pieces of the given length, for up to `batch_size` signals. The result has every
// piece's first bin, then every piece's second, and so on.
fn Cut.spectra(self, signals: [Signal], length: Size) -> List<Point> {
  require signals.size <= batch_size, length <= @transform.size
  proved require @fits(signals)
  claim result.size == @point_count()

  var spectra = List.filled(@transform.size * @piece_count, Point {})
  var points = List.filled(@transform.size, Point {})
  for piece in 0..@piece_count {
    points.fill(Point {})
    for lane, signal in signals {
      values = signal.values[piece * @stride..].first_items(length)
      if lane < lanes {
        for at, value in values { points[at].real[lane] = value }
      } else {
        for at, value in values { points[at].imaginary[lane - lanes] = value }
      }
    }

    @transform.forward(edit points)
    for bin, point in points { spectra[bin * @piece_count + piece] = point }
  }

  spectra
}

// Returns the spectra of up to `lanes` leaders, `leaders_at_once` to an item.
fn Cut.quartets(self, signals: [Signal]) -> List<List<Quartet>> {
  require signals.size <= lanes
  proved require @fits(signals)
  claim result.size == signals.size.ceil_div(leaders_at_once)
  claim every group in result { group.size == @point_count() }

  points = @spectra(signals, @stride)
  List.filled_by(signals.size.ceil_div(leaders_at_once), part => {
    points.map(point => quartet(point, part * leaders_at_once))
  })
}

inline fn quartet(point: Point, first_lane: Size) -> Quartet {
  require first_lane + leaders_at_once <= lanes

  var part = Quartet { real: [0.0; leaders_at_once], imaginary: [0.0; leaders_at_once] }
  part.real.copy_from(point.real[first_lane..][..leaders_at_once])
  part.imaginary.copy_from(point.imaginary[first_lane..][..leaders_at_once])
  part
}

// For each bin, adds up the followers' pieces times the conjugates of a leader's. `sums` gets one
// whole spectrum after another, for each of the leaders.
simd fn add_products(
  followers: [Point],
  leaders: [Quartet],
  piece_count: Size,
  edit sums: [Point],
) {
  proved require followers.size == sums.size / leaders_at_once * piece_count,
    leaders.size == followers.size

  size = sums.size / leaders_at_once
  for bin in 0..size {
    var real = [[F32(0); lanes]; leaders_at_once], imaginary = [[F32(0); lanes]; leaders_at_once]
    points = followers[bin * piece_count..][..piece_count]
    quartets = leaders[bin * piece_count..][..piece_count]
    for piece in 0..piece_count {
      (a, b) = (points[piece].real, points[piece].imaginary)
      for i in 0..leaders_at_once {
        (c, d) = (quartets[piece].real[i], quartets[piece].imaginary[i])
        for k in 0..lanes {
          real[i][k] = a[k].mul_add(c, b[k].mul_add(d, real[i][k]))
          imaginary[i][k] = b[k].mul_add(c, (-a[k]).mul_add(d, imaginary[i][k]))
        }
      }
    }

    for i in 0..leaders_at_once {
      sums[i * size + bin] = Point { real: real[i], imaginary: imaginary[i] }
    }
  }
}

simd fn peaks(correlations: [Point], scale: F32) -> [Match; batch_size] {
  require correlations.size > 0
  claim every found in result { found.delay < correlations.size }

  var highest = [[F32(0); lanes]; 2], delays = [[u32(0); lanes]; 2]
  for delay, point in correlations {
    parts = [point.real, point.imaginary]
    for part in 0..2 {
      for k in 0..lanes {
        is_higher = parts[part][k].abs() > highest[part][k]
        delays[part][k] = if is_higher { u32.wrap(delay) } else { delays[part][k] }
        highest[part][k] = if is_higher { parts[part][k].abs() } else { highest[part][k] }
      }
    }
  }

  var best = [Match {}; batch_size]
  for part in 0..2 {
    for k in 0..lanes {
      best[part * lanes + k] = Match { delay: delays[part][k], strength: highest[part][k] * scale }
    }
  }

  best
}
