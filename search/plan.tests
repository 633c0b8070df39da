import random
import ../format/pace { Stride }
import ./helpers { paced, random_walk, track_of }

const slot_count = 400
const roomy = Limits { max_chain: 9, max_delay: 30, max_leaders: 4 }

// The follower also wanders a little by itself.
fn follower_of(edit rng: random.Rng, leader: [F64], delay: Size, weight: F64) -> List<F64> {
  drift = random_walk(edit rng, slot_count, 10.0)
  List.filled_by(slot_count, at => weight * leader[max(at - delay, 0)] + drift[at])
}

// Returns each gauge's leaders and their delays.
fn links(network: Network) -> List<List<(Int, Int)>> {
  network.nodes.map(
    node => node.model.leaders.map(leader => (Int(leader.gauge), Int(leader.delay)))
  )
}

// The last gauge is the pond, and each of the others follows the next, 5 slots later.
fn cascade() -> List<Track> {
  var rng = random.new(1)
  var gauges: List<List<F64>> = [random_walk(edit rng, slot_count, 100.0)]
  for _ in 0..4 { gauges.insert(0, follower_of(edit rng, gauges[0], 5, 0.9)) }
  gauges.map(values => track_of(values))
}

test "it finds a cascade's leaders and delays" {
  expect links(search(cascade(), slot_count, roomy)) == [[(1, 5)], [(2, 5)], [(3, 5)], [(4, 5)], []]
}

test "with chains of one link, the cascade follows the pond" {
  network = search(cascade(), slot_count, Limits { ..roomy, max_chain: 1 })
  expect links(network) == [[(4, 20)], [(4, 15)], [(4, 10)], [(4, 5)], []]
}

test "a limit of 0, or too short a delay, leaves every gauge alone" {
  limits = each(
    Limits { ..roomy, max_chain: 0 },
    Limits { ..roomy, max_leaders: 0 },
    Limits { ..roomy, max_delay: 4 },
  )

  expect links(search(cascade(), slot_count, limits)) == List.filled(5, [])
}

test "unrelated gauges get no leaders" {
  var rng = random.new(2)
  tracks = List.filled_by(8, _ => track_of(random_walk(edit rng, slot_count, 50.0)))
  expect links(search(tracks, slot_count, roomy)) == List.filled(8, [])
}

test "of two identical gauges, just one follows the other" {
  var rng = random.new(3)
  track = track_of(random_walk(edit rng, slot_count, 50.0))
  expect links(search([track, track], slot_count, roomy)) == [[], [(0, 0)]]
}

test "a weak second cause is found behind many echoes of the first" {
  var rng = random.new(4)
  pond = random_walk(edit rng, slot_count, 200.0)
  air = random_walk(edit rng, slot_count, 40.0)
  from_pond = follower_of(edit rng, pond, 20, 1.0)
  toe = List.filled_by(slot_count, at => from_pond[at] - air[max(at - 2, 0)])
  echoes = List.filled_by(6, i => follower_of(edit rng, pond, i + 1, 1.0))
  tracks = ([toe, pond, air] + echoes).map(values => track_of(values))
  expect links(search(tracks, slot_count, roomy))[0].sorted() == [(1, 20), (2, 2)]
}

test "gaps and spikes don't hide a leader" {
  var rng = random.new(5)
  pond = random_walk(edit rng, slot_count, 100.0)
  tracks = [pond, follower_of(edit rng, pond, 30, -0.5)].map(values => {
    var readings = track_of(values).readings()
    for _ in 0..20 { readings[rng.below(slot_count)] = none }
    for _ in 0..2 { readings[rng.below(slot_count)] = i32.max_value() }
    Track.of(readings)
  })

  expect links(search(tracks, slot_count, roomy)) == [[], [(0, 30)]]
}

test "a follower whose readings are 3% spikes still finds its leader" {
  var rng = random.new(6)
  pond = random_walk(edit rng, slot_count, 100.0)
  var toe = follower_of(edit rng, pond, 7, 2.0)
  for at in 10..slot_count by 33 { toe[at] = 1e9 }
  expect links(search([track_of(pond), track_of(toe)], slot_count, roomy)) == [[], [(0, 7)]]
}

test "a slow follower finds a fast leader's exact delay" {
  var rng = random.new(each(0..10))
  (stride, delay) = (each<Stride>(2, 5, 12), rng.below(31))
  pond = random_walk(edit rng, slot_count, 100.0).map(level => level.round())
  toe = List.filled_by(slot_count, at => 2.0 * pond[max(at - delay, 0)])
  tracks = [track_of(pond), paced(toe, stride, rng.below(stride))]
  expect links(search(tracks, slot_count, roomy)) == [[], [(0, delay)]]
}

test "a slow leader is found at a delay that's no multiple of either pace" {
  var rng = random.new(7)
  (stride, delay) = (each<Stride>(1, 3, 4, 6), each(13, 14, 15))
  corners = random_walk(edit rng, slot_count, 100.0).map(level => level.round())
  pond = List.filled_by(slot_count, at => {
    4.0 * corners[at / 4] + F64(at % 4) * (corners[at / 4 + 1] - corners[at / 4])
  })

  toe = List.filled_by(slot_count, at => pond[max(at - delay, 0)])
  tracks = [paced(pond, 4, 0), paced(toe, stride, 0)]
  expect links(search(tracks, slot_count, roomy)) == [[], [(0, delay)]]
}

test "unrelated gauges get no leaders at any paces" {
  var rng = random.new(8)
  tracks =
    List.filled_by(12, i => paced(random_walk(edit rng, slot_count, 50.0), 1 + i, rng.below(1 + i)))
  expect links(search(tracks, slot_count, roomy)) == List.filled(12, [])
}
