// Writes and reads a block, which is a header and then a section for each gauge. FORMAT.md has the
// layout.

must not panic

part proofs/block

import crc
import cursor { Cursor }
import leb128
import parallel
import ./model { Model }
import ./network { Network, Node }
import ./pace { Pace, Stride }
import ./schedule { Schedule }
import ./section
import ./track { Track, max_slots }

const magic = "LGC"

// Version 2 adds paces. A block that needs none is still written in version 1.
const newest_version = 2
type Version = u8 where 1 <= it <= newest_version

// A leader has to save this many bytes of its gauge's model and errors, to be sure of making the
// block smaller. It can add a byte to the number that gives the header's size.
pub const min_saving = 2

pub type Damage =
  | not_a_block
  | unknown_version(u8)
  | bad_header
  | wrong_size
  | bad_section(Text)  // This is the name of the gauge whose bytes are damaged.

Damage is Shown {
  fn text(self) -> Text {
    match self {
      :not_a_block => "this isn't a block of gauge readings"
      :unknown_version(number) => "the block is in version {number} of the format, not 1 or 2"
      :bad_header => "the block's header is damaged"
      :wrong_size => "the block is cut short, or has bytes after its end"
      :bad_section(name) => "the readings of {name} are damaged"
    }
  }
}

pub data Entry { name: Str, pace: Pace, section: [u8], checksum: u32 }

// A block whose header has been checked. Its sections haven't been looked at yet.
pub type Block {
  pub readonly schedule: Schedule,
  pub readonly network: Network,
  pub readonly entries: List<Entry>,
} where entries.size == network.nodes.size

// What a block is made from. The lists are indexed by gauge.
pub spec data Month { schedule: Schedule, max_chain: Size, names: List<Text>, tracks: List<Track> }

pub spec fn Month.is_valid(self) -> Bool {
  @schedule.slot_count <= max_slots
    and @names.all_distinct(name => name)
    and @tracks.size == @names.size
    and every track in @tracks {
      track.slot_count == @schedule.slot_count
        and track.pace.fits(track.slot_count)
        and track.changes_only_at_steps()
    }
}

// The names and the tracks are indexed by gauge.
pub fn encode(schedule: Schedule, names: [Str], network: Network, tracks: [Track]) -> List<u8> {
  spec month = Month { schedule, max_chain: network.max_chain, names, tracks }
  require names.size == network.nodes.size,
    tracks.size == names.size,
    schedule.slot_count <= max_slots
  proved require every each_track in tracks { each_track.slot_count == schedule.slot_count }
  claim if month.is_valid() and has_delays_within(network, schedule.slot_count) {
    is_block_of(result, month)
  }

  claim if month.is_valid()
      and has_delays_within(network, schedule.slot_count)
      and has_models_worth_storing(network.nodes, tracks) {
    has_real_leaders(result)
  }

  sections = parallel.filled_by(names.size, gauge => {
    section.encode(network.nodes[gauge].model, tracks[gauge], tracks)
  })

  paces = tracks.map(each_track => each_track.pace)
  spec contents = Contents { schedule, network, names, paces, sections }
  prove if month.is_valid() { contents.is_of(month) }
  prove if month.is_valid() and has_models_worth_storing(network.nodes, tracks) {
    contents.has_real_leaders(month)
  } by {
    leaders_are_real(contents, month)
  }

  assemble(schedule, names, paces, network, sections)
}

fn assemble(
  schedule: Schedule,
  names: [Str],
  paces: [Pace],
  network: Network,
  sections: [List<u8>],
) -> List<u8> {
  spec contents = Contents { schedule, network, names, paces, sections }
  require names.size == network.nodes.size, paces.size == names.size, sections.size == names.size
  claim result == contents.bytes()

  version: Version = if paces.any(pace => pace.stride > 1) { 2 } else { 1 }
  var header = List<u8>()
  leb128.put_zigzag(edit header, schedule.start.micros())
  leb128.put(edit header, u64(schedule.interval.micros()))
  leb128.put(edit header, u64(schedule.slot_count))
  leb128.put(edit header, u64(network.max_chain))
  leb128.put(edit header, u64(names.size))
  for gauge, node in network.nodes {
    invariant header + contents.entries_from(gauge) == contents.header()

    put_entry(edit header, version, names[gauge], paces[gauge], node, sections[gauge])
  }

  var bytes = concat([magic, [version]])
  cursor.put_length_prefixed(edit bytes, header)
  bytes.put_le32(crc.crc32(0, bytes))
  for gauge, each_section in sections {
    invariant bytes + contents.sections_from(gauge) == contents.bytes()

    bytes.extend(each_section)
  }

  bytes
}

fn put_entry(
  edit header: List<u8>,
  version: Version,
  name: Str,
  pace: Pace,
  node: Node,
  bytes: [u8],
) {
  claim header == old header + entry_bytes(version, name, pace, node, bytes)

  cursor.put_length_prefixed(edit header, name)
  put_level_and_pace(edit header, version, node.level, pace)
  node.model.put(edit header)
  leb128.put(edit header, u64(bytes.size))
  header.put_le32(crc.crc32(0, bytes))
}

// A bit of the level's number says whether a pace follows, so that one slow gauge doesn't cost
// every other gauge a byte.
fn put_level_and_pace(edit header: List<u8>, version: Version, level: Size, pace: Pace) {
  claim header == old header + level_and_pace_bytes(version, level, pace)

  if version == 1 {
    leb128.put(edit header, u64(level))
  } else if pace.stride == 1 {
    leb128.put(edit header, u64(2 * level))
  } else {
    leb128.put(edit header, u64(2 * level + 1))
    leb128.put(edit header, u64(pace.stride))
    leb128.put(edit header, u64(pace.first))
  }
}

pub fn Block.open(bytes: [u8]) -> Block fails Damage {
  claim never panics
  claim if succeeds { split(bytes) succeeds }
  claim every month: Month {
    if is_block_of(bytes, month) { succeeds and result.is_of(month) }
  }

  (version, header, sections) = split(bytes) catch cursor.Error(_) { fail :wrong_size }
  block = (parse(version, header, sections) catch cursor.Error(_) { none }) else fail :bad_header
  prove every month: Month {
    every contents: Contents {
      if block.has(contents) and contents.is_of(month) { block.is_of(month) }
    }
  } by {
    opens_as_month(block, contents, month)
  }

  block
}

// Returns the version and the header, once their checksum has matched, and the bytes after that.
fn split(bytes: [u8]) -> (Version, [u8], [u8]) {
  claim if succeeds { is_sealed(bytes, result.1, result.2) }
  claim every contents: Contents {
    if contents.is_valid() and bytes == contents.bytes() {
      succeeds and contents.are_in(result.0, result.1, result.2)
    }
  }

  if not bytes.starts_with(magic) { fail Damage.not_a_block }
  var input = cursor.new(bytes)
  _ = input.bytes(magic.size)
  found_version = input.u8()
  version = Version.of(found_version) else fail Damage.unknown_version(found_version)
  header = input.length_prefixed()
  prove every contents: Contents {
    if contents.is_valid() and bytes == contents.bytes() {
      header == contents.header() and bytes[..input.position()] == contents.checked_part()
    }
  }

  checksum = crc.crc32(0, bytes[..input.position()])
  if input.le32() != checksum { fail Damage.bad_header }
  (version, header, input.rest)
}

// Returns none if the header says something impossible.
fn parse(version: Version, header: [u8], sections: [u8]) -> Block? {
  claim every contents: Contents {
    if contents.are_in(version, header, sections) {
      succeeds and result is some(block) and block.has(contents)
    }
  }

  var input = cursor.new(header)
  schedule = try parse_schedule(edit input)
  max_chain = input.varint_size()
  gauge_count = input.varint_size()

  var nodes = List<Node>(), entries = List<Entry>(), names = Set<Text>(), rest = sections
  for gauge in 0..gauge_count {
    invariant nodes.size == gauge, entries.size == gauge
    invariant every name in names {
      any entry in entries { entry.name == name }
    }

    invariant every contents: Contents {
      if contents.are_in(version, header, sections) {
        schedule == contents.schedule
          and max_chain == contents.network.max_chain
          and gauge_count == contents.names.size
          and input.rest == contents.entries_from(gauge)
          and rest == contents.sections_from(gauge)
          and every k in 0..gauge { contents.has_gauge(k, nodes[k], entries[k]) }
      }
    }

    spec (unread, unused) = (input.rest, rest)
    prove every contents: Contents {
      if contents.are_in(version, header, sections) {
        contents.is_next(version, gauge, unread, unused)
      }
    }

    (node, entry) = try parse_entry(edit input, version, rest, proof_only(gauge))
    if names.has(entry.name) or not entry.pace.fits(schedule.slot_count) { return none }
    if node.model.leaders.any(leader => leader.delay >= schedule.slot_count) { return none }
    names.add(entry.name)
    nodes.push(node)
    entries.push(entry)
    rest = rest[entry.section.size..]
  }

  if not input.is_at_end() { return none }
  if not rest.is_empty() { fail Damage.wrong_size }
  prove every contents: Contents {
    if contents.are_in(version, header, sections) { network.is_layered(nodes, max_chain) }
  }

  Block { schedule, network: try Network.of(nodes, max_chain), entries }
}

fn parse_schedule(edit input: Cursor) -> Schedule? {
  claim every written: Schedule {
    if written.slot_count <= max_slots and (old input.rest).starts_with(schedule_bytes(written)) {
      succeeds
        and result == some(written)
        and old input.rest == schedule_bytes(written) + input.rest
    }
  }

  start = try Moment.checked_from_micros(input.zigzag_varint())
  interval = try Duration.checked_from_micros(try Int.of(input.varint()))
  slot_count = input.varint_size()
  if slot_count > max_slots { return none }
  Schedule.of(start, interval, slot_count)
}

// The gauge's section is at the start of `sections`.
fn parse_entry(
  edit input: Cursor,
  version: Version,
  sections: [u8],
  gauge: ProofOnly<Int>,
) -> (Node, Entry)? {
  claim if succeeds and result is some((_, entry)) { entry.section.size <= sections.size }
  claim every contents: Contents {
    if contents.is_next(version, gauge, old input.rest, sections) {
      succeeds
        and result is some((node, entry))
        and contents.has_gauge(gauge, node, entry)
        and input.rest == contents.entries_from(gauge + 1)
    }
  }

  name = try input.length_prefixed().utf8()
  (level, pace) = try parse_level_and_pace(edit input, version)
  node = Node { level, model: try Model.parse(edit input) }
  size = input.varint_size()
  if size > sections.size { fail Damage.wrong_size }
  (node, Entry { name, pace, section: sections[..size], checksum: input.le32() })
}

fn parse_level_and_pace(edit input: Cursor, version: Version) -> (Size, Pace)? {
  claim every level: Size {
    every pace: Pace {
      if (version == 2 or pace.stride == 1)
          and (old input.rest).starts_with(level_and_pace_bytes(version, level, pace)) {
        succeeds
          and result == some((level, pace))
          and old input.rest == level_and_pace_bytes(version, level, pace) + input.rest
      }
    }
  }

  if version == 1 { return (input.varint_size(), Pace {}) }
  number = input.varint()
  level = try Size.of(number / 2)
  if number % 2 == 0 { return (level, Pace {}) }
  (stride, first) = (try Stride.of(input.varint_size()), input.varint_size())
  if stride == 1 or first >= stride { return none }
  (level, Pace { stride, first })
}

pub fn Block.find(self, name: Str) -> Size? {
  claim if result is some(gauge) { gauge < @entries.size and @entries[gauge].name == name }
  claim (result is none) == every entry in @entries { entry.name != name }

  @entries.find_where(entry => entry.name == name)
}

pub fn Block.read_all(self) -> List<List<i32?>> fails Damage {
  claim if succeeds {
    result.size == @entries.size and every entry in @entries { entry.is_intact() }
  }

  claim if succeeds {
    every readings in result { readings.size == @schedule.slot_count }
  }

  claim every month: Month {
    if @is_of(month) {
      succeeds and every gauge, track in month.tracks { result[gauge] == track.readings() }
    }
  }

  gauges = List<Size>.filled_by(@entries.size, gauge => gauge)
  prove every gauge in 0..@entries.size { gauges[gauge] == gauge and gauges.has(gauge) }
  parallel.map(@decode(gauges), track => track.readings())
}

pub fn Block.read_one(self, gauge: Size) -> List<i32?> fails Damage {
  require gauge < @entries.size

  // Only the gauge and those that it depends on are decoded.
  claim before Block.decode_layer(_, layer, _) {
    every decoded in layer { @network.needed_for(gauge).has(decoded) }
  }

  claim never uses section.decode except [Block.decode_layer]

  claim if succeeds {
    every needed in @network.needed_for(gauge) { @entries[needed].is_intact() }
  }

  claim if succeeds { result.size == @schedule.slot_count }

  // It comes back whatever has happened to the other sections.
  claim every written: List<Track> {
    if @stores_all(@network.needed_for(gauge), written) {
      succeeds and result == written[gauge].readings()
    }
  }

  @decode(@network.needed_for(gauge))[gauge].readings()
}

// Returns a track for every gauge, which is empty unless it's listed.
fn Block.decode(self, gauges: [Size]) -> List<Track> fails Damage {
  proved require @network.is_closed(gauges)
  claim before Block.decode_layer(_, layer, _) {
    every gauge in layer { gauges.has(gauge) }
  }

  claim if succeeds {
    every gauge, track in result { gauges.has(gauge) or track.slot_count == 0 }
  }

  claim if succeeds {
    result.size == @entries.size and @are_decoded(gauges, result)
  }

  claim every written: List<Track> {
    if @stores_all(gauges, written) { succeeds and agree_on(gauges, result, written) }
  }

  var tracks = List.filled(@entries.size, Track.of([]))
  layers = @network.in_layers(gauges)
  for done, layer in layers {
    invariant tracks.size == @entries.size, every i in 0..done { @are_decoded(layers[i], tracks) }
    invariant every written: List<Track> {
      if @stores_all(gauges, written) {
        every i in 0..done { agree_on(layers[i], tracks, written) }
      }
    }

    prove every written: List<Track> {
      if @stores_all(gauges, written) {
        every gauge in layer { @is_ready(gauge, tracks, written) }
      }
    }

    decoded = @decode_layer(layer, tracks)
    for i, track in take decoded {
      invariant tracks.size == @entries.size, every k in 0..done { @are_decoded(layers[k], tracks) }
      invariant @are_decoded(layer[..i], tracks)
      invariant every written: List<Track> {
        if @stores_all(gauges, written) {
          agree_on(layer[..i], tracks, written)
            and every k in 0..done { agree_on(layers[k], tracks, written) }
        }
      }

      tracks[layer[i]] = track
    }
  }

  tracks
}

// Each gauge's leaders have to have been decoded already.
fn Block.decode_layer(self, layer: [Size], tracks: [Track]) -> List<Track> fails Damage {
  proved require every gauge in layer { @can_decode(gauge, tracks) }
  claim if succeeds {
    result.size == layer.size and every i, track in result { @is_decoded(layer[i], track) }
  }

  claim every written: List<Track> {
    if every gauge in layer { @is_ready(gauge, tracks, written) } {
      succeeds and every i, gauge in layer { result[i] == written[gauge] }
    }
  }

  attempts = parallel.filled_by(layer.size, i => @decode_section(layer[i], tracks))
  spec tried = attempts
  var decoded = List<Track>()
  for i, attempt in take attempts {
    invariant decoded.size == i, every k in 0..i { tried[k] == some(decoded[k]) }

    decoded.push(attempt else fail :bad_section(@entries[layer[i]].name))
  }

  decoded
}

pub spec fn Entry.is_intact(self) -> Bool { crc.crc32(0, @section) == @checksum }

spec fn Block.is_decoded(self, gauge: Size, track: Track) -> Bool {
  gauge < @entries.size and @entries[gauge].is_intact() and track.slot_count == @schedule.slot_count
}

spec fn Block.are_decoded(self, gauges: [Size], tracks: [Track]) -> Bool {
  every gauge in gauges { gauge < tracks.size and @is_decoded(gauge, tracks[gauge]) }
}

// Whether the gauge's leaders have all been decoded.
spec fn Block.can_decode(self, gauge: Size, tracks: [Track]) -> Bool {
  gauge < @entries.size
    and section.has_leaders(@network.nodes[gauge].model, @schedule.slot_count, tracks)
}

// Returns none if the section is damaged.
fn Block.decode_section(self, gauge: Size, tracks: [Track]) -> Track? {
  proved require @can_decode(gauge, tracks)
  claim if result is some(track) { @is_decoded(gauge, track) }
  claim every written: List<Track> {
    if @is_ready(gauge, tracks, written) { result == some(written[gauge]) }
  }

  prove every written: List<Track> {
    if @is_ready(gauge, tracks, written) {
      section.is_section_of(
        @entries[gauge].section,
        @schedule.slot_count,
        @entries[gauge].pace,
        @network.nodes[gauge].model,
        written[gauge],
        tracks,
      )
    }
  } by {
    leaders_are_enough(self, gauge, tracks, written)
  }

  entry = @entries[gauge]
  if crc.crc32(0, entry.section) != entry.checksum { return none }
  section.decode(
    entry.section,
    @schedule.slot_count,
    entry.pace,
    @network.nodes[gauge].model,
    tracks,
  )
}
