// Says which bytes a block has, and what a block that's been opened holds.

part of block

// ## The header and the sections' bytes

// The lists are indexed by gauge.
spec data Contents {
  schedule: Schedule,
  network: Network,
  names: List<Text>,
  paces: List<Pace>,
  sections: List<List<u8>>,
}

spec fn Contents.has_every_gauge(self) -> Bool {
  @names.size == @network.nodes.size
    and @paces.size == @names.size
    and @sections.size == @names.size
}

spec fn Contents.version(self) -> Version {
  if any pace in @paces { pace.stride > 1 } { 2 } else { 1 }
}

// Whether a reader would accept these.
spec fn Contents.is_valid(self) -> Bool {
  @has_every_gauge()
    and @schedule.slot_count <= max_slots
    and @names.all_distinct(name => name)
    and has_delays_within(@network, @schedule.slot_count)
    and every pace in @paces { pace.fits(@schedule.slot_count) }
}

pub spec fn has_delays_within(network: Network, slot_count: Int) -> Bool {
  every node in network.nodes {
    every leader in node.model.leaders { leader.delay < slot_count }
  }
}

spec fn checksum_bytes(bytes: [u8]) -> List<u8> {
  sum = crc.crc32_of(0, bytes)
  [u8.wrap(sum), u8.wrap(sum >> 8), u8.wrap(sum >> 16), u8.wrap(sum >> 24)]
}

spec fn schedule_bytes(schedule: Schedule) -> List<u8> {
  model.signed_encoding(schedule.start.micros())
    + leb128.encoding(schedule.interval.micros())
    + leb128.encoding(schedule.slot_count)
}

spec fn level_and_pace_bytes(version: Version, level: Size, pace: Pace) -> List<u8> {
  opaque
  if version == 1 { return leb128.encoding(level) }
  if pace.stride == 1 { return leb128.encoding(2 * level) }
  leb128.encoding(2 * level + 1) + leb128.encoding(pace.stride) + leb128.encoding(pace.first)
}

spec fn entry_bytes(version: Version, name: [u8], pace: Pace, node: Node, bytes: [u8]) -> List<u8> {
  leb128.encoding(name.size)
    + name
    + level_and_pace_bytes(version, node.level, pace)
    + node.model.encoding()
    + leb128.encoding(bytes.size)
    + checksum_bytes(bytes)
}

spec fn Contents.entries_from(self, gauge: Int) -> List<u8> {
  decreases @names.size - gauge

  if not (@has_every_gauge() and 0 <= gauge < @names.size) { return [] }
  entry_bytes(@version(), @names[gauge], @paces[gauge], @network.nodes[gauge], @sections[gauge])
    + @entries_from(gauge + 1)
}

spec fn Contents.sections_from(self, gauge: Int) -> List<u8> {
  decreases @sections.size - gauge

  if 0 <= gauge < @sections.size { @sections[gauge] + @sections_from(gauge + 1) } else { [] }
}

spec fn Contents.header(self) -> List<u8> {
  schedule_bytes(@schedule)
    + leb128.encoding(@network.max_chain)
    + leb128.encoding(@names.size)
    + @entries_from(0)
}

// What the header's checksum covers.
spec fn Contents.checked_part(self) -> List<u8> {
  magic.bytes + [@version()] + leb128.encoding(@header().size) + @header()
}

// The bytes of a block, as FORMAT.md describes them.
spec fn Contents.bytes(self) -> List<u8> {
  @checked_part() + checksum_bytes(@checked_part()) + @sections_from(0)
}

// Whether a checksum between the header and the sections matches all the bytes before it.
spec fn is_sealed(bytes: [u8], header: [u8], sections: [u8]) -> Bool {
  end = bytes.size - sections.size - 4
  header.size <= end
    and bytes[end - header.size..end] == header
    and bytes[end + 4..] == sections
    and bytes.le32(end) == crc.crc32_of(0, bytes[..end])
}

spec fn Contents.are_in(self, version: Version, header: [u8], sections: [u8]) -> Bool {
  @is_valid() and version == @version() and header == @header() and sections == @sections_from(0)
}

// Whether these are what's left of the header and the sections, when it's this gauge's turn.
spec fn Contents.is_next(self, version: Version, gauge: Int, header: [u8], sections: [u8]) -> Bool {
  @has_every_gauge()
    and 0 <= gauge < @names.size
    and version == @version()
    and header == @entries_from(gauge)
    and sections == @sections_from(gauge)
}

spec fn Contents.has_gauge(self, gauge: Int, node: Node, entry: Entry) -> Bool {
  @has_every_gauge()
    and 0 <= gauge < @names.size
    and node.level == @network.nodes[gauge].level
    and node.model == @network.nodes[gauge].model.stored()
    and entry.name == @names[gauge]
    and entry.pace == @paces[gauge]
    and entry.section == @sections[gauge]
    and entry.is_intact()
}

spec fn Block.has(self, contents: Contents) -> Bool {
  @schedule == contents.schedule
    and @network.max_chain == contents.network.max_chain
    and @entries.size == contents.names.size
    and every gauge, entry in @entries { contents.has_gauge(gauge, @network.nodes[gauge], entry) }
}

// ## The readings

// Whether these are the bytes that `encode` may write for a month.
pub spec fn is_block_of(bytes: [u8], month: Month) -> Bool {
  opaque
  any contents: Contents {
    contents.is_valid() and bytes == contents.bytes() and contents.is_of(month)
  }
}

spec fn Contents.is_of(self, month: Month) -> Bool {
  month.is_valid()
    and @has_every_gauge()
    and @schedule == month.schedule
    and @names == month.names
    and @network.max_chain == month.max_chain
    and every gauge, track in month.tracks {
      @paces[gauge] == track.pace
        and @sections[gauge] == section.encoding(@network.nodes[gauge].model, track, month.tracks)
    }
}

// Whether this is what a block of that month opens as.
pub spec fn Block.is_of(self, month: Month) -> Bool {
  month.is_valid()
    and @schedule == month.schedule
    and @network.max_chain == month.max_chain
    and @entries.size == month.names.size
    and every gauge, entry in @entries {
      entry.name == month.names[gauge] and @stores(gauge, month.tracks)
    }
}

// Whether the gauge's section is as it was written. Other gauges' sections may be damaged.
pub spec fn Block.stores(self, gauge: Int, tracks: [Track]) -> Bool {
  0 <= gauge < @entries.size
    and tracks.size == @entries.size
    and @entries[gauge].is_intact()
    and section.is_section_of(
      @entries[gauge].section,
      @schedule.slot_count,
      @entries[gauge].pace,
      @network.nodes[gauge].model,
      tracks[gauge],
      tracks,
    )
}

spec fn Block.stores_all(self, gauges: [Size], tracks: [Track]) -> Bool {
  every gauge in gauges { @stores(gauge, tracks) }
}

spec fn agree_on(gauges: [Size], found: [Track], written: [Track]) -> Bool {
  every gauge in gauges {
    gauge < found.size and gauge < written.size and found[gauge] == written[gauge]
  }
}

// Whether the gauge is stored, and its leaders have come back.
spec fn Block.is_ready(self, gauge: Size, found: [Track], written: [Track]) -> Bool {
  @stores(gauge, written)
    and found.size == written.size
    and every leader in @network.nodes[gauge].model.leaders {
      found[leader.gauge] == written[leader.gauge]
    }
}

proof fn opens_as_month(block: Block, contents: Contents, month: Month) {
  require block.has(contents), contents.is_of(month)
  claim block.is_of(month)

  prove every gauge in 0..block.entries.size { block.stores(gauge, month.tracks) } by {
    section.same_encoding(
      contents.network.nodes[gauge].model,
      month.tracks[gauge],
      month.tracks,
      month.tracks,
    )
  }
}

proof fn leaders_are_enough(block: Block, gauge: Size, found: [Track], written: [Track]) {
  require block.is_ready(gauge, found, written)

  spec fitted = block.network.nodes[gauge].model
  claim section.encoding(fitted, written[gauge], found)
    == section.encoding(fitted, written[gauge], written)

  section.same_encoding(fitted, written[gauge], written, found)
  section.same_encoding(fitted, written[gauge], found, found)
}

// ## What the leaders save

// Whether no leader in the block has a weight of 0, and striking out any one would make it larger.
pub spec fn has_real_leaders(bytes: [u8]) -> Bool {
  opaque
  any contents: Contents {
    any month: Month {
      contents.is_valid()
        and bytes == contents.bytes()
        and contents.is_of(month)
        and contents.has_real_leaders(month)
    }
  }
}

spec fn Contents.has_real_leaders(self, month: Month) -> Bool {
  every gauge, node in @network.nodes {
    every i, leader in node.model.leaders {
      leader.weight != 0 and every other: Contents {
        if other.is_of(month) and other.is_struck(self, gauge, i) {
          other.bytes().size > @bytes().size
        }
      }
    }
  }
}

// Whether these have the levels, weights and filters of `whole`, but lack one leader of one gauge.
spec fn Contents.is_struck(self, whole: Contents, gauge: Int, leader: Int) -> Bool {
  @network.nodes.size == whole.network.nodes.size and every at, node in whole.network.nodes {
    @network.nodes[at].level == node.level
      and @network.nodes[at].model
        == if at == gauge { node.model.struck(leader) } else { node.model }
  }
}

// What the writer needs of each gauge's model, for the block's leaders to be real.
pub spec fn are_worth_storing(fitted: Model, track: Track, tracks: [Track]) -> Bool {
  every i in 0..fitted.leaders.size { is_worth_storing(fitted, i, track, tracks) }
}

pub spec fn is_worth_storing(fitted: Model, leader: Int, track: Track, tracks: [Track]) -> Bool {
  0 <= leader < fitted.leaders.size
    and fitted.leaders[leader].weight != 0
    and section.cost(fitted.struck(leader), track, tracks)
      >= section.cost(fitted, track, tracks) + min_saving
}

pub spec fn has_models_worth_storing(nodes: [Node], tracks: [Track]) -> Bool {
  nodes.size == tracks.size
    and every gauge, node in nodes { are_worth_storing(node.model, tracks[gauge], tracks) }
}

proof fn leaders_are_real(contents: Contents, month: Month) {
  require contents.is_of(month), has_models_worth_storing(contents.network.nodes, month.tracks)
  claim contents.has_real_leaders(month)

  prove every gauge, node in contents.network.nodes {
    every i in 0..node.model.leaders.size {
      every other: Contents {
        if other.is_of(month) and other.is_struck(contents, gauge, i) {
          other.bytes().size > contents.bytes().size
        }
      }
    }
  } by {
    striking_costs_bytes(contents, other, month, gauge, i)
  }
}

// The header may shrink, and so may the number that gives its size, but the section grows by more.
proof fn striking_costs_bytes(
  whole: Contents,
  other: Contents,
  month: Month,
  gauge: Int,
  leader: Int,
) {
  require whole.is_of(month), other.is_of(month), other.is_struck(whole, gauge, leader)
  require 0 <= gauge < whole.names.size
  require is_worth_storing(
    whole.network.nodes[gauge].model,
    leader,
    month.tracks[gauge],
    month.tracks,
  )
  claim other.bytes().size > whole.bytes().size

  fitted = whole.network.nodes[gauge].model
  model.striking_shortens(fitted, leader)
  section.cost_is_all_that_differs(fitted, fitted.struck(leader), month.tracks[gauge], month.tracks)
  number_grows_slowly(whole.sections[gauge].size, other.sections[gauge].size)
  one_gauge_differs(whole, other, gauge, 0)
  number_grows_slowly(other.header().size, whole.header().size)
}

proof fn number_grows_slowly(small: Int, large: Int) {
  require small >= 0, large >= 0
  decreases small
  claim if small <= large { leb128.encoding(small).size <= leb128.encoding(large).size }
  claim if large <= small + 128 {
    leb128.encoding(large).size <= leb128.encoding(small).size + 1
  }

  if small >= 128 { number_grows_slowly(small / 128, large / 128) }
}

spec fn Contents.entry_size(self, gauge: Int) -> Int {
  require @has_every_gauge(), 0 <= gauge < @names.size

  @network.nodes[gauge].model.encoding().size + leb128.encoding(@sections[gauge].size).size
}

proof fn one_gauge_differs(a: Contents, b: Contents, gauge: Int, from: Int) {
  require a.has_every_gauge(), b.has_every_gauge(), a.names == b.names, a.paces == b.paces
  require 0 <= gauge < a.names.size, 0 <= from <= a.names.size
  require every at, node in a.network.nodes {
    node.level == b.network.nodes[at].level
      and (at == gauge
        or node.model == b.network.nodes[at].model and a.sections[at] == b.sections[at])
  }

  decreases a.names.size - from
  claim b.entries_from(from).size - a.entries_from(from).size
    == if from <= gauge { b.entry_size(gauge) - a.entry_size(gauge) } else { 0 }
  claim b.sections_from(from).size - a.sections_from(from).size
    == if from <= gauge { b.sections[gauge].size - a.sections[gauge].size } else { 0 }

  if from < a.names.size { one_gauge_differs(a, b, gauge, from + 1) }
}
