// Fits one gauge's model, and measures it by coding the gauge.

must only panic explicitly

import ../format/model { Filter, Leader, Model, Shift }
import ../format/section { Basis, Errors }
import ../format/track { Track }
import ./aligned { Aligned, can_align }
import ./filters
import ./masks
import ./regression
import ./samples { Samples }

// The size counts the bytes of the model and of its errors.
pub data Fit { model: Model, size: Size, errors: Errors } where size <= 1 << 48

// Fits a gauge to its own past.
pub fn alone(track: Track, samples: Samples) -> Fit {
  claim result.model.leaders.size == 0, result.errors.bases.size == track.slots.size

  measure(Model { own: filters.fitted_to(samples) }, track, [])
}

// Fits a gauge to its model's leaders, starting from the weights that they have. The tracks and the
// samples are indexed by gauge.
//
// The best weights depend on the filter that follows them, and the filter on the weights, so this
// takes turns between the two.
pub fn with_leaders(gauge: Size, start: Model, tracks: [Track], samples: [Samples]) -> Fit {
  proved require can_align(gauge, start.leaders, tracks, samples)
  claim have_same_links(result.model.leaders, start.leaders)
  claim result.errors.bases.size == tracks[gauge].slots.size
  claim result.size == section.cost(result.model, tracks[gauge], tracks)

  led = masks.of(section.bases(start, tracks[gauge], tracks), basis => basis is :leaders)
  aligned = Aligned.of(gauge, start.leaders, led, tracks, samples)
  var weights = real_weights(start)
  _ = regression.improve(aligned.through(start.led).problem(), edit weights)
  filter = filters.fitted_to(Samples.new(aligned.leftovers(weights), led))
  _ = regression.improve(aligned.through(filter).problem(), edit weights)

  var fitted = Model { ..start, shift: shift_for(weights), led: filter }
  for i, edit leader in fitted.leaders {
    scaled = weights[i].ldexp(fitted.shift).round()
    leader.weight = scaled.to_int_clamped(-model.max_leader_weight, model.max_leader_weight)
  }

  measure(fitted, tracks[gauge], tracks)
}

// Whether the lists differ only in their weights.
pub spec fn have_same_links(a: [Leader], b: [Leader]) -> Bool {
  a.size == b.size
    and every i in 0..a.size { a[i].gauge == b[i].gauge and a[i].delay == b[i].delay }
}

// Returns the basis of the slots that another leader could help: those that all the present ones,
// if any, have readings for.
pub fn Fit.basis(self) -> Basis {
  if @model.leaders.is_empty() { :own_past } else { :leaders }
}

// Returns a mask of those slots.
pub fn Fit.used(self) -> List<F32> {
  claim result.size == @errors.bases.size

  basis = @basis()
  masks.of(@errors.bases, each_basis => each_basis == basis)
}

// Returns the filter that's used in those slots.
pub fn Fit.filter(self) -> Filter {
  if @model.leaders.is_empty() { @model.own } else { @model.led }
}

pub fn real_weights(of: Model) -> List<F64> {
  claim result.size == of.leaders.size

  of.leaders.map(leader => of.real_weight(leader))
}

pub fn measure(take model: Model, track: Track, tracks: [Track]) -> Fit {
  proved require section.has_leaders(model, track.slot_count, tracks)
  claim result.model == model, result.errors.bases.size == track.slots.size
  claim result.size == section.cost(model, track, tracks)

  var bytes = List<u8>()
  model.put(edit bytes)
  errors = section.errors(model, track, tracks)
  errors.put(edit bytes)
  Fit { model, size: bytes.size, errors }
}

// Returns the largest shift that lets every weight fit its range.
fn shift_for(weights: [F64]) -> Shift {
  largest = weights.map(weight => weight.abs()).max() else 0.0
  (F64(model.max_leader_weight) / largest).log2().floor().to_int_clamped(0, model.max_shift)
}
