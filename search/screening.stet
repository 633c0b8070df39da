// Decides which of a gauge's candidates deserve a trial, by estimates that take far less time than
// fitting and coding it. `current` is always the gauge's best fit so far.

must only panic explicitly

import ../format/model { Filter, Leader }
import ../format/section { are_in_step }
import ./aligned { Aligned, column_of }
import ./delays { Match }
import ./filters { unpredicted }
import ./fit { Fit }
import ./masks { once_settled }
import ./regression { Problem }
import ./survey { Survey }

// A few candidates are fitted and coded, and a few more wait for the next round.
const max_trials = 2
const max_waiting = 6

// A leader takes about this many bits to store. Chance seldom makes a match seem to save as many.
const leader_cost = 40.0

// An unrelated gauge seems to save this many bits at fewer than one delay in ten million.
const chance_saving = 24.0

// A fit can't do as well as a perfect match suggests, since its readings are rounded.
const min_unexplained = 1e-4

// This is enough to halve the slowest pace down to a slot, with a move at each size. Stopping early
// would only cost bytes.
const max_tuning_steps = 64

// The bits that a candidate has to seem to save at its match's delay, and again once that delay has
// been tuned. The second is none if there's nothing to tune.
data Hurdles { as_matched: F64, once_tuned: F64? }

// Both lists have the most promising first.
pub data Shortlist { trials: List<Leader>, waiting: List<Leader> }

// A gauge and its present leaders, through a filter, ready to be tried with one more.
type Screen { gauge: Size, used: List<F32>, filter: Filter, present: Aligned, weights: List<F64> }

// Between gauges that are in step, a match's delay is exact, so one hurdle settles it. If either
// has a slower pace, even a perfect leader can look poor until its delay has been tuned, so the
// real hurdle comes after that.
fn hurdles(follower: Size, leader: Size, survey: Survey) -> Hurdles {
  require follower < survey.tracks.size, leader < survey.tracks.size

  if are_in_step(survey.tracks[follower].pace, survey.tracks[leader].pace) {
    Hurdles { as_matched: leader_cost, once_tuned: none }
  } else {
    Hurdles { as_matched: 0.0, once_tuned: chance_saving }
  }
}

// Returns the bits by which each gauge's match clears its first hurdle, or 0. A match's strength is
// a correlation, whose square is the share of the variance that it explains.
pub fn expected_savings(gauge: Size, current: Fit, matches: [Match], survey: Survey) -> List<i32> {
  require gauge < matches.size, matches.size == survey.tracks.size
  claim result.size == matches.size

  basis = current.basis()
  all_steps = F64(current.errors.bases.count(each_basis => each_basis == basis))
  var savings = List.filled_by(matches.size, leader => {
    explained = F64(matches[leader].strength).powi(2)
    steps = all_steps * F64(matches[leader].coverage)
    bits = -steps / 2.0 * max(1.0 - explained, min_unexplained).log2()
    i32((bits - hurdles(gauge, leader, survey).as_matched).to_int_clamped(0, i32.max_value()))
  })

  savings[gauge] = 0
  savings
}

// A candidate is ranked by what it would add to the present leaders. That can be far more than its
// match suggests, when it's the difference between it and one of them that helps.
pub fn shortlist(gauge: Size, current: Fit, candidates: [Leader], survey: Survey) -> Shortlist {
  proved require can_screen(gauge, current, survey), survey.can_link(candidates)
  claim are_among(result.trials, candidates, survey), are_among(result.waiting, candidates, survey)

  screen = Screen.new(gauge, current, current.filter(), survey)
  savings = candidates.map(candidate => screen.saving(candidate, survey))
  ranked = List
    .filled_by(savings.size, i => i)
    .filter(i => savings[i] >= hurdles(gauge, candidates[i].gauge, survey).as_matched)
    .sorted_by(i => -savings[i])
    .map(i => candidates[i])

  var trials = List<Leader>()
  for candidate in ranked.first_items(max_trials) {
    if hurdles(gauge, candidate.gauge, survey).once_tuned is some(hurdle) {
      best = tuned(gauge, current, candidate, survey)
      if screen.saving_at_its_pace(best, survey) >= hurdle { trials.push(best) }
    } else {
      trials.push(candidate)
    }
  }

  Shortlist { trials, waiting: copy ranked.first_items(max_waiting) }
}

// Whether the gauge has room for another leader.
pub spec fn can_screen(gauge: Size, current: Fit, survey: Survey) -> Bool {
  survey.is_valid()
    and survey.has_fit(gauge, current)
    and current.model.leaders.size < model.max_leaders
}

// Whether each of these is a candidate's gauge, at a delay that's allowed.
pub spec fn are_among(chosen: [Leader], candidates: [Leader], survey: Survey) -> Bool {
  every leader in chosen {
    leader.delay <= survey.max_delay
      and any candidate in candidates { candidate.gauge == leader.gauge }
  }
}

// Between gauges with slower paces, a match only gives the delay to within about a pace. So this
// moves it while that helps, by smaller and smaller steps.
fn tuned(gauge: Size, current: Fit, candidate: Leader, survey: Survey) -> Leader {
  require gauge < survey.tracks.size, candidate.gauge < survey.tracks.size
  proved require can_screen(gauge, current, survey), survey.can_link([candidate])
  claim result.gauge == candidate.gauge, result.delay <= survey.max_delay

  (own, its) = (survey.tracks[gauge].pace.stride, survey.tracks[candidate.gauge].pace.stride)

  // Of a leader that's no faster, a filter leaves mostly the corners between its straight lines.
  // Those match at one delay, with no hint of it at the next.
  screen = Screen.new(gauge, current, if its >= own { Filter {} } else { current.filter() }, survey)
  var best = candidate, most = screen.saving(candidate, survey), step = max(own, its) / 2
  for _ in 0..max_tuning_steps {
    if step == 0 { break }
    earlier = Leader { ..best, delay: max(best.delay - step, 0) }
    later = Leader { ..best, delay: min(best.delay + step, survey.max_delay) }
    (if_earlier, if_later) = (screen.saving(earlier, survey), screen.saving(later, survey))
    (better, saving) = if if_earlier >= if_later {
      (earlier, if_earlier)
    } else {
      (later, if_later)
    }

    if saving > most { (best, most) = (better, saving) } else { step /= 2 }
  }

  best
}

fn Screen.new(gauge: Size, current: Fit, filter: Filter, survey: Survey) -> Screen {
  proved require can_screen(gauge, current, survey)
  claim result.is_in(survey)

  used = current.used()
  present =
    Aligned.of(gauge, current.model.leaders, used, survey.tracks, survey.samples).through(filter)
  Screen { gauge, used, filter, present, weights: fit.real_weights(current.model) }
}

spec fn Screen.is_in(self, survey: Survey) -> Bool {
  survey.is_valid()
    and @gauge < survey.tracks.size
    and @used.size == @present.target.size == survey.tracks[@gauge].slots.size
    and @weights.size == @present.columns.size < model.max_leaders
}

// Estimates how many bits the candidate would save, if it joined the present leaders.
fn Screen.saving(self, candidate: Leader, survey: Survey) -> F64 {
  proved require @is_in(survey), survey.can_link([candidate])

  (column, mask) = @column_for(candidate, survey)
  @last_saving(@problem_with(column, mask))
}

// The same, with just one row for each of a slower candidate's paces. The slots between its
// readings aren't more evidence.
fn Screen.saving_at_its_pace(self, candidate: Leader, survey: Survey) -> F64 {
  proved require @is_in(survey), survey.can_link([candidate])

  (own, its) = (survey.tracks[@gauge].pace.stride, survey.tracks[candidate.gauge].pace.stride)
  (column, mask) = @column_for(candidate, survey)
  @last_saving(Aligned.pooled(@problem_with(column, mask), max(its / own, 1)).problem())
}

// Returns what the filter wouldn't predict of the candidate's movements, and the rows that count.
fn Screen.column_for(self, candidate: Leader, survey: Survey) -> (List<F32>, List<F32>) {
  proved require @is_in(survey), survey.can_link([candidate])
  claim result.0.size == @used.size, result.1.size == @used.size

  (moved, mask) = column_of(@gauge, candidate, @used, @present.mask, survey.tracks, survey.samples)
  (unpredicted(@filter, moved), once_settled(mask, @filter.stored_count()))
}

fn Screen.problem_with(self, column: [F32], mask: [F32]) -> Problem {
  proved require column.size == mask.size == @present.target.size,
    @present.columns.size < model.max_leaders
  claim result.is_rectangular(), result.columns.size == @present.columns.size + 1

  var problem = Problem { ..@present.problem(), mask }
  problem.columns.push(column)
  problem
}

// The last column is the candidate's, whose weight starts from 0.
fn Screen.last_saving(self, problem: Problem) -> F64 {
  proved require problem.is_rectangular(), problem.columns.size == @weights.size + 1

  var weights = @weights + [0.0]
  regression.improve(problem, edit weights)[@weights.size]
}
