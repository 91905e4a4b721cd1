import random
import ./goal {
  Direction, Side, high_left, high_middle, high_right, low_left, low_middle, low_right,
}
import ./habit { Cue }

const zones = [high_left, high_middle, high_right, low_left, low_middle, low_right]

fn straight(fake: Direction? = none) -> Approach {
  Approach { steps: [:middle, :middle, :middle], fake }
}

fn run(first: Side, last: Side, fake: Direction? = none) -> Approach {
  Approach { steps: [first, :middle, last], fake }
}

fn after_seeing(shots: [(Approach, Zone)]) -> Keeper {
  var keeper = Keeper.new(:rookie)
  for (approach, ending) in shots { keeper.remember(approach, ending) }
  keeper
}

fn habit_read(keeper: Keeper, approach: Approach) -> Habit? {
  keeper.choose_dive(approach, is_ragged: false).evidence?.habit
}

test "with nothing to count he buys a fake, or follows the last step" {
  expect Keeper.new(:rookie).choose_dive(run(:left, :left, fake: :right), is_ragged: false).zone
    == high_right
  expect Keeper.new(:rookie).choose_dive(run(:right, :left), is_ragged: false).zone == high_left
}

test "he learns a favourite corner, and breaks a tie by the latest shot" {
  keeper = after_seeing([(straight(), low_left), (straight(), low_left), (straight(), high_right)])
  expect keeper.choose_dive(straight(), is_ragged: false).evidence
    == Evidence { habit: Habit { cue: :anything, ending: low_left }, hits: 2, seen: 3 }
  expect after_seeing([(straight(), low_left), (straight(), high_right)])
      .choose_dive(straight(), is_ragged: false).zone
    == high_right
}

test "he learns what follows each fake" {
  left = (straight(:left), high_right)
  right = (straight(:right), low_left)
  keeper = after_seeing([left, left, right, right, right])
  expect habit_read(keeper, straight(:left)) == Habit { cue: :fake(:left), ending: high_right }
  expect habit_read(keeper, straight(:right)) == Habit { cue: :fake(:right), ending: low_left }
}

test "he learns from the last step, and from the whole run" {
  keeper = after_seeing([
    (run(:left, :left), low_left),
    (run(:right, :left), low_left),
    (run(:left, :right), high_left),
    (run(:left, :right), high_left),
    (run(:right, :right), high_right),
  ])

  expect habit_read(keeper, run(:middle, :left))
    == Habit { cue: :last_step(:left), ending: low_left }
  expect habit_read(keeper, run(:left, :right))
    == Habit { cue: :run([:left, :middle, :right]), ending: high_left }
}

test "of two cues that are as strong, he quotes the plainer" {
  keeper = after_seeing([(straight(:left), low_left), (straight(:left), low_left)])
  expect habit_read(keeper, straight(:left)) == Habit { cue: :anything, ending: low_left }
}

test "he learns a tour of the six zones" {
  keeper = after_seeing((zones[..] + [high_left]).map(zone => (straight(), zone)))
  expect habit_read(keeper, straight()) == Habit { cue: :previous(high_left), ending: high_middle }
}

test "he forgets what's older than eight shots" {
  old_habit = List.filled(30, (straight(:left), low_left))
  keeper = after_seeing(old_habit + List.filled(8, (straight(), high_right)))
  expect keeper.choose_dive(straight(:left), is_ragged: false).zone == high_right
}

test "a fake and spin each shorten his reach" {
  steady = Dive { zone: high_left, evidence: none, saw_fake: false }
  faked = Dive { ..steady, saw_fake: true }
  expect zones.filter(zone => steady.stops(zone, false)) == [high_left, high_middle, low_left]
  expect zones.filter(zone => faked.stops(zone, false)) == [high_left, low_left]
  expect not steady.stops(low_left, has_spin: true)
}

test "after a ragged run the Cat reaches as if there were no fake or spin, and the Rookie doesn't" {
  (rival, is_ragged, reach) = each(
    (Rival.cat, true, [high_left, high_middle, low_left][..]),
    (Rival.cat, false, [high_left][..]),
    (Rival.rookie, true, [high_left][..]),
  )

  dive = Keeper.new(rival).choose_dive(straight(:left), is_ragged)
  expect zones.filter(zone => dive.stops(zone, has_spin: zone.height is :low)) == reach
}

test "a fake is stale for the Professor while he remembers three to that side, whatever the runs" {
  lefts = [straight(:left), run(:left, :left, fake: :left), run(:right, :right, fake: :left)]
  count = each(2, 3)
  others = each(5, 6)
  rival = each(Rival.all)
  var keeper = Keeper.new(rival)
  for approach in lefts[..count] + List.filled(others, straight()) {
    keeper.remember(approach, high_left)
  }

  expect keeper.flaws(straight(:left), false).is_stale
    == (rival is :professor and count == 3 and others == 5)
  expect not keeper.flaws(straight(:right), false).is_stale
  expect not keeper.flaws(straight(), false).is_stale
}

test "a stale fake doesn't shorten his reach, but spin still does" {
  dive = Dive { zone: high_left, evidence: none, saw_fake: true, flaws: Flaws { is_stale: true } }
  expect zones.filter(zone => dive.stops(zone, zone.height is :low)) == [high_left, high_middle]
}

test "a telltale overrules a favourite corner once he has seen it twice" {
  usual = List.filled(6, (straight(:left), high_right))
  telltale = (straight(:right), low_left)
  expect habit_read(after_seeing(usual + [telltale]), straight(:right))
    == Habit { cue: :anything, ending: high_right }
  expect after_seeing(usual + [telltale, telltale])
      .choose_dive(straight(:right), is_ragged: false).evidence
    == Evidence { habit: Habit { cue: :fake(:right), ending: low_left }, hits: 2, seen: 2 }
}

test "of two sure cues he follows the one seen more often, or else the plainer" {
  by_fake = List.filled(2, (straight(:right), low_left))
  by_step = (run(:left, :left), low_middle)
  usual = (straight(), high_right)
  both = run(:right, :left, fake: :right)
  expect habit_read(after_seeing(List.filled(4, usual) + by_fake + [by_step, by_step]), both)
    == Habit { cue: :fake(:right), ending: low_left }
  expect habit_read(after_seeing(List.filled(3, usual) + by_fake + List.filled(3, by_step)), both)
    == Habit { cue: :last_step(:left), ending: low_middle }
}

// A plain model of his read. It works from the shots themselves, and shares no counting with the
// keeper. This lists every ending of every cue, in the order in which they win ties.
fn model_counts(shots: [(Approach, Zone)], approach: Approach) -> List<Evidence> {
  remembered = List.filled_by(shots.size, at => at).filter(at => at >= shots.size - 8)
  previous = shots.last()?.1
  cues: List<Cue?> = [
    :anything,
    :fake(approach.fake),
    approach.steps.last().map(side => Cue.last_step(side)),
    :run(approach.steps),
    :run_and_fake(approach),
    previous.map(zone => Cue.previous(zone)),
  ]

  var counts = List<Evidence>()
  for kind, shown in cues {
    cue = shown else continue
    alike = remembered.filter(at => {
      past = shots[at].0
      match kind {
        0 => true
        1 => past.fake == approach.fake
        2 => past.steps.last() == approach.steps.last()
        3 => past.steps == approach.steps
        4 => past == approach
        else => at > 0 and shots[at - 1].1 == previous
      }
    })

    for ending in alike.reversed().map(at => shots[at].1) {
      hits = alike.count(at => shots[at].1 == ending)
      counts.push(Evidence { habit: Habit { cue: copy cue, ending }, hits, seen: alike.size })
    }
  }

  counts
}

// Returns whether a sure cue overruled the strongest.
fn expect_model_read(shots: [(Approach, Zone)], approach: Approach) -> Bool {
  counts = model_counts(shots, approach)
  strongest = counts.sorted_by(one => -F64(one.hits) / F64(one.seen + 2)).first()
  sure = counts.filter(one => one.seen > 1 and one.hits == one.seen)
  best_sure = sure.sorted_by(one => -one.seen).first()
  is_overruled = best_sure is not none and best_sure?.habit.ending != strongest?.habit.ending

  dive = after_seeing(shots).choose_dive(approach, is_ragged: false)
  expect dive.evidence == if is_overruled { best_sure } else { strongest }
  expect shots.is_empty() or dive.zone == dive.evidence?.habit.ending
  is_overruled
}

test "he reads any shot as a plain model does" (shots: List<(Approach, Zone)>, approach: Approach) {
  _ = expect_model_read(shots, approach)
}

// Generated shots are too varied to make many cues sure.
test "he reads a player with a few habits as a plain model does" {
  var rng = random.new(each(1, 2, 3)), shots = List<(Approach, Zone)>(), overruled = 0
  for _ in 0..600 {
    fake: Direction? = if rng.below(3) == 0 { none } else { Direction.all[rng.below(2)] }
    approach = run(Side.all[rng.below(2)], Side.all[rng.below(3)], fake)
    if expect_model_read(shots, approach) { overruled += 1 }
    ending = match (fake, approach.steps.last()) {
      _ if rng.below(10) == 0 => zones[rng.below(6)]
      (some(:right), some(:left | :middle)) => low_left
      (_, some(:left)) => low_right
      else => high_right
    }

    shots.push((approach, ending))
  }

  expect overruled >= 20
}
