import ./goal { Direction, Side }
import ./habit { Cue, Habit }

const high_left = Zone { side: :left, height: :high }
const low_left = Zone { side: :left, height: :low }
const high_middle = Zone { side: :middle, height: :high }
const low_middle = Zone { side: :middle, height: :low }
const high_right = Zone { side: :right, height: :high }
const low_right = Zone { side: :right, height: :low }
const zones = [high_left, high_middle, high_right, low_left, low_middle, low_right]

fn straight(fake: Direction? = none) -> Approach {
  Approach { steps: [:middle, :middle, :middle], fake }
}

fn run(first: Side, last: Side, fake: Direction? = none) -> Approach {
  Approach { steps: [first, :middle, last], fake }
}

fn after_seeing(shots: [(Approach, Zone)]) -> Keeper {
  var keeper = Keeper.new()
  for (approach, ending) in shots { keeper.remember(approach, ending) }
  keeper
}

fn habit_read(keeper: Keeper, approach: Approach) -> Habit? {
  keeper.choose_dive(approach).evidence?.habit
}

test "with nothing to count he buys a fake, or follows the last step" {
  expect Keeper.new().choose_dive(run(:left, :left, fake: :right)).zone == high_right
  expect Keeper.new().choose_dive(run(:right, :left)).zone == high_left
}

test "he learns a favourite corner, and breaks a tie by the latest shot" {
  keeper = after_seeing([(straight(), low_left), (straight(), low_left), (straight(), high_right)])
  expect keeper.choose_dive(straight()).evidence
    == Evidence { habit: Habit { cue: :anything, ending: low_left }, hits: 2, seen: 3 }
  expect after_seeing([(straight(), low_left), (straight(), high_right)])
      .choose_dive(straight()).zone
    == high_right
}

test "he learns what follows each fake" {
  left = (straight(:left), high_right)
  right = (straight(:right), low_left)
  keeper = after_seeing([left, left, right, right, right])
  expect habit_read(keeper, straight(:left)) == Habit { cue: :fake(:left), ending: high_right }
  expect habit_read(keeper, straight(:right)) == Habit { cue: :fake(:right), ending: low_left }
}

test "he learns from the last step, and from the whole run" {
  keeper = after_seeing([
    (run(:left, :left), low_left),
    (run(:right, :left), low_left),
    (run(:left, :right), high_left),
    (run(:left, :right), high_left),
    (run(:right, :right), high_right),
  ])

  expect habit_read(keeper, run(:middle, :left))
    == Habit { cue: :last_step(:left), ending: low_left }
  expect habit_read(keeper, run(:left, :right))
    == Habit { cue: :run([:left, :middle, :right]), ending: high_left }
}

test "of two cues that are as strong, he quotes the plainer" {
  keeper = after_seeing([(straight(:left), low_left), (straight(:left), low_left)])
  expect habit_read(keeper, straight(:left)) == Habit { cue: :anything, ending: low_left }
}

test "he learns a tour of the six zones" {
  keeper = after_seeing((zones[..] + [high_left]).map(zone => (straight(), zone)))
  expect habit_read(keeper, straight()) == Habit { cue: :previous(high_left), ending: high_middle }
}

test "he forgets what's older than eight shots" {
  old_habit = List.filled(30, (straight(:left), low_left))
  keeper = after_seeing(old_habit + List.filled(8, (straight(), high_right)))
  expect keeper.choose_dive(straight(:left)).zone == high_right
}

test "a fake and spin each shorten his reach" {
  steady = Dive { zone: high_left, evidence: none, is_off_balance: false }
  faked = Dive { ..steady, is_off_balance: true }
  expect zones.filter(zone => steady.stops(zone, false)) == [high_left, high_middle, low_left]
  expect zones.filter(zone => faked.stops(zone, false)) == [high_left, low_left]
  expect not steady.stops(low_left, has_spin: true)
}

test "no cue that's on show has stronger evidence than the one he picks" (
  shots: List<(Approach, Zone)>,
  approach: Approach,
) {
  keeper = after_seeing(shots)
  chosen = keeper.choose_dive(approach).evidence else return
  strength = F64(chosen.hits) / F64(chosen.seen + 2)

  // This works from the shots themselves, and shares no counting with the keeper.
  remembered = List.filled_by(shots.size, at => at).filter(at => at >= shots.size - 8)
  for kind in 0..6 {
    alike = remembered.filter(at => {
      past = shots[at].0
      match kind {
        0 => true
        1 => past.fake == approach.fake
        2 => past.steps.last() is not none and past.steps.last() == approach.steps.last()
        3 => past.steps == approach.steps
        4 => past == approach
        else => at > 0 and shots[at - 1].1 == shots[shots.size - 1].1
      }
    })

    for zone in zones {
      expect F64(alike.count(at => shots[at].1 == zone)) / F64(alike.size + 2) <= strength
    }
  }
}
