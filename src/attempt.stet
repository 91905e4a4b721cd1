// One attempt, from the first step until the ball is thrown or the whistle blows. Times count from
// the start of the program.
import ./aim { Adjustment, Aim }
import ./approach { Approach, max_steps }
import ./goal { Direction, Side }
import ./rhythm { Timing }

// `wait` only lets time pass.
pub type Move = step(Side) | stutter | jump | fake(Direction) | adjust(Adjustment) | shoot | wait

pub type Foul = fourth_step | landed

pub type End = thrown | cancelled(Foul)

pub data Jump { takes_off: Duration, lands: Duration }

pub type Attempt {
  pub readonly approach: Approach = Approach {},
  pub readonly aim: Aim = Aim {},
  // One for each step after the first, including a stutter, and one for the jump.
  pub readonly timings: List<Timing> = [],
  // The beat runs from the last step, even if that was a stutter.
  pub readonly last_step_at: Duration = 0s,
  // A stride is a step that goes somewhere.
  pub readonly last_stride_at: Duration = 0s,
  pub readonly jump: Jump? = none,
}
  // No more than three timings add lift, which is what limits a jump.
  claim @steps_taken() <= 3
  claim @timings.size == if @jump is none { max(@steps_taken() - 1, 0) } else { @steps_taken() }

  // A stutter always has its price, which is a third of the lift.
  claim if @has_stuttered() and @jump is some(jump) { jump.lands <= jump.takes_off + 1800ms }

pub fn Attempt.new() -> Attempt {
  claim result.approach.steps.is_empty() and result.approach.fake is none and result.jump is none
  claim result.steps_taken() == 0 and result.timings.is_empty()

  Attempt {}
}

// Returns how the attempt ended, if this move ended it. A move that doesn't suit the moment, such
// as a fake on the ground, does nothing.
pub fn Attempt.play(edit self, move: Move, now: Duration) -> End? {
  claim (result == :cancelled(:fourth_step)) == (old self).is_fourth_step(move)
  claim (result == :cancelled(:landed)) == (old self).has_landed(now)
  claim (result == :thrown) == (move is :shoot and (old self).is_in_air(now))

  // Every step on the ground is counted, so the fourth can't be missed.
  spec is_counted = (old self).is_step(move) and result is none
  claim @steps_taken() == (old self).steps_taken() + if is_counted { 1 } else { 0 }
  claim @approach.steps == match move {
    :step(side) if old @jump is none and result is none => old @approach.steps + [side]
    else => old @approach.steps
  }

  // Every jump leaves time to shoot and then comes down, and nothing puts off the landing.
  claim if old @jump is none and @jump is some(jump) { jump.is_fair_from(now) }
  claim if old @jump is not none { @jump == old @jump }

  // The only fake that he ever sees is the first that's made in the air.
  claim @approach.fake == match move {
    :fake(direction) if (old self).can_fake(now) => direction
    else => old @approach.fake
  }

  // Aiming and spinning change nothing that the keeper can see, and nor does the throw.
  claim if move is :adjust(_) | :shoot { @approach == old @approach }

  // A stutter adds its mark and restarts the beat. One that isn't allowed changes nothing.
  claim if move is :stutter {
    if (old self).can_stutter() and result is none {
      @follows_stutter(old self, now)
    } else {
      self == old self
    }
  }

  // No mark is ever changed or taken back.
  claim @timings.first_items((old @timings).size) == old @timings

  // Only a step or a jump that's marked good or perfect adds time in the air.
  claim if old @jump is none and @jump is some(jump) {
    jump.lands == now + 900ms + rhythm.earned_lift(@timings)
  }

  match @jump {
    none => @play_on_ground(move, now)
    // This doesn't rely on a timer, so a key that comes too late can't get in ahead of the landing.
    some(jump) if now >= jump.lands => :cancelled(:landed)
    some(_) => @play_in_air(move)
  }
}

fn Attempt.play_on_ground(edit self, move: Move, now: Duration) -> End? {
  proved require @jump is none

  match move {
    :stutter if not @has_started() or @has_stuttered() => {}
    :step(_) | :stutter if @steps_taken() == max_steps => return :cancelled(:fourth_step)
    :step(side) => {
      if @has_started() { @timings.push(rhythm.judge(now - @last_step_at)) }
      @approach.steps.push(side)
      @last_step_at = now
      @last_stride_at = now
    }
    :stutter => {
      @timings.push(:stutter)
      @last_step_at = now
    }
    :jump if @has_started() => {
      @timings.push(rhythm.judge(now - @last_step_at))
      @jump = Jump { takes_off: now, lands: now + rhythm.hang_time(@timings) }
    }
    :jump | :fake(_) | :adjust(_) | :shoot | :wait => {}
  }

  none
}

fn Attempt.play_in_air(edit self, move: Move) -> End? {
  match move {
    :shoot => return :thrown
    :fake(direction) => if @approach.fake is none { @approach.fake = direction }
    :adjust(adjustment) => @aim.adjust(adjustment)
    :step(_) | :stutter | :jump | :wait => {}
  }

  none
}

pub fn Attempt.has_started(self) -> Bool { not @approach.steps.is_empty() }

pub fn Attempt.has_stuttered(self) -> Bool { @timings.has(:stutter) }

// A stutter is one of the three steps, though the keeper doesn't see it.
pub fn Attempt.steps_taken(self) -> Size {
  @approach.steps.size + if @has_stuttered() { 1 } else { 0 }
}

// A run is judged at the jump, so one that's still on the ground isn't ragged.
pub fn Attempt.is_ragged(self) -> Bool {
  claim result == (@jump is not none and not @is_clean_run())

  // Nothing makes up for a step off the beat.
  claim if @jump is not none and (@timings.has(:early) or @timings.has(:late)) { result }

  @jump is not none
    and (@steps_taken() < max_steps or @timings.any(timing => timing is :early | :late))
}

// Three steps, with the last two and the jump each marked good, perfect or as a stutter.
pub spec fn Attempt.is_clean_run(self) -> Bool {
  @steps_taken() == 3 and every timing in @timings { timing is :good | :perfect | :stutter }
}

pub spec fn Attempt.is_fourth_step(self, move: Move) -> Bool {
  @is_step(move) and @steps_taken() == 3
}

pub spec fn Attempt.is_step(self, move: Move) -> Bool {
  (move is :step(_) and @jump is none) or (move is :stutter and @can_stutter())
}

pub spec fn Attempt.can_stutter(self) -> Bool {
  @jump is none and @approach.steps.size > 0 and not @timings.has(:stutter)
}

// Only the marks and the beat have changed, and not the approach, the aim or the jump.
pub spec fn Attempt.follows_stutter(self, was: Attempt, now: Duration) -> Bool {
  @timings == was.timings + [:stutter]
    and @last_step_at == now
    and @last_stride_at == was.last_stride_at
    and @approach == was.approach
    and @aim == was.aim
    and @jump == was.jump
}

pub spec fn Attempt.is_in_air(self, now: Duration) -> Bool {
  @jump is some(jump) and now < jump.lands
}

pub spec fn Attempt.can_fake(self, now: Duration) -> Bool {
  @is_in_air(now) and @approach.fake is none
}

pub spec fn Attempt.has_landed(self, now: Duration) -> Bool {
  @jump is some(jump) and now >= jump.lands
}

pub spec fn Jump.is_fair_from(self, now: Duration) -> Bool {
  @takes_off == now and now + 900ms <= @lands <= now + 2250ms
}
