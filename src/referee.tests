// A plain model of what the keys and the clock do, written from README.md and NOTES.md. It shares
// no code with the game. Times are in milliseconds, and left, middle and right are -1, 0 and 1.

pub type Press = left | right | up | down | space | d | f | c | v

pub data Try {
  steps: List<Int> = [],
  fake: Int = 0,
  side: Int = 0,
  is_low: Bool = false,
  spin: Int = 0,
}

pub type Call = shot | fourth_step | landed

pub type Phase = ground(last_step_at: Int, lift: Int) | air(lands: Int) | result(since: Int) | over

pub data Referee {
  now: Int = 0,
  phase: Phase = :ground(0, 0),
  current: Try = Try {},
  stutters: Int = 0,
  calls: List<(Call, Try)> = [],
}

pub fn Referee.wait(edit self, ms: Int) {
  @now += ms
  if @phase is :air(lands) and @now >= lands { @call(:landed) }
}

pub fn Referee.press(edit self, press: Press) {
  match @phase {
    :ground(last_step_at, lift) => if press is :down {
      @stutter(lift)
    } else {
      @press_on_ground(press, lift + @lift_since(last_step_at))
    }
    :air(_) => @press_in_air(press)
    :result(since) => if press is :space and @now - since >= 900 {
      @phase = if @calls.size == 20 { :over } else { :ground(0, 0) }
    }
    :over => {}
  }
}

fn Referee.press_on_ground(edit self, press: Press, lift: Int) {
  if press is :space and not @current.steps.is_empty() { @phase = :air(@now + 900 + lift) }
  side = [Press.left, :up, :right].find(press) else return
  if @current.steps.size + @stutters == 3 { return @call(:fourth_step) }
  @current.steps.push(side - 1)
  @phase = :ground(@now, lift)
}

fn Referee.stutter(edit self, lift: Int) {
  if @current.steps.is_empty() or @stutters == 1 { return }
  if @current.steps.size == 3 { return @call(:fourth_step) }
  @stutters = 1
  @phase = :ground(@now, lift)
}

fn Referee.press_in_air(edit self, press: Press) {
  match press {
    :space => @call(:shot)
    :left => @current.side = max(@current.side - 1, -1)
    :right => @current.side = min(@current.side + 1, 1)
    :up => (@current.is_low, @current.spin) = (false, 0)
    :down => (@current.is_low, @current.spin) = (true, 0)
    :c => (@current.is_low, @current.spin) = (true, -1)
    :v => (@current.is_low, @current.spin) = (true, 1)
    :d => if @current.fake == 0 { @current.fake = -1 }
    :f => if @current.fake == 0 { @current.fake = 1 }
  }
}

fn Referee.lift_since(self, last_step_at: Int) -> Int {
  if @current.steps.is_empty() { return 0 }
  match @now - last_step_at {
    430..=570 => 450
    340..=429 | 571..=660 => 250
    else => 0
  }
}

fn Referee.call(edit self, call: Call) {
  @calls.push((call, replace(edit @current, Try {})))
  @stutters = 0
  @phase = :result(@now)
}
