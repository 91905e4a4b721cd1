// How moves, habits and results are put to the player.
import ./game { PastAttempt, Shot }
import ./goal { Side, Zone }
import ./habit { Cue, Habit }
import ./keeper { Dive }
import ./report { Cause }

table arrow(side: Side) -> Str {
  :left   => "←"
  :middle => "↑"
  :right  => "→"
}

pub fn arrows(steps: [Side]) -> Text { steps.map(side => "{arrow(side)}").join(" ") }

pub fn zone(target: Zone) -> Text { "{target.height.name} {target.side.name}" }

// As in "after a fake left, you go high right".
pub fn tendency(known: Habit) -> Text { "{occasion(known.cue)} you go {zone(known.ending)}" }

fn occasion(cue: Cue) -> Text {
  match cue {
    :anything => "given the choice,"
    :fake(none) => "with no fake,"
    :fake(some(direction)) => "after a fake {direction.name},"
    :last_step(side) => "after a last step {arrow(side)},"
    :run(steps) => "after running {arrows(steps)},"
    :run_and_fake(whole) => match whole.fake {
      none => "after {arrows(whole.steps)} and no fake,"
      some(direction) => "after {arrows(whole.steps)} and a fake {direction.name},"
    }
    :previous(last) => "after a shot {zone(last)},"
  }
}

pub fn headline(attempt: PastAttempt) -> Text {
  match attempt.outcome {
    :cancelled(:fourth_step) => "TOO MANY STEPS!"
    :cancelled(:landed) => "LANDED WITH THE BALL!"
    :thrown(shot) => match shot.verdict() {
      :goal => "GOAL!"
      :saved => "SAVED!"
      :wide => "WIDE!"
    }
  }
}

pub fn what_happened(attempt: PastAttempt) -> Text {
  match attempt.outcome {
    :cancelled(_) => "The shot is cancelled."
    :thrown(shot) => flight(shot)
  }
}

fn flight(shot: Shot) -> Text {
  ending = shot.aim.ending() else return "The spin took it outside the post."
  if ending == shot.dive.zone { return "You went {zone(ending)}, and so did he." }
  dive = "You went {zone(ending)}. He went {zone(shot.dive.zone)}"
  if shot.verdict() is :saved { "{dive}, and stretched." } else { "{dive}." }
}

pub fn why(attempt: PastAttempt) -> Text {
  match attempt.outcome {
    :cancelled(:fourth_step) => "After three steps, jump with Space."
    :cancelled(:landed) => "Shoot before you come down. Steps on the beat keep you up longer."
    :thrown(shot) => reasoning(shot.dive)
  }
}

fn reasoning(dive: Dive) -> Text {
  evidence = dive.evidence else return "He had nothing to count yet, so he followed your body."
  "His read: {tendency(evidence.habit)} ({evidence.hits} of {evidence.seen})."
}

pub fn cause(reason: Cause) -> Text {
  match reason {
    :habit(known) => tendency(known)
    :guess => "he made a lucky first guess"
    :stretch => "you didn't fake, so he could stretch across"
    :ragged_run => "your run was ragged, so he ignored the fake"
    :stale_fake => "he'd seen that fake too often"
    :wide => "your spin took the ball wide"
    :foul(:fourth_step) => "you took a fourth step"
    :foul(:landed) => "you landed with the ball"
  }
}

// As in "shots 3, 8*", for the positions 2 and 7 in `history`.
pub fn shot_numbers(attempts: [Size], history: [PastAttempt]) -> Text {
  numbers = attempts.map(at => "{at + 1}{star(history[at])}").join(", ")
  if attempts.size == 1 { "shot {numbers}" } else { "shots {numbers}" }
}

fn star(attempt: PastAttempt) -> Str {
  if report.has_star(attempt) { "*" } else { "" }
}

pub const star_note = "* He had your side, and stretched to the other height."

pub table rating(goals: Size) -> Str {
  0..=4   => "He'll sleep well tonight."
  5..=9   => "He had the better of you."
  10..=13 => "A fair duel."
  14..=16 => "You kept him guessing."
  else    => "He'll never forget you."
}
