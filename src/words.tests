import ./approach { Approach }
import ./goal { high_right, low_left }
import ./habit { Evidence }

test "each cue is put in words of its own" {
  (cue, said) = each(
    (Cue.anything, "given the choice,"),
    (:fake(none), "with no fake,"),
    (:fake(:right), "after a fake right,"),
    (:last_step(:left), "after a last step ←,"),
    (:run([:left, :middle, :right]), "after running ← ↑ →,"),
    (:run_and_fake(Approach { steps: [:right] }), "after → and no fake,"),
    (
      :run_and_fake(Approach { steps: [:right, :middle], fake: :left }),
      "after → ↑ and a fake left,",
    ),
    (:previous(high_right), "after a shot high right,"),
  )

  expect tendency(Habit { cue, ending: low_left }) == "{said} you go low left"
}

test "he quotes the hits, and then the times that he saw the cue" {
  evidence = Evidence { habit: Habit { cue: :fake(:right), ending: low_left }, hits: 3, seen: 5 }
  expect reasoning(Dive { zone: low_left, evidence, saw_fake: true })
    == "His read: after a fake right, you go low left (3 of 5)."
}

test cause {
  :guess              => "he made a lucky first guess"
  :stretch            => "you didn't fake, so he could stretch across"
  :ragged_run         => "your run was ragged, so he ignored the fake"
  :stale_fake         => "he'd seen that fake too often"
  :wide               => "your spin took the ball wide"
  :foul(:fourth_step) => "you took a fourth step"
  :foul(:landed)      => "you landed with the ball"
}
