// A player, drawn from a few joints so that one pose can be blended into another.
import ./picture { Ink, Picture, Point, point }
import ./rival { Rival }

// The left hand and foot come first, as the screen shows them.
pub data Pose { head: Point, hip: Point, hands: [Point; 2], feet: [Point; 2] }

pub data Kit { shirt: Ink, legs: Ink, face: Ink, hair: Ink }

const skin: Ink = 223

pub table keeper_kit(wearer: Rival) -> Kit {
  :rookie    => Kit { shirt: 46, legs: 34, face: skin, hair: 94 }
  :cat       => Kit { shirt: 201, legs: 127, face: skin, hair: 94 }
  :professor => Kit { shirt: 33, legs: 26, face: skin, hair: 250 }
}

// The attacker is seen from behind.
pub const attacker_kit = Kit { shirt: 196, legs: 255, face: 180, hair: 179 }

pub fn Pose.moved(self, right: F64, down: F64) -> Pose {
  Pose {
    head: @head.moved(right, down),
    hip: @hip.moved(right, down),
    hands: [@hands[0].moved(right, down), @hands[1].moved(right, down)],
    feet: [@feet[0].moved(right, down), @feet[1].moved(right, down)],
  }
}

// Flips the pose about x = 0.
pub fn Pose.mirrored(self) -> Pose {
  Pose {
    head: flip(@head),
    hip: flip(@hip),
    hands: [flip(@hands[1]), flip(@hands[0])],
    feet: [flip(@feet[1]), flip(@feet[0])],
  }
}

fn flip(joint: Point) -> Point { point(-joint.x, joint.y) }

pub fn Pose.toward(self, end: Pose, share: F64) -> Pose {
  Pose {
    head: @head.toward(end.head, share),
    hip: @hip.toward(end.hip, share),
    hands: [@hands[0].toward(end.hands[0], share), @hands[1].toward(end.hands[1], share)],
    feet: [@feet[0].toward(end.feet[0], share), @feet[1].toward(end.feet[1], share)],
  }
}

// Stretches the nearest hand or foot to the ball.
pub fn Pose.touching(self, ball: Point) -> Pose {
  var limbs = [@hands[0], @hands[1], @feet[0], @feet[1]]
  nearest = limbs.find_min_by(limb => limb.distance(ball)) else panic("a player has limbs")
  limbs[nearest] = ball
  Pose { ..self, hands: [limbs[0], limbs[1]], feet: [limbs[2], limbs[3]] }
}

pub fn Pose.draw(self, edit scene: Picture, kit: Kit) {
  shoulders = @head.toward(@hip, 0.35)
  for at, outward in [-1.0, 1.0] {
    scene.line(@hip.moved(outward, 0.0), @feet[at], kit.legs)
    scene.line(shoulders.moved(outward, 0.0), @hands[at], kit.shirt)
    scene.dot(@hands[at], skin)
  }

  for across in [-1.0, 0.0, 1.0] {
    scene.line(shoulders.moved(across, 0.0), @hip.moved(across, 0.0), kit.shirt)
    scene.dot(@hip.moved(across, 0.0), kit.legs)
    scene.line(@head.moved(across, 0.0), @head.moved(across, 1.0), kit.face)
    scene.dot(@head.moved(across, -1.0), kit.hair)
  }
}
