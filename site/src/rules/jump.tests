import ./essay
import ./units { centimeter, meter }

test "a true curve stops at a ledge of any thinness, or else at the floor" {
  thin = Jump {
    ..essay.jump,
    ledge: Solid { ..essay.jump.ledge, bottom: essay.jump.ledge.top - 1 },
  }

  expect thin.true_curve() == essay.jump.true_curve()

  // With half the gravity she's in the air for 1.76 s.
  floaty = Jump {
    ..essay.jump,
    gravity: 100,
    ledge: Solid { ..essay.jump.ledge, bottom: 5 * meter, top: 6 * meter },
  }

  expect floaty.true_curve().last() == Point { x: 1056 * centimeter, y: 0 }
}
