test "an obstruction's message names its fold, its angle, its tick and its cause" {
  (cause, reason) = each(
    (Cause.collision(5, 6), "panel 5 would pass through panel 6"),
    (Cause.wrong_order(5, 6, 2), "panel 6 blocks panel 5, unless this fold comes before fold 2"),
    (Cause.too_soon(5, 6, 2), "panel 6 blocks panel 5, unless this fold comes after fold 2"),
    (Cause.glued(1), "it would tear joint 1"),
  )
  expect "{Obstruction { fold: 3, tick: 40, angle: -22_500_000, cause }}"
    == "fold 3 stopped at -22.5 degrees in tick 40: {reason}"
}

test "a missed joint's message tells a short touch from none at all" {
  expect "{MissedJoint { joint: 2, longest_touch: none }}" == "the patches of joint 2 never touched"
  expect "{MissedJoint { joint: 2, longest_touch: 0 }}"
    == "the patches of joint 2 touched for only 0 ticks"
}

test "a push's message names its crease, its angles, its fold and its first tick" {
  expect "{Push { crease: 2, fold: 3, tick: 52, from: -160_000_000, to: -177_640_000 }}"
    == "crease 2 was pushed from -160.0 to -177.6 degrees, first by fold 3 in tick 52"
}
