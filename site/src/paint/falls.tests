import ../life/motion { Motion }

const fall = Fall {
  winner: 0,
  loser: 1,
  motion: Motion.tumble(vec2(10, -50), vec2(14, -44), 100),
  plumage: :white,
  ripple: 1,
}

fn light_at(time: F32) -> Light { Light(time, 0.5, 0.2) }

test "a streak follows the hen down, and then fades" {
  pieces = streaks(fall)
  (first, last) = (pieces[0], pieces[streak_pieces - 1])
  expect first.from == vec2(10, -50.6) and last.to == vec2(14, -44.6)
  expect first.color_at(first.from, light_at(100.3)).r > 1
  expect last.color_at(last.to, light_at(100.3)).a == 0
  expect last.color_at(last.to, light_at(100 + fall_lingers)).a == 0
}

test "feathers start at the lost perch, sink, and are gone before their fall is forgotten" {
  for feather in shed(fall) {
    expect (feather.quad(100).center - vec2(10, -50.6)).length() < 0.5
    expect feather.quad(103).center.y > feather.quad(101).center.y
    alphas = [99.9, 101, 100 + fall_lingers].map(
      time => feather.color_at(vec2(0.5, 0.5), light_at(time)).a
    )
    expect alphas[0] == 0 and alphas[1] > 0.9 and alphas[2] == 0
  }
}
