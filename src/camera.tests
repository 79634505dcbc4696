import random
import ./geometry { Polygon }
import ./samples { is_near }

// From 5 m up, at the middle of the near wall of a yard of 12 by 16 m.
fn over_yard() -> Camera {
  subject = all_raised([point(1, 1), point(11, 1), point(11, 15), point(1, 15)], 0)
  Camera.framing(raised(point(6, 0), 5), Axis { angle: 0, offset: 6 }, subject)
}

fn Camera.pixel(self, x: F64, y: F64, z: F64 = 0) -> Point {
  @outline([raised(point(x, y), z)]).first() else panic("the spot is in view")
}

test "the axis runs up the middle, and the left is on the left" {
  camera = over_yard()
  (near, far) = (camera.pixel(6, 2), camera.pixel(6, 14))
  expect near.x == width / 2 and far.x == width / 2 and camera.horizon() < far.y < near.y
  expect camera.pixel(2, 8).x < width / 2 and camera.pixel(6, 8, 1).y < camera.pixel(6, 8).y
}

test "lines along the axis meet on the horizon" {
  camera = over_yard()
  (a, b) = (camera.pixel(2, 3), camera.pixel(2, 12))
  expect is_near(a.mix(b, (camera.horizon() - a.y) / (b.y - a.y)).x, width / 2)
}

test "nothing behind the eye is drawn, and a shape that reaches behind it is cut" {
  camera = over_yard()
  behind = all_raised(samples.square(5, each(-2.01, -30.0)).corners, each(0.0, 4.9, 9.0))
  expect camera.outline(behind) == []

  everywhere = samples.polygon([(-900, -900), (900, -900), (900, 15), (-900, 15)]).corners
  ground = Polygon { corners: camera.outline(all_raised(everywhere, 0)) }
  expect ground.contains(camera.pixel(6, 1)) and not ground.contains(camera.pixel(6, 15.1))
  expect ground.bounds().extent().x < width + 5
}

test "any subject is on the sheet, and any two of its spots are as far apart as the eye finds them" (
  seed: Int,
) {
  var rng = random.new(seed)
  axis = Axis { angle: 7 * rng.float(), offset: 100 * rng.float() }
  eye = raised(axis.to_plot(point(0, 20)), 2 + 28 * rng.float())
  (across, along) = (1 + 400 * rng.float().powi(3), 1 + 400 * rng.float().powi(3))
  subject = List.filled_by(6, _ => {
    raised(
      axis.to_plot(point(across * (rng.float() - 0.5), 20 + along * rng.float())),
      0.4 * rng.float(),
    )
  })

  camera = Camera.framing(eye, axis, subject)
  pixels = subject.map(spot => camera.pixel(spot.x, spot.y, spot.z))
  expect pixels.all(p => 0 < p.x < width and 0 < p.y < camera.height)

  // An eye that is `zoom` pixels in front of the sheet sees the same angles.
  rays = pixels.map(p => raised(p - camera.center, camera.zoom).normalize_or_zero())
  for i in 1..subject.size {
    (a, b) = ((subject[0] - eye).normalize_or_zero(), (subject[i] - eye).normalize_or_zero())
    expect is_near(rays[0].dot(rays[i]), a.dot(b), 1e-9)
  }
}

test "the camera is tilted down, but not over, however wide or tall its subject" {
  eye = raised(point(0, 0), each(2.0, 30.0))
  far = each(1.0, 100.0)
  subject = [raised(point(each(1.0, 200.0), far), 0), raised(point(0, far), each(2.5, 0.3 * far))]
  camera = Camera.framing(eye, Axis { angle: 0, offset: 0 }, subject)
  expect camera.gaze.forward.z < 0 < camera.gaze.forward.y
  expect subject.all(spot => 0 < camera.pixel(spot.x, spot.y, spot.z).y < camera.height)
}
