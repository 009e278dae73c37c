import random

const middle = Vector(0.0, 0.0)
const drum = Tank { center: middle, shape: :round(1.0) }
const ring = Tank { center: middle, shape: :hollow(1.0, 0.6) }

fn rightward(x: F64, y: F64) -> Ray { Ray { origin: Vector(x, y), direction: Vector(1.0, 0.0) } }

fn slab(axis: Vector) -> Tank { Tank { center: middle, shape: :slanted(axis, 4.0, 0.5) } }

test "a round tank is thickest through its middle" {
  expect drum.water(rightward(-3.0, 0.0)) == 200
  expect drum.water(rightward(-3.0, 0.8)) == 120
  expect drum.water(rightward(-3.0, 1.0)) == 0
}

test "a tank behind you is no shelter" {
  expect each(drum, ring, slab(Vector.toward(30.0))).water(rightward(3.0, 0.0)) == 0
}

test "a slanted tank is thickest end on" {
  ray = rightward(-3.0, 0.0)
  expect slab(Vector(0.0, 1.0)).water(ray) == 50
  expect slab(Vector.toward(60.0)).water(ray) == 100
  expect slab(Vector.toward(90.0)).water(ray) == 400
  expect slab(Vector(1.0, 0.0)).water(ray) == 400
  expect slab(Vector(1.0, 0.0)).water(rightward(-3.0, 0.3)) == 0
}

test "only the wall of a hollow tank counts" {
  expect ring.water(rightward(-3.0, 0.0)) == 80
  expect ring.water(rightward(0.0, 0.0)) == 40
  expect ring.water(rightward(-3.0, 0.6)) == 160
  expect ring.wet_spans(rightward(-3.0, 0.0)).size == 2
  expect ring.wet_spans(rightward(0.0, 0.0)).size == 1
}

test "clearance is the distance to the nearest water" {
  expect drum.clearance(Vector(3.0, 4.0)) == 4.0
  expect ring.clearance(middle) == 0.6
  expect slab(Vector(1.0, 0.0)).clearance(Vector(5.0, 4.25)) == 5.0
  expect slab(Vector(1.0, 0.0)).clearance(middle) == -0.25
}

// This model walks the ray a millimeter at a time, and counts the steps that are wet.
fn waded_millimeters(tank: Tank, ray: Ray) -> Int {
  var wet = 0
  for step in 0..6000 {
    if tank.clearance(ray.at((F64(step) + 0.5) / 1000.0)) < 0.0 { wet += 1 }
  }

  wet
}

test "the water on a ray is what you'd find by wading along it" (seed: u32) {
  var rng = random.new(seed)
  size = 0.5 + rng.float()
  ray = Ray {
    origin: Vector(rng.float() * 4.0 - 2.0, rng.float() * 4.0 - 2.0),
    direction: Vector.toward(F64(rng.below(24) * 15)),
  }

  axis = Vector.toward(F64(rng.below(24) * 15))

  for shape in [Shape.round(size), :hollow(size + 0.4, size), :slanted(axis, 3.5, size)] {
    tank = Tank { center: Vector(0.3, -0.2), shape }
    waded = waded_millimeters(tank, ray)

    // Each of two spans is rounded by up to 5 mm, and wading misjudges each by up to 1 mm.
    expect (tank.water(ray) * 10 - waded).abs() <= 12
    expect (tank.wet_spans(ray).sum(span => span.to - span.from) * 1000.0).is_near(F64(waded), 2.0)
  }
}
