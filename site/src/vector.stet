// A point or a direction, in centimeters. x points toward home, and y points down.
pub data Vector { x: F64 = 0.0, y: F64 = 0.0 }
pub Vector is vector

pub fn Vector.new(x: F64, y: F64) -> Vector { Vector { x, y } }

// The vector of length 1 at an angle, which is in radians and runs clockwise from x.
pub fn Vector.toward(angle: F64) -> Vector { Vector(angle.cos(), angle.sin()) }

pub fn Vector.dot(self, other: Vector) -> F64 { @x * other.x + @y * other.y }
pub fn Vector.cross(self, other: Vector) -> F64 { @x * other.y - @y * other.x }
pub fn Vector.length(self) -> F64 { @dot(self).sqrt() }
pub fn Vector.distance_to(self, other: Vector) -> F64 { (other - self).length() }
pub fn Vector.quarter_turned(self) -> Vector { Vector(-@y, @x) }

// Turns this as far as x has to turn to lie along `axis`, whose length is 1.
pub fn Vector.along(self, axis: Vector) -> Vector { axis * @x + axis.quarter_turned() * @y }

expect Vector(3.0, 1.0).along(Vector(0.0, 1.0)) == Vector(-1.0, 3.0)
expect Vector(1.0, 1.0).distance_to(Vector(4.0, 5.0)) == 5.0
