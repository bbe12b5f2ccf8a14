// How the lamp in the room lights the paper, and how far things look from where the viewer stands.
import vectors { Vec2, Vec3, vec3 }

// The lamp is up and to the left.
const to_lamp = vec3(-0.62, -0.42, 0.663)

// Paper that faces this way mirrors the lamp into the viewer's eye.
const glinting = vec3(-0.68, -0.23, 0.696)

// The viewer stands a little to one side, and so sees the faces of strips that stand on edge.
const eye = vec3(-260.0, -110.0, 800.0)

// How bright paper is if it faces this way, from 0 to 1. It's a half when it lies flat.
pub fn tone(normal: Vec3<F64>) -> F64 {
  glint = max(normal.dot(glinting), 0.0).powi(24)
  (0.5 + (normal.dot(to_lamp) - to_lamp.z) * 0.55 + glint * 0.26).clamp(0.06, 1.0)
}

// Where a point seems to be on the glass.
pub fn project(point: Vec3<F64>) -> Vec2<F64> {
  eye.xy().mix(point.xy(), eye.z / max(eye.z - point.z, 100.0))
}

// The point at this height that seems to be at that place.
pub fn unproject(place: Vec2<F64>, height: F64) -> Vec3<F64> {
  Vec3.of(place, 0.0).mix(eye, height / eye.z)
}

// Paper that has dipped into the glass has its shadow right behind it.
pub fn shadow_of(point: Vec3<F64>) -> Vec2<F64> {
  point.xy() - to_lamp.xy() * (max(point.z, 0.0) / to_lamp.z)
}

expect tone(vec3(0.0, 0.0, 1.0)).is_near(0.5, 0.001)
expect tone(vec3(-0.6, 0.0, 0.8)) > 0.65 and tone(vec3(0.6, 0.0, 0.8)) < 0.3

expect (project(unproject(vectors.vec2(90.0, -30.0), 25.0)) - vectors.vec2(90.0, -30.0)).length()
  < 1e-9
