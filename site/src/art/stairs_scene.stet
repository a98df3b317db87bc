// The roll down the stairs: the skeleton, the loose bones, and the glow between them.
import browser
import ../camera { Camera }
import ../descent { Descent, glow_seconds }
import ../vector { Vector }
import ./crypt { draw_crypt }
import ./figure { draw_alive, draw_bone, draw_tag, glow_color }
import ./pen { Pen, disc, draw_world, halo, line, outline_color, ring }

pub fn stairs_camera(descent: Descent) -> Camera {
  skull = descent.skull_position()
  bounds = descent.pose().bounds()
  size = max(bounds.size().x, bounds.size().y)
  Camera {
    focus: (skull + bounds.middle()) / 2.0 + Vector(70.0, -5.0),
    span: Vector(400.0 + size * 0.6, 370.0 + size * 0.8),
  }
}

pub fn draw_stairs(pen: Pen, screen: Vector, camera: Camera, descent: Descent) {
  visible = camera.visible(screen)
  draw_world(pen, screen, visible, () => {
    draw_crypt(pen, visible, descent.seconds)
    nearest = descent.nearest()
    for tumbler in descent.loose() {
      placement = tumbler.placement(descent.seconds)
      if visible.left - 100.0 < placement.origin.x < visible.right + 100.0 {
        draw_bone(pen, placement, if nearest?.bone == tumbler.bone { :chosen } else { :dim })
      }
    }

    target = nearest.map(it => it.position(descent.seconds))
    draw_alive(pen, descent.pose(), target else Vector(visible.right, visible.bottom))
    if nearest is some(tumbler) {
      position = tumbler.position(descent.seconds)
      draw_tether(pen, descent.glow_position(), position, descent.seconds)
      draw_tag(
        pen,
        "{tumbler.bone.kind.label} {tumbler.bone.kind.verb}",
        position - Vector(0.0, 46.0),
      )
    }

    draw_joints(pen, descent)
    draw_snap(pen, descent)
  })
}

fn draw_tether(pen: Pen, joint: Vector, bone: Vector, seconds: F64) {
  pen.save()
  pen.line_cap = :round
  pen.set_line_dash([0.1, 7.0])
  pen.line_dash_offset = seconds * 40.0
  line(pen, [joint, bone], glow_color, 2.2)
  pen.restore()
}

// Every free joint has a dot. The glowing one's ring runs out as the next one's fills.
fn draw_joints(pen: Pen, descent: Descent) {
  pose = descent.pose()
  for joint in descent.skeleton.free_joints() {
    disc(pen, pose.place_of(joint), 4.0, outline_color)
    disc(pen, pose.place_of(joint), 2.5, "#3fae82")
  }

  spent = min(descent.glow_age / glow_seconds, 1.0)
  next = pose.place_of(descent.skeleton.free_joint_after(descent.glow))
  ring(pen, next, 6.5, "#3fae82", 1.5, share: spent)

  glow = pose.place_of(descent.glow)
  halo(pen, glow, 46.0, "90 255 180", 0.75)
  disc(pen, glow, 8.0, "#0f5c40")
  disc(pen, glow, 6.5, glow_color)
  ring(pen, glow, 12.0, glow_color, 2.2, share: 1.0 - spent)
}

const snap_seconds = 0.45

// Sparks fly from the joint that has just taken a bone.
fn draw_snap(pen: Pen, descent: Descent) {
  newest = descent.newest else return
  progress = (descent.seconds - descent.last_catch) / snap_seconds
  if progress >= 1.0 { return }

  joint = descent.pose().place_of(newest.joint)
  for spark in 0..10 {
    ray = Vector.toward(F64(spark * 36).to_radians())
    (inner, outer) = (12.0 + 46.0 * progress, 28.0 + 32.0 * progress)
    line(pen, [joint + ray * inner, joint + ray * outer], "#ffe9a8", 3.0 * (1.0 - progress))
  }
}
