// Which scene is playing, how time moves it on, and the cuts from one to the next.
import ./address
import ./art/night_scene { night_camera }
import ./art/stairs_scene { stairs_camera }
import ./cabinet
import ./camera { Camera }
import ./descent { Descent }
import ./luck { Luck }
import ./mascot
import ./night { Night }
import ./outing { Outing }
import ./resetting { Resetting }
import ./skeleton { Skeleton }
import ./sound

const hurried_speed = 4.0
const fade_ms = 450
const fade_seconds = F64(fade_ms) / 1000.0
const verdict_seconds = 2.5

// A landing that sheds this many centimeters a second makes the loudest clatter.
const hardest_landing = 300.0

// The table keeps the outing of the plate that it was opened from.
pub type Scene =
  | title(Night)
  | stairs(Descent)
  | graveyard(Outing)
  | plate(Outing)
  | table(Resetting, Outing)

pub var scene = title_scene()
pub var camera = wanted_camera(@scene)
pub var is_hurrying = false
live speed = if @is_hurrying { hurried_speed } else { 1.0 }

// The seconds since the last cut.
pub var scene_age = 0.0

// Each scene fades in from the dark. It takes no presses meanwhile, since they were meant for the
// scene before, as the second half of a double click is.
pub live darkness = max(1.0 - @scene_age / fade_seconds, 0.0)
pub live is_fading_in = @darkness > 0.0

// The plate has no frames to age it.
task fade_in_plate {
  run while @scene is :plate(_) and @is_fading_in

  await sleep(Duration.from_ms(fade_ms))
  @scene_age = fade_seconds
}

// The seconds since the creature met its fate.
var verdict_age = 0.0

fn title_scene() -> Scene { :title(Night(mascot.skeleton())) }

fn wanted_camera(shown: Scene) -> Camera {
  match shown {
    :stairs(descent) => stairs_camera(descent)
    :title(night) => night_camera(night)
    :graveyard(outing) | :plate(outing) | :table(_, outing) => night_camera(outing.night)
  }
}

fn cut_to(take next: Scene) {
  // The address shouldn't go on naming a skeleton that's no longer the one in play.
  match next {
    :title(_) => {}
    :stairs(_) => address.drop_link()
    :graveyard(outing) | :plate(outing) | :table(_, outing) =>
      address.drop_link_unless_to(outing.night.skeleton)
  }

  @camera = wanted_camera(next)
  @scene = next
  @scene_age = 0.0
  @verdict_age = 0.0
  @is_hurrying = false
}

pub fn fall_downstairs() {
  sound.wake()
  cut_to(:stairs(Descent(Luck.seed())))
}

pub fn press() {
  if @is_fading_in { return }
  if edit @scene is :stairs(descent) {
    count = descent.skeleton.attachments.size
    if descent.press() is none { sound.missed() } else { sound.caught(count) }
  }
}

pub fn watch(skeleton: Skeleton) { let_loose(Outing.alone(skeleton)) }

fn let_loose(take outing: Outing) {
  sound.wake()
  cut_to(:graveyard(outing))
}

// The creature gets its card at once, so that it isn't lost if the page is closed in the night.
fn let_loose_with_card(take outing: Outing) {
  var night = Night(outing.night.skeleton)
  night.finish()
  cabinet.add_card(night)
  let_loose(outing)
}

pub fn leave_stairs() {
  if @scene is :stairs(descent) { let_loose_with_card(Outing.alone(descent.skeleton)) }
}

pub fn watch_again() {
  if @scene is :plate(outing) { let_loose(outing.from_start()) }
}

pub fn toggle_hurry() { @is_hurrying = not @is_hurrying }

pub fn show_plate() {
  if @scene is :graveyard(outing) { conclude(outing) }
}

pub fn show_plate_of(skeleton: Skeleton) { conclude(Outing.alone(skeleton)) }

// The rest of the night is still played out, so skipping it doesn't change the plate.
fn conclude(take outing: Outing) {
  outing.finish()
  cabinet.add_card(outing.night)
  cut_to(:plate(outing))
}

pub fn open_table() {
  sound.wake()
  if @scene is :plate(outing) { cut_to(:table(Resetting(outing.night.skeleton), outing)) }
}

// The table's controls come through here, since no other file can change the scene.
pub fn change_visit(change: fn(edit Resetting)) {
  if edit @scene is :table(resetting, _) { change(edit resetting) }
}

pub fn leave_table() {
  if @scene is :table(_, outing) { cut_to(:plate(outing)) }
}

pub fn send_out() {
  if @scene is :table(resetting, outing) {
    let_loose_with_card(Outing.against(resetting.skeleton, outing.night))
  }
}

pub fn advance(seconds: F64) {
  @scene_age += seconds
  match @scene {
    :title(_) => parade(seconds)
    :stairs(_) => roll(seconds)
    :graveyard(outing) => if outing.night.fate() == :crawling {
      crawl(seconds * @speed)
    } else {
      linger(seconds)
    }
    :plate(_) | :table(_, _) => return
  }

  @camera.follow(wanted_camera(@scene), seconds * @speed)
}

fn parade(seconds: F64) {
  if edit @scene is :title(night) {
    night.advance(seconds)
    if night.fate() != :crawling { cut_to(title_scene()) }
  }
}

fn roll(seconds: F64) {
  if edit @scene is :stairs(descent) {
    glow = descent.glow
    descent.advance(seconds)
    if descent.glow != glow { sound.glow_moved() }
    if descent.steps_left() == 0 { leave_stairs() }
  }
}

fn crawl(seconds: F64) {
  if edit @scene is :graveyard(outing) {
    falling = outing.night.creature.velocity.y
    outing.advance(seconds)
    jolt = (falling - outing.night.creature.velocity.y) / hardest_landing
    match outing.night.fate() {
      :crawling => if jolt > 0.1 { sound.clatter(min(jolt, 1.0)) }
      :home => sound.homecoming()
      :caught => sound.sunrise()
    }
  }
}

fn linger(seconds: F64) {
  @verdict_age += seconds
  if @verdict_age >= verdict_seconds { show_plate() }
}
