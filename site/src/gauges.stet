// The figures and buttons that lie over the canvas during play.
import icons { Icon }
import widgets/shortcuts { KeyCaps }
import ./bones { Bone }
import ./descent { Descent }
import ./game
import ./graveyard
import ./outing { Outing }

pub view StairsGauges(descent: Descent) {
  <header>
    <dl class="gauges">
      <div>
        <dt>"Bones caught"</dt><dd>"{descent.skeleton.attachments.size} of {Bone.all.size - 1}"</dd>
      </div>
      <div><dt>"Steps left"</dt><dd>"{descent.steps_left()}"</dd></div>
    </dl>
    <p class="song" role="status">
      if descent.newest is some(newest) {
        "The {newest.bone.kind.label}’s connected to the {newest.joint.label}"
      } else {
        "Catch enough bones to crawl home with"
      }
    </p>
  </header>
  <footer>
    <p class="offer">
      if descent.nearest() is some(tumbler) {
        <em>{tumbler.bone.label}</em> " onto the " <em>{descent.glow.label}</em>
      } else if descent.loose().is_empty() {
        "that’s every bone"
      } else {
        "no bone in reach"
      }
    </p>
    <div class="controls">
      <button class="primary" aria-label="Catch" on.click={game.press()}>
        "Catch" <KeyCaps keys="space"/>
      </button>
      <button disabled={game.is_fading_in} on.click={game.leave_stairs()}>"That’ll do"</button>
    </div>
  </footer>
}

pub view NightGauges(outing: Outing) {
  night = outing.night

  <header>
    <dl class="gauges">
      <div><dt>"To home"</dt><dd>"{night.outcome().meters_left().to_int(:ceiling)} m"</dd></div>
      <div><dt>"To dawn"</dt><dd>"{night.seconds_left().ceil().to_fixed(0)} s"</dd></div>
    </dl>
    <p class="verdict" role="status">
      match night.fate() {
        :crawling => {}
        :home => <span>"Home before dawn!"</span>
        :caught => <span>"Caught by the dawn."</span>
      }
    </p>
  </header>
  <footer>
    <Route x={night.creature.center.x} ghost_x={outing.ghost?.night.creature.center.x}/>
    <div class="controls">
      <button
        disabled={game.is_fading_in}
        aria-pressed={game.is_hurrying}
        on.click={game.toggle_hurry()}
      >
        <Icon name={icons.fast_forward}/>"Hurry the night"
      </button>
      <button disabled={game.is_fading_in} on.click={game.show_plate()}>"Skip to the plate"</button>
    </div>
  </footer>
}

// A map of the way home, with the creature at `x`.
view Route(x: F64, ghost_x: F64?) {
  <div class="route" aria-hidden="true">
    for stone in graveyard.gravestones key stone.name {
      <span class="stone" style.left="{percent_of_way(stone.head().x)}%"></span>
    }
    <span class="house"><Icon name={icons.house}/></span>
    if ghost_x is some(it) {
      <span class="haunt" style.left="{percent_of_way(it)}%"><Icon name={icons.ghost}/></span>
    }
    <span class="traveler" style.left="{percent_of_way(x)}%"><Icon name={icons.skull}/></span>
  </div>
}

fn percent_of_way(x: F64) -> F64 { (100.0 * x / graveyard.home).clamp(0.0, 100.0).round_to(1) }
