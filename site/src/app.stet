import icons { Icon }
import widgets/shortcuts { Command }
import widgets/toasts
import ./art/lettering { CanvasLettering, Lettering }
import ./bonesetter
import ./game
import ./gauges { NightGauges, StairsGauges }
import ./luck { Luck, RandomLuck }
import ./plate_screen { PlateScreen }
import ./recipe
import ./sound
import ./stage { Stage }
import ./table_screen { TableScreen }
import ./title { Title }

with Luck = RandomLuck {}, Lettering = CanvasLettering {}

type Shortcut = catch_bone | let_go | mute

const catch_bone = Command { id: Shortcut.catch_bone, label: "Catch", keys: "space" }
const let_go = Command { id: Shortcut.let_go, label: "Let go", keys: "escape" }
const mute = Command { id: Shortcut.mute, label: "Mute", keys: "m" }

var listener = shortcuts.Listener()

// On the stairs Space always catches, whichever button has the focus.
live commands: List<Command<Shortcut>> = match game.scene {
  :stairs(_) => [catch_bone, mute]
  :table(_, _) => [let_go, mute]
  else => [mute]
}

fn press_key(event: KeyEvent) {
  shortcut = @listener.press(event, @commands) else return

  // A key that's held down is one press, or Space would sweep up every bone that came near.
  if event.repeat { return }
  match shortcut {
    :catch_bone => game.press()
    :let_go => bonesetter.let_go()
    :mute => sound.toggle()
  }
}

view Page() {
  <main class="dark" on.keydown={press_key(event)}>
    if game.scene is not :plate(_) { <Stage/> }
    match game.scene {
      :title(_) => <div class="overlay"><Title/></div>
      :stairs(descent) => <div class="overlay"><StairsGauges descent={descent}/></div>
      :graveyard(outing) => <div class="overlay"><NightGauges outing={outing}/></div>
      :plate(outing) => <PlateScreen key={recipe.write(outing.night.skeleton)} outing={outing}/>
      :table(resetting, _) => <TableScreen resetting={resetting}/>
    }
    if game.scene is not :plate(_) { <MuteButton/> }
    <toasts.ToastList/>
  </main>
}

view MuteButton() {
  <button class="mute" aria-label="Mute" aria-pressed={sound.is_muted} on.click={sound.toggle()}>
    <Icon name={if sound.is_muted { icons.volume_x } else { icons.volume_2 }}/>
  </button>
}
