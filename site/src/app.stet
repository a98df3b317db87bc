import widgets/shortcuts { Command }
import widgets/toasts
import ./game
import ./gauges { NightGauges, StairsGauges }
import ./plate_screen { PlateScreen }
import ./recipe
import ./stage { Stage }
import ./title { Title }

type Shortcut = catch_bone

var listener = shortcuts.Listener()

// On the stairs Space always catches, whichever button has the focus.
live commands: List<Command<Shortcut>> = if game.scene is :stairs(_) {
  [Command { id: Shortcut.catch_bone, label: "Catch", keys: "space" }]
} else {
  []
}

fn press_key(event: KeyEvent) {
  // A key that's held down is one press, or it would sweep up every bone that came near.
  if @listener.press(event, @commands) is some(:catch_bone) and not event.repeat { game.press() }
}

view Page() {
  <main class="dark" on.keydown={press_key(event)}>
    <Stage/>
    match game.scene {
      :title(_) => <div class="overlay"><Title/></div>
      :stairs(descent) => <div class="overlay"><StairsGauges descent={descent}/></div>
      :graveyard(night) => <div class="overlay"><NightGauges night={night}/></div>
      :plate(night) => <PlateScreen key={recipe.write(night.skeleton)} night={night}/>
    }
    <toasts.ToastList/>
  </main>
}
