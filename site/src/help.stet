// The keyboard's shortcuts, and the dialog that explains the game.
import icons { Icon }
import widgets/dialog
import widgets/shortcuts { Command }
import ./controls
import ./guide { Guide }
import ./picker
import ./rules/braid { Dog }

type Shortcut = pick(Dog) | peek | sniff | undo | help

const commands: List<Command<Shortcut>> = Dog.all.map(pick_command) + [
  Command { id: Shortcut.peek, label: "Peek", keys: "p" },
  Command { id: Shortcut.sniff, label: "Sniff", keys: "s" },
  Command { id: Shortcut.undo, label: "Undo a call", keys: "mod+z" },
  Command { id: Shortcut.help, label: "Show this help", keys: "?" },
]

var listener = shortcuts.Listener()
var is_open = false

fn pick_command(dog: Dog) -> Command<Shortcut> {
  Command { id: :pick(dog), label: "Pick {dog.title}", keys: dog.initial.lower_ascii() }
}

pub fn hear_key(event: KeyEvent) {
  shortcut = @listener.press(event, commands) else return
  match shortcut {
    :pick(dog) => picker.toggle(dog)
    :peek => picker.peek()
    :sniff => controls.sniff()
    :undo => controls.undo()
    :help => @is_open = true
  }
}

pub view Help() {
  <button
    class="ghost icon"
    aria-label="How to play"
    data-tip="How to play"
    on.click={@is_open = true}
  >
    <Icon name={icons.circle_question_mark}/>
  </button>
  if @is_open {
    <dialog.Dialog class="help" aria-label="Help" on.close={@is_open = false}>
      <h2 tabindex="-1" autofocus>"Six dogs, one tangle"</h2>
      <Guide/>
      <h3>"Bones"</h3>
      <p>
        "You get a bone for untangling the leashes, a second for doing it before the hedge drops, and a third for doing that with no more peeks and sniffs than par."
      </p>
      <h3>"Stuck? Sniff"</h3>
      <ul>
        <li>"A sniff says what to do next: peek, undo, call or drop the hedge."</li>
        <li>"Each counts against par as a peek does. Four or more leave one bone at most."</li>
        <li>"Sniffs show one sure way to win. Other ways may win too."</li>
      </ul>
      <h3>"Still tangled?"</h3>
      <ul>
        <li>"Keep calling, or undo any of your calls, even those from before the drop."</li>
        <li>"Either way, freeing the leashes earns one bone."</li>
        <li>"The hedge stays down, and no peek or sniff comes back."</li>
        <li>"“See why” takes you to the verdict, and to any view that would have warned you."</li>
      </ul>
      <h3>"Reading your notebook"</h3>
      <p>
        "On longer walks, two leashes may cross in one view and not in another, because a third was holding them together. So now and then a good call adds a crossing to a view, and a later one takes it away."
      </p>
      <p>
        "Once you've found every crossing, the notebook says if you've seen enough. “Only one braid fits your peeks” means that you have. “More than one braid fits your peeks” means that a different braid would draw the same views, so you might undo the wrong one."
      </p>
      <p>
        "A view says “Hangs straight” when no crossing is left in it, once those that cancel are lifted off. It says “Slides straight” when some are left, but its three leashes could still be worked straight. Winning calls can do that too."
      </p>
      <p>
        <strong>"A win is certain"</strong>
        " when only one braid fits, all your views say “Hangs straight”, and you've made no more calls than the tangle has crossings. Other calls may win as well."
      </p>
      <shortcuts.Sheet class="keys" commands={commands}/>
      <footer>
        <button class="primary" on.click={@is_open = false}>"Back to the dogs"</button>
      </footer>
    </dialog.Dialog>
  }
}
