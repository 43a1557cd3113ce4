// The rules in full.
import icons { Icon }
import widgets/dialog
import widgets/shortcuts
import ./keys { commands }

pub view Help(on.close) {
  <dialog.Dialog class="help" aria-label="How to play" on.close={on.close()}>
    <header>
      <h2>"How to play"</h2>
      <button class="ghost icon" aria-label="Close" on.click={on.close()}>
        <Icon name={icons.x}/>
      </button>
    </header>
    <p>"You're a mosquito, and you can't work a zipper. The campers can."</p>
    <ul>
      <Rule title="Fly and whine.">
        "You can fly two squares straight, or one diagonally. "
        "Point at any square to see what a whine there would do, and click a dot to go. "
        "On a touch screen, tap once to look and again to go."
      </Rule>
      <Rule title="Everyone in earshot swings,">
        "one at a time, in number order. An arm swings straight or diagonally, to the square "
        "nearest you that it can reach, and stays there. If that's your square, you're swatted."
      </Rule>
      <Rule title="Ties go in reading order:">
        "the higher square first, and then the left one."
      </Rule>
      <Rule title="Arms, heads and backpacks block arms.">
        "You can fly over them, but can't stop on them. Sleeping bags are in nobody's way."
      </Rule>
      <Rule title="A hand on the zipper's pull drags it,">
        "if its next swing lands along the door. Get the pull to the green ring, and fly out."
      </Rule>
      <Rule title="A hand on a flashlight switches it on.">
        "From then on, the camper it shines at reaches one square further."
      </Rule>
      <Rule title="Par can always be beaten, by one move.">
        "That earns three stars. Matching par earns two, and any other escape earns one."
      </Rule>
      <Rule title="“Show me” plays a way out, and you can take over.">
        "Press “Take over”, or T, to stop it and carry on from there. A try with any of its moves "
        "in it earns no stars, marks no night and isn't kept. “Let me try” returns to where you were."
      </Rule>
      <Rule title="After the trail, each tent comes in three grades,">
        "with their own par and stars. Easy takes 4 or 5 moves, and has no dead ends. "
        "Medium takes 5 to 8. Hard takes 10 to 14, and at least two campers have to drag the pull. "
        "Your last choice on the switch is used for tonight's tent, the logbook and wild tents."
      </Rule>
      <Rule title="Escape tonight's tent before midnight,">
        "in any grade, and the logbook marks the night as on time. Your run is the unbroken row of "
        "on-time nights up to tonight, or last night if you have yet to escape. "
        "An escape on any other date earns only stars."
      </Rule>
    </ul>
    <details>
      <summary>"Keyboard"</summary>
      <p>"Enter flies to the square that you're looking at."</p>
      <p>
        "In the logbook, the arrows move between nights, and Page Up and Page Down between months."
      </p>
      <shortcuts.Sheet commands={commands}/>
    </details>
  </dialog.Dialog>
}

view Rule(title: Str, children: view()) {
  <li><b>"{title} "</b> children()</li>
}
