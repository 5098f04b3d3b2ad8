import icons { Icon }
import widgets/dialog
import widgets/shortcuts
import ./commands

pub view Help() {
  var is_open = false

  <button class="ghost icon" aria-label="Help" data-tip="Help" on.click={@is_open = true}>
    <Icon name={icons.circle_question_mark}/>
  </button>
  if @is_open {
    <dialog.Dialog class="help" aria-label="How it works" on.close={@is_open = false}>
      <header>
        <h2>"How it works"</h2>
        <button class="ghost icon" aria-label="Close help" on.click={@is_open = false}>
          <Icon name={icons.x}/>
        </button>
      </header>
      <div class="parts">
        <div><Reading/><Suggestions/><Wings/><Assumptions/></div>
        <div>
          <h3>"Keys"</h3>
          <p>
            "Tab to something on the plan and press Enter to select it. The arrows move it by 10 cm, or 50 with Shift. With nothing selected, they move the view. With a tool chosen, Enter adds to the middle of the view, or to the selected roof."
          </p>
          <shortcuts.Sheet commands={commands.commands}/>
        </div>
      </div>
    </dialog.Dialog>
  }
}

view Reading() {
  <h3>"Reading the plan"</h3>
  <ul>
    <li>"Each part of a roof has the color of the downspout that drains it."</li>
    <li>
      "A gutter falls away from each high point. A hollow △ keeps halfway between two downspouts until you drag it, and a solid ▲ stays put."
    </li>
    <li>
      "A stretch of gutter turns red if it gets more than it holds, and the rest spills onto whatever is below."
    </li>
    <li>"Eaves that meet at the same height share one gutter."</li>
    <li>
      "A stretch is a problem if it goes in under a higher roof, even an overhang, and comes out again. Give it a downspout on each side, and a high point under that roof. Gutter that’s under a roof is still bought."
    </li>
    <li>
      "A door or a window goes under an eave, or in a gable, which is any straight end of a face."
    </li>
  </ul>
}

view Suggestions() {
  <h3>"Suggestions"</h3>
  <ul>
    <li>
      "Suggest a fix looks for one downspout to move or to add. If one soaks a path, it also tries leaving it where it hangs, and piping its water away."
    </li>
    <li>
      "It offers the shortest pipe of up to 3.0 m that ends on open ground and soaks no path. That goes straight outward, or to the left or the right as seen from outside, and replaces any pipe that’s there. Its letter is where the water would land."
    </li>
    <li>
      "No part of that pipe is under a roof, or in front of a door or a window whose sill is at the ground. It may pass below any other window."
    </li>
    <li>
      "No pipe is offered for a downspout that passes in front of a door or a window, comes down indoors, or hangs over a lower roof. Move it first."
    </li>
    <li>
      "An offer’s overflow is what would then reach the ground, as on the job sheet, and is only given if that’s less than now. “Stops the overflow” means that nothing would spill, not even onto a roof."
    </li>
  </ul>
}

view Wings() {
  <h3>"Wings"</h3>
  <ul>
    <li>
      "For an L, a T or a U, draw a gable or hip roof against one eave of another, or into it, at the same height. It joins as a wing, with two valleys and no gutter between them."
    </li>
    <li>
      "A wing has to stand out at least 0.5 m, with all the rest under the other roof. It can’t be wider than that roof’s span, or twice a lean-to’s depth, and a gable’s ridge has to be square to the eave."
    </li>
    <li>
      "On each side, it has to be flush with the eave’s end, or leave 0.5 m free. A wing can’t have a wing of its own, and a link between two roofs only joins one. If roofs don’t join, a problem says why."
    </li>
    <li>
      "A valley’s water goes to its foot. Downspouts, high points and brackets are measured from the left end of their own piece of eave."
    </li>
    <li>
      "A capacity that you enter on a side of a wing is for that side’s gutter alone. One on the main face is for the gutters of all its pieces, and its field shows the smallest."
    </li>
    <li>
      "A downspout or a high point does nothing where a join has taken the gutter. Move the roofs apart, and all is as you drew it."
    </li>
  </ul>
}

view Assumptions() {
  <h3>"What it assumes"</h3>
  <ul>
    <li>"Rain falls straight down, and the gutters are clean."</li>
    <li>
      "A stretch holds the capacity that you enter, or 85% of it if it turns a corner. Use the maker’s figure if you can."
    </li>
    <li>
      "A downspout is indoors under any roof whose eave is as high as its own, even a carport or an overhang. One that goes into a drain is indoors under a lower roof too."
    </li>
    <li>"The eaves and the ground are level, and water splashes 50 cm from an outlet."</li>
    <li>
      "The rainfall to plan for is the worst few minutes of a storm. Your local building code has that figure."
    </li>
  </ul>
}
