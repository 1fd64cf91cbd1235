// How to play, and the rules that every building shares, which no card gives.
// rules/rulebook.stet holds the controller to them.
import widgets/dialog
import widgets/shortcuts
import ../state/keys

pub view Steps() {
  <ol class="steps">
    <li><b>"Stage"</b>" a few passengers on the timeline."</li>
    <li><b>"Run"</b>" them, and watch the cars give their secret habits away."</li>
    <li><b>"Choose"</b>" habit cards until your theory moves just like the real thing."</li>
    <li><b>"Submit"</b>" it. If it's wrong, you're shown where, and it costs a star."</li>
  </ol>
}

pub view HowToPlay(on.close) {
  <dialog.Dialog class="how-to-play" aria-label="How to play" on.close={on.close()}>
    <h2 tabindex="-1" autofocus>"How to play"</h2>
    <Steps/>
    <p class="inspector">
      "The inspector looks in your notebook first, for an experiment of up to three passengers that parts from your theory by tick 8 with a car on the wrong floor."
    </p>
    <h3>"If you're stuck"</h3>
    <ul>
      <li>
        "A card is left if some policy that fits what you've seen has it. Each hidden question says how many of its cards are left, for free, and is settled once there's only one."
      </li>
      <li>
        "“Suggest an experiment” stages a few passengers in place of yours, and Undo brings yours back. Watch it to the end, and it always rules a policy out. Five at most settle the question."
      </li>
      <li>
        "“Cross out cards” marks that question's cards that aren't left, and keeps doing so as your notebook grows. You can still choose one, to watch it fail."
      </li>
      <li>
        "Suggestions cost one star in a building, however many you take, and crossing out costs another. You can't lose the last star, and help is free once the case is solved."
      </li>
    </ul>
    <h3>"True in every building"</h3>
    <ul>
      <li>
        "In one tick, a car moves one floor, opens its doors or stands still. Nothing is left to chance."
      </li>
      <li>
        "Each call is given to one car straight away, and that passenger won't board the other. Calls in the same tick are given out in alphabetical order."
      </li>
      <li>
        "A car's stops are the floors where its passengers wait or want to get out. It chooses one, and keeps to it until its doors next open."
      </li>
      <li>
        "In choosing, a stop on its own floor always wins. Then Direction counts, then Next stop, and then Tied stops."
      </li>
      <li>"Open doors let all of that car's passengers in or out on that floor."</li>
      <li>
        "A car with no stops forgets its direction. It doesn't go home until it has done a job, and a new call cuts the trip home short."
      </li>
      <li>"Everyone gets there in the end."</li>
    </ul>
    <h3>"Keys"</h3>
    <shortcuts.Sheet commands={keys.commands}/>
    <footer><button class="primary" on.click={on.close()}>"Got it"</button></footer>
  </dialog.Dialog>
}
