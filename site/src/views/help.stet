// The rules, each with a small picture, and the keys.
import widgets/dialog
import widgets/shortcuts
import ../keyboard
import ../mix { Mix, Pigment, buckets_per_cloud }
import ../paint { color_of }
import ./shapes { PigmentIcon, shape_of }

const all_commands = keyboard.board_commands + keyboard.page_commands

pub view Help(on.close) {
  <dialog.Dialog class="wide-dialog" aria-label="How to play" on.close={on.close()}>
    <header class="dialog-header">
      <h2>"How to play"</h2>
      <button on.click={on.close()}>"Close"</button>
    </header>
    <p>
      "Each cloud rains {buckets_per_cloud} buckets. A house wants exactly the proportions on its "
      "sign, and at least as many buckets as its roof says. Its door is the color that it hopes for."
    </p>
    <p>"On clouds, signs and labels, each color also has a shape."</p>
    <ul class="legend">
      for pigment in Pigment.all {
        <li><PigmentIcon pigment={pigment}/>"A {shape_of(pigment).name} is {pigment.name}."</li>
      }
    </ul>
    <p>
      "Drag downhill to hang gutters, and click one to take it down. You can do both while it rains. "
      "Keep clear of the chimneys, and meet par to earn a star. Hint outlines a gutter to hang, or "
      "puts a cross on one to take down. Once you've won, My best brings back your shortest win."
    </p>
    <Rules/>
    <p>
      "Where a stream forks or blends, a label gives its buckets of each color. Point at a label, or "
      "tap it, to read it at full size. If they're in your way, switch on Hide labels."
    </p>
    <WorkshopHelp/>
    <details>
      <summary>"Keys"</summary>
      <p>"Press Tab until the hillside has the focus, and a cursor appears on it."</p>
      <shortcuts.Sheet commands={all_commands}/>
      <p>"In the workshop, the hillside has these too. Escape lets go of what you've picked up."</p>
      <shortcuts.Sheet commands={keyboard.workshop_commands}/>
    </details>
  </dialog.Dialog>
}

view WorkshopHelp() {
  <h3>"Make a town"</h3>
  <p>
    "Open Towns, and press Make a town. In the workshop, choose a tool to place up to five houses and "
    "four chimneys, to move them or the clouds, or to remove them. Then hang gutters, and give each "
    "house its order: type it and press Set order, or press Order what arrives. Your draft is kept."
  </p>
  <p>
    "You can Finish once the town has a name and a house, and your gutters solve it, so long as the "
    "rain doesn't solve it with none. Par is the number of lengths that you hung, leaving out the "
    "wasted ones: those that no rain reaches, and those that run straight down as the only gutter "
    "from their peg. Players get up to five spare. Copy link gives a link that opens your town in "
    "any browser. Towns lists the ones that you've made or opened, and can remove them."
  </p>
}

view Rules() {
  <div class="rules">
    <Rule gutters="M35 12L80 40" caption="Off the end of a gutter, water falls for free.">
      <Flow path="M35 12L80 40M80 54v3M80 69v3" water={Mix { blue: 8 }}/>
    </Rule>
    <Rule gutters="M15 65L60 35L105 65" caption="A fork halves a stream.">
      <Flow path="M60 6v3M60 21v3" water={Mix { red: 8 }}/>
      <Flow path="M15 65L60 35L105 65" water={Mix { red: 4 }}/>
    </Rule>
    <Rule gutters="M15 12L60 40L105 12" caption="Streams that meet at a peg blend.">
      <Flow path="M15 12L60 40" water={Mix { yellow: 4 }}/>
      <Flow path="M105 12L60 40" water={Mix { blue: 4 }}/>
      <Flow path="M60 40v2M60 54v3M60 69v3" water={Mix { yellow: 4, blue: 4 }}/>
    </Rule>
    <Rule gutters="M20 14L100 66" caption="Between pegs, gutters cross without blending.">
      <Flow path="M20 14L100 66" water={Mix { red: 8 }}/>
      <Trough path="M100 14L20 66"/>
      <Flow path="M100 14L20 66" water={Mix { yellow: 8 }}/>
    </Rule>
  </div>
}

view Rule(gutters: Str, caption: Str, children: view()) {
  <figure>
    <svg viewBox="0 0 120 80" aria-hidden="true">
      <Trough path={gutters}/>
      children()
    </svg>
    <figcaption>{caption}</figcaption>
  </figure>
}

view Trough(path: Str) {
  <path d={path} stroke="#30343f" stroke-width="15"/>
  <path d={path} stroke="#fbfbfa" stroke-width="12"/>
}

view Flow(path: Str, water: Mix) {
  <path d={path} stroke="{color_of(water)}" stroke-width={water.total()}/>
}
