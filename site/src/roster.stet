// The list of blocks at night. Its buttons do what a tap on a block does.
import ./heading { Lettered }
import ./picture/stance { build }
import ./rules/cast { Favor, Resident }
import ./rules/yard { Block }
import ./show

// Those in a block who could be on the receiving end.
fn targets(block: Block) -> Text {
  Resident.all
    .filter(it => it.home == block and not Favor.all.any(favor => favor.sender == it))
    .map(it => it.title)
    .join(", ")
}

fn errands(block: Block) -> Text {
  Favor.all
    .filter(favor => favor.sender.home == block)
    .map(favor => "the {favor.name} {favor.sender.side.name}")
    .join(", ")
}

pub view Roster() {
  <h2><Lettered text="Pick two to swap"/></h2>
  <ul class="tiles roster">
    for block in Block.all { <li><Choice block={block}/></li> }
  </ul>
}

view Choice(block: Block) {
  live color = build(block).color
  live is_picked = show.play.night.picked == block

  <button class.lit={@is_picked} aria-pressed={@is_picked} on.click={show.pick(block)}>
    <svg viewBox="0 0 24 36" aria-hidden="true">
      <path
        d="M4 34 3 12 13 2 22 11 20 34ZM9 16v3M16 16v3M12 34v-7"
        fill="rgb({@color.r} {@color.g} {@color.b})"
      />
    </svg>
    <span class="words">
      <b>"{block.title} "</b>
      if errands(block) != "" { <small><i>"Sends {errands(block)}. "</i></small> }
      <small>{targets(block)}</small>
    </span>
  </button>
}
