// Picks the drawing for a resident.
import ../marker/sketch { Sketch }
import ../rules/cast { Resident }
import ./creatures
import ./cue { Cue }
import ./fixtures
import ./neighbors

pub fn draw(edit sketch: Sketch, resident: Resident, cue: Cue) {
  match resident {
    :grump => neighbors.grump(edit sketch, cue)
    :nurse => neighbors.nurse(edit sketch, cue)
    :trombonist => neighbors.trombonist(edit sketch, cue)
    :captain => neighbors.captain(edit sketch, cue)
    :sweetheart => neighbors.sweetheart(edit sketch, cue)
    :widower => neighbors.widower(edit sketch, cue)
    :diver => neighbors.diver(edit sketch, cue)
    :banker => neighbors.banker(edit sketch, cue)
    :granny => neighbors.granny(edit sketch, cue)
    :magician => neighbors.magician(edit sketch, cue)
    :bulldog => creatures.bulldog(edit sketch, cue)
    :goldfish => creatures.goldfish(edit sketch, cue)
    :parrot => creatures.parrot(edit sketch, cue)
    :bust => fixtures.bust(edit sketch, cue)
    :cactus => fixtures.cactus(edit sketch, cue)
    :gramophone => fixtures.gramophone(edit sketch, cue)
    :chimney => fixtures.chimney(edit sketch, cue)
    :weathercock => fixtures.weathercock(edit sketch, cue)
    // Those who send something are drawn along with it.
    :pourer | :kisser | :child | :barber | :chef | :hatter => {}
  }
}
