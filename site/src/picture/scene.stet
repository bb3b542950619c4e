// The whole picture at one moment.
import ../marker/sketch { Mark, Sketch }
import ../rules/play { Play }
import ../rules/yard { Block }
import ./building
import ./camera { Lens, Place }
import ./ground
import ./sky
import ./stance { Stance, standing }

pub data Scene { play: Play, lens: Lens, darkness: F64 = 0.0, seconds: F64 = 0.0 }

// Things that stand up are drawn from the furthest to the nearest.
type Subject = flower(Int) | block(Block)
data Layer { subject: Subject, place: Place }

pub fn Scene.marks(self) -> List<Mark> {
  var sketch = Sketch(@lens.scale, tracing: (@seconds * 4.0).to_int_clamped() % 3)
  sky.draw(edit sketch, @lens, @darkness, @seconds)
  sketch.darkness = @darkness
  sketch.haze = 0.5 * @haze(Place {})
  ground.draw(edit sketch, @lens)
  for layer in @layers() {
    sketch.haze = @haze(layer.place)
    match layer.subject {
      :flower(index) => ground.flower(edit sketch, @lens, layer.place, index)
      :block(block) => building.draw(edit sketch, @lens, @stance(block))
    }
  }

  sketch.marks
}

fn Scene.haze(self, place: Place) -> F64 { @lens.haze(place) * (1.0 - @darkness) }

fn Scene.stance(self, block: Block) -> Stance { standing(block, @play.yard.lot_of(block)) }

fn Scene.layers(self) -> List<Layer> {
  var layers =
    Block.all.map(block => Layer { subject: :block(block), place: @stance(block).middle })
  for index, place in ground.flower_places() {
    layers.push(Layer { subject: :flower(index), place })
  }

  layers.sorted_by(layer => @lens.nearness(layer.place))
}
