// The whole picture at one moment.
import ../marker/sketch { Mark, Sketch }
import ../rules/cast { Favor, Resident }
import ../rules/yard { Block, Yard }
import ./building
import ./camera { Lens, Place }
import ./ground
import ./morning { Morning }
import ./sky
import ./stance { Stance, standing }

pub data Scene {
  yard: Yard,
  lens: Lens,
  morning_ms: Size? = none,
  darkness: F64 = 0.0,
  // This moves only what has no part in the story, such as the clouds.
  seconds: F64 = 0.0,
}

// Things that stand up are drawn from the furthest to the nearest.
type Subject = flower(Int) | block(Block) | resident(Resident) | favor(Favor)
data Layer { subject: Subject, place: Place }

pub fn Scene.marks(self) -> List<Mark> {
  var sketch = Sketch(@lens.scale, tracing: (@seconds * 4.0).to_int_clamped() % 3)
  sky.draw(edit sketch, @lens, @darkness, @seconds)
  sketch.darkness = @darkness
  sketch.haze = 0.5 * @haze(Place {})
  ground.draw(edit sketch, @lens)
  for layer in @layers() { @draw_layer(edit sketch, layer) }
  sketch.haze = 0.0
  if @morning() is some(morning) { morning.draw_cry(edit sketch) }
  sketch.marks
}

fn Scene.draw_layer(self, edit sketch: Sketch, layer: Layer) {
  sketch.haze = @haze(layer.place)
  match layer.subject {
    :flower(index) => ground.flower(edit sketch, @lens, layer.place, index)
    :block(block) => building.draw(edit sketch, @lens, @stance(block))
    :favor(favor) => if @morning() is some(morning) { morning.draw_favor(edit sketch, favor) }
    :resident(resident) => if @morning() is some(morning) {
      morning.draw_resident(edit sketch, resident)
    }
  }
}

fn Scene.morning(self) -> Morning? { Morning { yard: @yard, lens: @lens, ms: try @morning_ms } }

fn Scene.haze(self, place: Place) -> F64 { @lens.haze(place) * (1.0 - @darkness) }

fn Scene.stance(self, block: Block) -> Stance { standing(block, @yard.lot_of(block)) }

// Of two layers at the same place, the one that's added later is on top.
fn Scene.layers(self) -> List<Layer> {
  var layers = List<Layer>()
  for block in Block.all {
    layers.push(Layer { subject: :block(block), place: @stance(block).middle })
  }

  for index, place in ground.flower_places() {
    layers.push(Layer { subject: :flower(index), place })
  }

  if @morning() is some(morning) {
    for it in Resident.all {
      layers.push(Layer { subject: :resident(it), place: morning.layer_place(it) })
    }

    for it in Favor.all {
      layers.push(Layer { subject: :favor(it), place: morning.layer_place(it.sender) })
    }
  }

  layers.sorted_by(layer => @lens.nearness(layer.place))
}
