// The whole picture at one moment.
import ../figures/cue { Cue }
import ../figures/resident as figure
import ../marker/sketch { Mark, Sketch }
import ../marker/surface { Point }
import ../rules/cast { Favor, Resident }
import ../rules/knock_ons { Flight }
import ../rules/night { Walk }
import ../rules/walk { block_radius }
import ../rules/yard { Block, Yard, lot_count }
import ./arrows
import ./building
import ./camera { Lens, Place }
import ./cries
import ./face { Face }
import ./flights
import ./ground
import ./morning { Morning }
import ./sky
import ./stance { Stance, standing }
import ./tiptoe

// Nothing of a block is drawn further than this to either side of its middle.
const elbow_room = F64(block_radius) + 20.0

pub data Scene {
  yard: Yard,
  lens: Lens,
  morning_ms: Size? = none,
  walk: Walk? = none,
  // How far each block has been woken, from 0 to 1, and the one that the pointer is on.
  rousing: [F64; lot_count] = [0.0; lot_count],
  pointed_at: Block? = none,
  darkness: F64 = 0.0,
  // This moves only what has no part in the story, such as the clouds.
  seconds: F64 = 0.0,
}

// Things that stand up are drawn from the furthest to the nearest.
pub type Subject =
  | flower(Int)
  | block(Block)
  | resident(Morning, Resident)
  | favor(Morning, Favor)
  | flyer(Morning, Flight)

pub data Layer { subject: Subject, place: Place }

pub fn Scene.marks(self) -> List<Mark> {
  var sketch = Sketch(@lens.scale, tracing: (@seconds * 4.0).to_int_clamped() % 3)
  sky.draw(edit sketch, @lens, @darkness, @seconds)

  // The marker doesn't grow quite as fast as the picture does, or it would blot out the faces.
  sketch.scale = @lens.scale * (1.0 - 0.12 * @lens.camera.closeness)
  sketch.darkness = @darkness
  sketch.haze = 0.7 * @haze(Place {})
  ground.draw(edit sketch, @lens)
  for block in Block.all { tiptoe.shadow(edit sketch, @lens, @stance(block)) }
  if @morning_ms is none { @draw_arrows(edit sketch) }
  for layer in @layers() { @draw_layer(edit sketch, layer) }
  @draw_speech(edit sketch)
  sketch.marks
}

// The nearest block that's drawn at a point.
pub fn Scene.block_at(self, point: Point) -> Block? {
  Block.all
    .filter(block => @covers(@stance(block), point))
    .max_by(block => @lens.nearness(@stance(block).middle))
}

fn Scene.covers(self, stance: Stance, point: Point) -> Bool {
  // Most blocks are too far to one side to be worth drawing.
  if (point.x - @lens.project(stance.middle).x).abs() > elbow_room * @lens.scale { return false }
  var sketch = Sketch(@lens.scale)
  @draw_block(edit sketch, stance)
  sketch.marks.any(mark => mark.covers(point))
}

fn Scene.draw_arrows(self, edit sketch: Sketch) {
  sketch.darkness = 0.2
  for favor in Favor.all {
    is_away = @walk is some(walk) and walk.swap.moves(favor.sender.home)
    if not is_away { arrows.draw(edit sketch, @lens, @yard, favor) }
  }
}

pub fn Scene.draw_layer(self, edit sketch: Sketch, layer: Layer) {
  sketch.haze = @haze(layer.place)
  sketch.darkness = @darkness
  match layer.subject {
    :flower(index) => ground.flower(edit sketch, @lens, layer.place, index)
    :block(block) => @draw_block(edit sketch, @stance(block))
    :resident(morning, resident) => morning.draw_resident(edit sketch, resident)
    :favor(morning, favor) => morning.draw_favor(edit sketch, favor)
    :flyer(morning, flight) => flights.draw(edit sketch, morning, flight)
  }
}

// A block that's up catches the moonlight.
fn Scene.draw_block(self, edit sketch: Sketch, stance: Stance) {
  sketch.darkness = @darkness * max(0.1, 0.85 - 1.4 * stance.hitch)
  tiptoe.legs(edit sketch, @lens, stance)
  building.draw(edit sketch, @lens, stance, @face(stance))
  if @morning_ms is not none { return }

  // Everyone else has gone in for the night.
  for resident in Resident.all.filter(it => it.home == stance.block and it.is_on_roof()) {
    sketch.begin(stance.sill(@lens, resident), Int(resident))
    figure.draw(edit sketch, resident, Cue { seconds: @seconds })
  }
}

pub fn Scene.draw_speech(self, edit sketch: Sketch) {
  sketch.haze = 0.0
  if @morning() is some(morning) { cries.draw(edit sketch, morning) }
  if @remark() is some(remark) {
    tiptoe.say(edit sketch, @lens, @stance(remark.block), remark)
  }
}

fn Scene.morning(self) -> Morning? { Morning { yard: @yard, lens: @lens, ms: try @morning_ms } }

fn Scene.remark(self) -> tiptoe.Remark? { tiptoe.remark(try @walk) }

fn Scene.haze(self, place: Place) -> F64 { @lens.haze(place) * (1.0 - @darkness) }

fn Scene.stance(self, block: Block) -> Stance {
  var stance = standing(block, @yard.lot_of(block))
  if @walk is some(walk) and walk.swap.moves(block) {
    stance = tiptoe.facing(tiptoe.walking(block, @yard, walk), @lens.camera.turn)
  }

  tiptoe.roused(stance, @rousing[Int(block)])
}

fn Scene.face(self, stance: Stance) -> Face {
  if @darkness < 0.5 { return :hidden }
  if @remark() is some(remark) and remark.block == stance.block and remark.is_shush() {
    return :shushing
  }

  if stance.hitch > 0.0 or @pointed_at == stance.block { :awake } else { :asleep }
}

// Of two layers at the same place, the one that's added later is on top.
pub fn Scene.layers(self) -> List<Layer> {
  var layers = Block.all.map(it => Layer { subject: :block(it), place: @stance(it).middle })
  for i, place in ground.flower_places() { layers.push(Layer { subject: :flower(i), place }) }
  if @morning() is some(morning) {
    for it in Resident.all {
      layers.push(Layer { subject: :resident(morning, it), place: morning.layer_place(it) })
    }

    for it in Favor.all {
      layers.push(Layer { subject: :favor(morning, it), place: morning.layer_place(it.sender) })
    }

    for it in flights.launched(morning) {
      layers.push(Layer { subject: :flyer(morning, it), place: flights.layer_place(morning, it) })
    }
  }

  layers.sorted_by(layer => @lens.nearness(layer.place))
}
