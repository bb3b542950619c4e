// The whole picture at one moment.
import ../marker/sketch { Mark, Sketch }
import ./camera { Lens }
import ./ground
import ./sky

pub data Scene { lens: Lens, darkness: F64 = 0.0, seconds: F64 = 0.0 }

pub fn Scene.marks(self) -> List<Mark> {
  var sketch = Sketch(@lens.scale)
  sky.draw(edit sketch, @lens, @darkness, @seconds)
  ground.draw(edit sketch, @lens)
  for index, place in ground.flower_places() { ground.flower(edit sketch, @lens, place, index) }
  sketch.marks
}
