// The page's state, and the loop that keeps it moving.
import ./camera { Camera }
import ./point { Point }
import ./pond { Pond }
import ./world { World, tick_seconds }

// A slow device runs the ants slowly, and doesn't fall ever further behind.
const most_ticks_per_frame = 3.0

pub var camera = Camera {}
pub var world = World(:strand, Pond {}, Random.below(1_000_000))

var seconds_owed = 0.0

pub fn fit(camera: Camera) { @camera = camera }

pub fn advance(seconds: F64) {
  @seconds_owed = min(@seconds_owed + seconds, most_ticks_per_frame * tick_seconds)

  // Rounding keeps a screen that runs at about the tick's rate to one tick in every frame.
  while @seconds_owed >= tick_seconds / 2.0 {
    @world.tick()
    @seconds_owed -= tick_seconds
  }
}

pub fn pinch(id: Int, place: Point) { @world.pinch(id, place) }
pub fn aim(id: Int, place: Point) { @world.aim(id, place) }
pub fn release(id: Int) { @world.release(id) }
pub fn tap(place: Point) { @world.tap(place) }

pub fn release_all() {
  for id in @world.pinches.map(fingers => fingers.id) { @world.release(id) }
}
