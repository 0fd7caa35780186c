// The page's state, and the clock that keeps it moving.
import ./camera { Camera }
import ./census { Census }
import ./layouts { Layout }
import ./pebble { Kind }
import ./point { Point }
import ./pond { Pond, shortest_twig, units_per_mm }
import ./world { World, tick_seconds }

// A slow device runs the ants slowly, and doesn't fall ever further behind.
const most_ticks_per_frame = 3.0

pub const narrowest_gap_mm = 30

pub var world = World(:strand, Pond {}, new_seed())
pub var census = take_census()
pub var is_paused = false
pub var shows_strain = false
pub var is_magnifying = false

var camera = Camera {}
var is_fitted = false
var chosen_gap_mm: Int? = none
var seconds_owed = 0.0

// However narrow the window is, a stretch of each twig stays in view.
pub live widest_gap_mm = min(room_mm(shortest_twig), 180)
pub live gap_mm = fitted_gap_mm(@chosen_gap_mm else min(room_mm(150.0), 100))

// Unlike the counts, these seldom change, so they're always up to date.
pub live load = @world.load()
pub live best = @world.best.weight
pub live shows_load = not @world.colony.pebbles.is_empty() or @best > 0

// The world alone keeps this, so the switch and the caption can't disagree with the ants.
pub live is_holding_tight = @world.colony.is_holding_tight

live wanted_pond = Pond {
  half_width: @camera.half_width(),
  top: @camera.top_for(@world.colony.pond),
  gap: F64(@gap_mm) * units_per_mm,
}

fn room_mm(twig_length: F64) -> Int {
  (2.0 * (@camera.half_width() - twig_length) / units_per_mm).to_int_clamped()
}

fn fitted_gap_mm(wanted_mm: Int) -> Int { min(wanted_mm, @widest_gap_mm) }

fn new_seed() -> Int { Random.below(1_000_000) }

fn take_census() -> Census { Census(@world.colony, @world.ants) }

// The figures would be a blur if they changed at every frame.
task keep_census {
  run while not @is_paused

  loop {
    await sleep(500ms)
    @census = take_census()
  }
}

// The first size gets ants that are laid out for it. After that, they're nudged to fit.
pub fn fit(camera: Camera) {
  @camera = camera
  if @is_fitted { return }
  @is_fitted = true
  start_over(:strand)
  @is_paused = Window.matches_media("(prefers-reduced-motion: reduce)")
}

// Gives the world the pond that the window and the slider call for. Call this before each frame is
// painted, paused or not, so that the pond's top is the picture's.
pub fn apply_window_and_gap() { @world.reshape(@wanted_pond) }

// The place that's drawn at a pixel of the canvas.
pub fn place_at(x: F64, y: F64) -> Point { @camera.taking_in(@world.colony.pond).place_at(x, y) }

pub fn start_over(layout: Layout) {
  apply_window_and_gap()
  @world.start_over(layout, new_seed())
  @census = take_census()
  @is_paused = false
}

pub fn set_gap(mm: Int) {
  chosen_mm = max(mm, narrowest_gap_mm)
  if fitted_gap_mm(chosen_mm) != @gap_mm { @world.clear_best() }
  @chosen_gap_mm = chosen_mm
  apply_window_and_gap()
}

pub fn toggle_strain() { @shows_strain = not @shows_strain }
pub fn toggle_magnifier() { @is_magnifying = not @is_magnifying }
pub fn toggle_holding_tight() { @world.hold_tight(not @is_holding_tight) }

pub fn toggle_pause() {
  @is_paused = not @is_paused
  @census = take_census()
}

pub fn advance(seconds: F64) {
  if @is_paused { return }
  @seconds_owed = min(@seconds_owed + seconds, most_ticks_per_frame * tick_seconds)

  // Rounding keeps a screen that runs at about the tick's rate to one tick in every frame.
  while @seconds_owed >= tick_seconds / 2.0 {
    @world.tick()
    @seconds_owed -= tick_seconds
  }
}

// Pinches, taps and pebbles do nothing while it's paused, or they'd pile up and all land at once.
pub fn pinch(id: Int, place: Point) {
  if not @is_paused { @world.pinch(id, place) }
}

pub fn tap(place: Point) {
  if not @is_paused { @world.tap(place) }
}

pub fn set_down(kind: Kind) {
  if not @is_paused { @world.set_down(kind) }
}

pub fn aim(id: Int, place: Point) { @world.aim(id, place) }
pub fn release(id: Int) { @world.release(id) }

pub fn release_all() {
  for id in @world.pinches.map(fingers => fingers.id) { @world.release(id) }
}
