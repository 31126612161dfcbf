// Leading a dog by hand. A tap picks it for a peek, and a drag sends it over its neighbor.
import extra/sortable/dragging
import ./drawing/scenery { lanes }
import ./picker
import ./round
import ./rules/braid { Crossing, jump_from }
import ./stage

// A dog that's let go before it has come this much of the way goes back.
const point_of_no_return = 0.4

// Where a press began, and how wide a lane is on the screen.
data Grip { lane: Int, x: F64, lane_width: F64, has_moved: Bool = false }

// An invisible handle over each dog. The handles stay put while the dogs move about. They're only
// for a pointer, since the picker and the arrows do the same jobs for a keyboard.
pub view Handles() {
  var grip = Grip { lane: 0, x: 0.0, lane_width: 1.0 }

  live drag = dragging.drag<Int>(
    on.lift: @grip.has_moved = true,
    on.follow: stage.try_out(aim(), reach()),
    on.drop: let_go(),
    on.cancel: stage.settle(),
  )

  fn aim() -> Crossing? { jump_from(@grip.lane, @drag.pointer.x > @grip.x) }

  fn reach() -> F64 { (@drag.pointer.x - @grip.x).abs() / @grip.lane_width }

  fn take_hold(lane: Int, event: PointerEvent) {
    if @drag.begin(lane, event.handle, on_handle: true) {
      @grip = Grip { lane, x: event.client_x, lane_width: event.width }
    }
  }

  fn let_go() {
    if reach() >= point_of_no_return and aim() is some(crossing) { round.call(crossing) }
    stage.settle()
  }

  task give_up_on_escape {
    run while @drag.is_lifted

    await Window.wait_for_key("Escape")
    @drag.stop()
    stage.settle()
  }

  // If the round moves on during a drag, there may be another dog in that lane.
  task lose_hold {
    restart on round.game

    @drag.stop()
  }

  for lane, dog in round.lineup key lane {
    <rect
      class="handle"
      role="presentation"
      data-dog={dog.name}
      x={lanes.x_at(F64(lane) - 0.5, 6, lanes.bottom)}
      y="530"
      width={lanes.bottom_spacing}
      height="156"
      on.pointerdown={take_hold(lane, event)}
      on.click={if not @grip.has_moved { picker.toggle(dog) }}
    />
  }
}
