// Where an order's owner swaps two plots of its map.
import calls { Seen }
import icons { Icon }
import widgets/toasts
import ../../src/orders { PlanOutline }
import ../../src/planning
import ./layout { Field }

// The numbers of the plots to swap, which are typed here or picked on the map.
pub data Picks { first: Int? = none, second: Int? = none }

pub fn Picks.has(self, plot: Int) -> Bool { @first == plot or @second == plot }

// Picking a plot again unpicks it, and a third takes the second's place.
pub fn Picks.toggled(self, plot: Int) -> Picks {
  if @first == plot { return Picks { first: @second } }
  if @second == plot { return Picks { first: @first } }
  if @first is none { Picks { ..self, first: plot } } else { Picks { ..self, second: plot } }
}

pub view SwapBar(number: Int, plan: PlanOutline, edit picks: Picks) {
  // The map follows each change, so a plot may hold something else by the time that they press.
  // `calls.deciding_on` would also stop a swap that was picked after the change.
  var picked_from = plan
  live has_begun = @picks != Picks {}

  task note_the_map {
    restart on @has_begun

    @picked_from = plan
  }

  fn swap(first: Int, second: Int) {
    // allow(unchecked-edit): This is the map that they picked from.
    seen = Seen.of(@picked_from)
    is_swapped = await Server.planning.swap(number, seen, first, second) catch refusal {
      if refusal.code == "changed_elsewhere" { @picks = Picks {} }
      fail refusal
    }

    @picks = Picks {}
    if is_swapped {
      toasts.show("Plots {first} and {second} are swapped.", kind: :success)
    } else {
      toasts.show("Those plots hold the same thing, so nothing has changed.")
    }
  }

  // Numbers that came back after a reload might have been picked from another map.
  <form
    class="card swap-bar screen-only"
    aria-label="Swap two plots"
    data-never-store=""
    on.submit={await swap(form)}
  >
    <p class="muted">
      "Pick two plots of one block, or type their numbers."
      <span class="wide-only">" The arrow keys move along a block."</span>
    </p>
    <Field label="Plot" name="first" value={edit @picks.first} inputmode="numeric"/>
    <Field label="Swap with" name="second" value={edit @picks.second} inputmode="numeric"/>
    <button id="swap"><Icon name={icons.arrow_left_right}/>"Swap"</button>
  </form>
}
