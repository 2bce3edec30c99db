// Where a technician says that an order has been weighed out.
import calls { Seen }
import icons { Icon }
import widgets/dialog
import widgets/toasts
import ../../src/orders { OrderPage }
import ../../src/packing
import ./ticks
import ./wording

pub view PackBar(order: OrderPage) {
  live summary = order.summary
  live obstacle = obstacle_to(order)
  live left_count = order.lines.count(line => line.tick is not :weighed)

  fn confirm() -> Bool {
    packets = @summary.packet_count.with_noun("packet", "packets")
    await dialog.confirm(
      "Mark order {@summary.number} as packed?",
      detail: "{packets} and {wording.grams_if_any(@summary.grams)} of seed leave the cold room. This can't be undone.",
      accept: "Yes, it's packed",
    )
  }

  <div class="card row pack-bar">
    if @obstacle is some(reason) { <p class="danger">{reason}</p> }
    if @left_count > 0 {
      <p class="badge warning">
        "{@left_count.with_noun("variety", "varieties")} left to tick off"
      </p>
    }
    <button
      class="primary end"
      disabled={@obstacle is not none or @left_count > 0}
      on.click={
        // This comes first, so that the server refuses it if they change during the question.
        // allow(unchecked-edit): ChangeWarning has stopped them for any earlier change.
        seen = Seen.of(order.weights)
        if await confirm() {
          await Server.packing.pack(seen)
          toasts.show("The order is packed.", kind: :success)
        }
      }
    >
      <Icon name={icons.package_check}/>"Mark as packed"
    </button>
  </div>
}

fn obstacle_to(order: OrderPage) -> Text? {
  if order.summary.stage is :short {
    return "This order can't be packed until every variety fits."
  }

  outdated = try order.lines.first_where(line => line.tick is :outdated(_, _))
  work = if ticks.has_changed_back(outdated) { "checked and ticked off" } else { "weighed" }
  "{outdated.variety} has to be {work} again first."
}
