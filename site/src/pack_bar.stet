// Where a technician says that an order has been weighed out.
import calls
import icons { Icon }
import widgets/dialog
import widgets/toasts
import ../../src/orders { OrderPage }
import ../../src/packing
import ./wording

pub view PackBar(order: OrderPage) {
  // If a test changes the weights on this screen, the next press is stopped, and says so.
  live decision = calls.deciding_on(order.weights)
  live summary = order.summary

  fn confirm() -> Bool {
    packets = @summary.packet_count.with_noun("packet", "packets")
    await dialog.confirm(
      "Mark order {@summary.number} as packed?",
      detail: "{packets} and {wording.grams_if_any(@summary.grams)} of seed leave the cold room. This can't be undone.",
      accept: "Yes, it's packed",
    )
  }

  <div class="card row pack-bar">
    if @summary.stage is :short {
      <p class="danger">"This order can't be packed until every variety fits."</p>
    } else {
      <p class="muted">"Weigh out every packet, and then mark the order as packed."</p>
    }
    <button
      class="primary end"
      disabled={@summary.stage is :short}
      on.click={
        if await confirm() {
          await Server.packing.pack(@decision.seen)
          toasts.show("The order is packed.", kind: :success)
        }
      }
    >
      <Icon name={icons.package_check}/>"Mark as packed"
    </button>
  </div>
}
