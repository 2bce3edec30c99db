// One order, with the weight of every packet.
import icons { Icon }
import locale
import ../../src/orders { Closing, OrderPage }
import ./cancel_dialog { CancelButton }
import ./change_warning { ChangeWarning }
import ./layout { Shell }
import ./line_card { LineCard }
import ./pack_bar { PackBar }
import ./plan_card { PlanCard }
import ./sightings { Remembered }
import ./stage_badge { StageBadge }
import ./wording

view OrderScreen(number: Int) at "/orders/{number}" in Shell {
  live order = await Server.orders.one(number)
  live summary = @order.summary

  <title>"Order {number}: {@summary.trial}"</title>
  <header>
    <hgroup>
      <h1>{@summary.trial}</h1>
      <p class="subtitle">
        <StageBadge stage={@summary.stage}/>
        "Order {number} · {@summary.researcher} · placed {locale.moment_date(@order.placed_at)}"
      </p>
    </hgroup>
    if @order.may_cancel { <CancelButton summary={@summary}/> }
    if @summary.stage is not :canceled {
      <a class="button" href="/orders/{number}/labels"><Icon name={icons.tag}/>"Labels"</a>
    }
    if @order.may_change {
      <a class="button" href="/orders/{number}/change">"Change"</a>
    }
  </header>
  if @order.closing is some(closing) {
    <ClosingNotice closing={closing} is_packed={@summary.stage is :packed}/>
  }
  <OrderFigures order={@order}/>
  if not @order.note.is_blank() { <p class="note">{@order.note}</p> }
  <Remembered order={@order} shows_weights={true}>
    <div class="stack">
      <PlanCard number={number} plan={@order.plan} may_plan={@order.may_plan}/>
      for line in @order.lines {
        <LineCard number={number} line={line} may_weigh={@order.may_pack}/>
      }
      if @order.may_pack { <PackBar order={@order}/> }
    </div>
    if @order.may_pack { <ChangeWarning number={number} lines={@order.lines}/> }
  </Remembered>
}

view ClosingNotice(closing: Closing, is_packed: Bool) {
  live verb = if is_packed { "Packed" } else { "Canceled" }
  live ending = if closing.reason.is_blank() { "." } else { ": {closing.reason}" }

  <p class="alert" class.success={is_packed}>
    "{@verb} by {closing.by} on {locale.moment_date(closing.at)}{@ending}"
  </p>
}

view OrderFigures(order: OrderPage) {
  <dl class="stats">
    <div><dt>"Sowing"</dt><dd>{locale.date(order.summary.sow_on)}</dd></div>
    <div><dt>"Varieties"</dt><dd>"{order.lines.size}"</dd></div>
    <div><dt>"Packets"</dt><dd>{order.summary.packet_count.with_commas()}</dd></div>
    <div><dt>"Seed in all"</dt><dd>{wording.grams_if_any(order.summary.grams)}</dd></div>
  </dl>
}
