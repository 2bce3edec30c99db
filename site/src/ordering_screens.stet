// The screens for placing and for changing an order. A form has to declare its own draft, blank or
// from a saved value, so each has its own. One form with a draft of an optional would do for both,
// but couldn't put back the unsent orders that browsers have stored.
import drafts
import editing { Draft }
import router
import ../../src/ordering { Request }
import ../../src/planning
import ./layout { Shell }
import ./order_form { OrderButtons, OrderFields }
import ./plan_notice { PlanNotice }
import ./variety_picker { check_picked }

view NewOrderScreen() at "/orders/new" in Shell {
  live catalog = await Server.ordering.catalog(none)
  var draft = Draft<Request>.blank()
  var typed_name = ""

  <title>"Order seed"</title>
  <header><h1>"Order seed"</h1></header>

  // A form with a draft needs a key for its record. This has none yet, so the key is a constant,
  // which is stored with an unsent order.
  <form
    class="order-form"
    edits={edit @draft}
    key={1}
    on.submit={
      check_picked(@typed_name)
      number = await Server.ordering.place(form)
      form.reset()
      router.push("/orders/{number}")
    }
  >
    <OrderFields draft={edit @draft} typed_name={edit @typed_name} catalog={@catalog}/>
    <drafts.Autosave name="new order"/>
    <OrderButtons
      accept="Place the order"
      draft={@draft}
      on.click={
        form.reset()
        router.push("/")
      }
    />
  </form>
}

view ChangeOrderScreen(number: Int) at "/orders/{number}/change" in Shell {
  live saved = await Server.ordering.editable(number)
  live catalog = await Server.ordering.catalog(number)
  live block_count = await Server.planning.block_count_of(number)
  var draft = Draft.of(@saved)
  var typed_name = ""

  <title>"Change order {number}"</title>
  <header><h1>"Change order {number}"</h1></header>
  <form
    class="order-form"
    edits={edit @draft}
    key={number}
    on.submit={
      check_picked(@typed_name)
      await Server.ordering.change(number, form)
      router.push("/orders/{number}")
    }
  >
    <OrderFields
      draft={edit @draft}
      typed_name={edit @typed_name}
      catalog={@catalog}
      saved={@saved.items}
    />
    if @block_count is some(count) {
      <PlanNotice draft={@draft} catalog={@catalog} block_count={count}/>
    }
    <drafts.Autosave name="order {number}"/>
    <OrderButtons
      accept="Save the changes"
      draft={@draft}
      on.click={
        form.reset()
        router.push("/orders/{number}")
      }
    />
  </form>
}
