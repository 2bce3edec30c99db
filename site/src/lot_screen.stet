// One lot, with its figures and its history.
import icons { Icon }
import locale
import ../../src/account
import ../../src/lots { ShownEntry, LotPage }
import ../../src/seed { Event, Test }
import ./edit_lot_dialog { EditLotDialog }
import ./germination_chart { GerminationChart, tests_in }
import ./layout { Shell }
import ./reweigh_dialog { Reweighing }
import ./test_dialog { TestDialog }
import ./waiting_list { ShortageAlert, WaitingList }
import ./wording

type LotDialog = testing | editing

view LotScreen(id: Text) at "/lots/{id}" in Shell {
  live me = await Server.account.me()
  live lot = await Server.lots.one(id)
  live tests = tests_in(@lot.history)
  var shown: LotDialog? = none

  <title>"Lot {@lot.details.code}"</title>
  <header>
    <hgroup>
      <h1>"Lot {@lot.details.code}"</h1>
      <p>{describe(@lot)}</p>
    </hgroup>
    if @me.is_technician {
      <button class="ghost" on.click={@shown = :editing}>"Edit"</button>
    }
    <Reweighing lot={@lot} may_reweigh={@me.is_technician}/>
    if @me.is_technician {
      <button class="primary" on.click={@shown = :testing}>
        <Icon name={icons.flask_conical}/>"Enter a test"
      </button>
    }
  </header>
  if @lot.details.is_closed { <p class="alert">"This lot is closed to new orders."</p> }
  <ShortageAlert waiting={@lot.waiting}/>
  <LotFigures lot={@lot}/>
  <div class="columns">
    <section>
      <h2>"Open orders, in the order they're served"</h2>
      <WaitingList waiting={@lot.waiting} on_hand={@lot.grams}/>
    </section>
    if @tests.size > 1 {
      <section><h2>"Germination over time"</h2><GerminationChart tests={@tests}/></section>
    }
  </div>
  <section>
    <h2>"History"</h2>
    <ul class="list history">
      for entry in @lot.history { <HistoryRow entry={entry}/> }
    </ul>
  </section>
  match @shown {
    some(:testing) => <TestDialog lot={@lot} on.close={@shown = none}/>
    some(:editing) => <EditLotDialog lot={@lot} on.close={@shown = none}/>
    none => {}
  }
}

fn describe(lot: LotPage) -> Text {
  shelf = if lot.details.shelf.is_blank() { "" } else { " · Shelf {lot.details.shelf}" }
  "{lot.variety} · {lot.species} · {lot.details.harvest_year} harvest{shelf}"
}

view LotFigures(lot: LotPage) {
  <dl class="stats">
    <div>
      <dt>"Germination"</dt>
      <dd>{wording.percent(lot.latest_test.germination)}</dd>
      <dd>"Tested {locale.date(lot.latest_test.tested_on)}"</dd>
    </div>
    <div><dt>"Seeds per gram"</dt><dd>{lot.details.seeds_per_gram.with_commas()}</dd></div>
    <div><dt>"On hand"</dt><dd>{wording.grams(lot.grams)}</dd></div>
    <div><dt>"Free for new orders"</dt><dd>{wording.grams(lot.free)}</dd></div>
  </dl>
}

view HistoryRow(entry: ShownEntry) {
  <li>
    <div>
      <span class="what">{describe_event(entry.event)}</span>
      <small>"{locale.moment_date(entry.at)} · {entry.by}"</small>
    </div>
    if entry.change != 0 {
      <span class="number change">{wording.signed_grams(entry.change)}</span>
    }
  </li>
}

fn describe_event(event: Event) -> Text {
  match event {
    :received => "Received"
    :tested(Test { tested_on, germination }) => {
      "Tested at {wording.percent(germination)} on {locale.date(tested_on)}"
    }
    :reweighed(reason) => if reason.is_blank() { "Reweighed" } else { "Reweighed: {reason}" }
    :recounted(seeds_per_gram) => "Counted {seeds_per_gram.with_commas()} seeds per gram"
    :packed(some(number)) => "Packed for order {number}"
    :packed(none) => "Packed for an order"
  }
}
