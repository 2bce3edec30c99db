// Where a technician enters a lot that has come in.
import router
import text_search
import widgets/combobox
import ../../src/stock
import ../../src/varieties { ListedVariety }
import ./layout { Field, Shell }
import ./wording

view NewLotScreen() at "/lots/new" in Shell {
  live known = await Server.varieties.list()
  var today = wording.today()

  <title>"Add a lot"</title>
  <header><h1>"Add a lot"</h1></header>

  // allow(unchecked-edit): This form only adds a lot, and suggests today's date.
  <form
    class="card lot-form"
    on.submit={
      id = await Server.stock.receive(form)
      router.push("/lots/{id}")
    }
  >
    <VarietyField known={@known}/>
    <div class="fields">
      <Field label="Lot code" name="code" required autocomplete="off"/>
      <Field label="Harvest year" name="harvest_year" inputmode="numeric" required/>
      <Field label="Shelf (optional)" name="shelf"/>
      <Field label="Weight (g)" name="grams" inputmode="numeric" required/>
      <Field label="Seeds per gram" name="seeds_per_gram" inputmode="numeric" required/>
    </div>
    <h2>"Its latest test"</h2>
    <div class="fields">
      <Field label="Germination (%)" name="germination" inputmode="decimal" required/>
      <Field label="Tested on" name="tested_on" type="date" value="{@today}" required/>
    </div>
    <footer>
      <button type="button" on.click={router.push("/lots")}>"Cancel"</button>
      <button class="primary">"Add the lot"</button>
    </footer>
  </form>
}

view VarietyField(known: List<ListedVariety>) {
  var typed = ""
  live options = known
    .filter(variety => text_search.contains(variety.details.name, @typed))
    .map(variety => combobox.Option { value: variety.id, label: variety.details.name })

  <div class="stack tight">
    <label for="variety">"Variety"</label>
    <combobox.SearchableSelect
      id="variety"
      name="variety_id"
      options={@options}
      on.search={@typed = value}
      required
    />
    <small class="muted">
      "If it's a new one, " <a href="/varieties">"add the variety"</a> " first."
    </small>
  </div>
}
