// The time to send a form grows with the square of the fields that are drawn, and an order may have
// 16,000. So a large order's form folds away all but the varieties that were last worked on.
import editing { Draft }
import ../../share/packets { Plots }
import ../../src/order { PlotList }
import ../../src/ordering { Request }
import ./wording

const most_rows_unfolded = 200
const varieties_kept_open = 5

pub fn is_large(draft: Draft<Request>) -> Bool {
  draft.items.sum(item => item.plots.size) > most_rows_unfolded
}

// The varieties that were last opened or added, with the latest first.
pub data Opened { variety_ids: List<Text> = [] }

pub fn Opened.add(edit self, variety_id: Str) {
  if @variety_ids.has(variety_id) { return }
  @variety_ids.insert(0, variety_id)
  @variety_ids.truncate(varieties_kept_open)
}

// `typed` is none if the plots have a mistake. That's never folded away, since its message goes
// with its field.
pub fn is_folded(is_order_large: Bool, opened: Opened, variety_id: Str, typed: PlotList?) -> Bool {
  is_order_large and typed is not none and not opened.variety_ids.has(variety_id)
}

// What a folded variety shows in place of its fields.
pub fn summarize(all_plots: [Plots]) -> Text {
  total = all_plots.sum(plots => plots.count).with_noun("plot", "plots")
  if all_plots is [only] {
    "{total} of {wording.plots(only)}"
  } else {
    "{total} of {all_plots.size} kinds"
  }
}
