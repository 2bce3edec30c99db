// The people, seed and steps that the scenes share.
import test_tabs { BrowserTab, css }
import server/scenarios { TestClient }
import ./people { invited }
import ./varieties { VarietyDetails }

pub fn technician(name: Str = "tom") -> TestClient { invited(name, :technician).0 }
pub fn researcher(name: Str = "ann") -> TestClient { invited(name).0 }

pub fn add_variety(staff: TestClient, name: Str, species: Str = "Tall fescue") -> Text {
  staff.send(Server.varieties.add(VarietyDetails { name, species }))
}

pub fn rows(tab: BrowserTab) -> List<Text> { tab.texts(css("tbody tr")) }
