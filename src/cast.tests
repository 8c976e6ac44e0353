// The people whom most scenes start with.
import test_tabs { BrowserTab }
import server/scenarios { TestClient }
import ./people { invited }
import ./mediations

// Mia mediates between the residents Ann and Bo, in the mediation whose id is `id`.
pub data Cast {
  id: Text,
  mia: TestClient,
  ann: TestClient,
  bo: TestClient,
  mia_id: Text,
  ann_id: Text,
  bo_id: Text,
}

pub fn Cast.new() -> Cast {
  ((mia, mia_id), (ann, ann_id), (bo, bo_id)) =
    (invited("mia", :mediator), invited("ann"), invited("bo"))
  id = mia.send(Server.mediations.open("Noise", ann_id, bo_id))
  Cast { id, mia, ann, bo, mia_id, ann_id, bo_id }
}

// Opens the mediation's screen.
pub fn Cast.open(self, person: TestClient) -> BrowserTab { person.open_tab("/mediations/{@id}") }
