// The routes by which staff see the draft.
import json { Json }
import server/http { Request, SignedIn }
import server/verbs { Verbs }
import ./access
import ./draft { Draft }
import ./rows { Row }
import ./state { database }

pub fn add_routes(edit router: http.Router<Text>) { router.read("GET /draft", show_draft) }

data DraftView is Json { rows: List<Row> }

fn show_draft(caller: SignedIn<Text>, request: Request) -> DraftView {
  database.read(request, state => {
    access.permit(state, caller.id, :see_evidence)
    DraftView { rows: Draft(state).rows }
  })
}
