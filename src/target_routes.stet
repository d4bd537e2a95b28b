// The routes by which managers set reply targets, and help desks look them up.
import json { Json }
import server/http { Request, Response, SignedIn, Staff }
import server/verbs { Verbs }
import ./state { database }
import ./tags { refuse_stale, tagged }
import ./targets { Targets }

pub fn add_routes(edit router: http.Router<Text>) {
  router.read("GET /targets", show_targets)

  // allow(mass-assignment): A manager supplies every field of a target.
  router.write("PUT /targets", put_targets)
}

data TargetList is Json { targets: Targets }

fn show_targets(_: SignedIn<Text>, request: Request) -> Response {
  tagged(database.read(request, state => TargetList { targets: state.targets }))
}

fn put_targets(manager: Staff<Text>, request: Request, list: TargetList) -> Response {
  database.write(request, manager, (state, _) => {
    refuse_stale(request, some(TargetList { targets: copy state.targets }))
    state.targets = list.targets
    http.json_of(200, list)
  })
}
