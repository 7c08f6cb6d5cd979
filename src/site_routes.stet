// The routes by which the owner describes the facility.
import json { Json }
import server/http { Request, Response }
import server/verbs { Verbs }
import ./access { Owner }
import ./site { Label, Point, PointKind }
import ./state { database }

pub fn add_routes(edit router: http.Router<Text>) { router.write("PUT /points/:point", put_point) }

data NewPoint is Json { kind: PointKind }

fn put_point(owner: Owner, request: Request, point: Label, new: NewPoint) -> Response {
  database.write(request, owner.caller, (state, _) => {
    state.points.put(point, Point { kind: new.kind })
    http.json_of(200, new)
  })
}
