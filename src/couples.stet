// The routes for making a couple and saying who belongs to it.
import codec
import error
import json { Json }
import server/http { Created, Reply, Request, Response, SignedIn }
import server/saved_state { Tx }
import server/verbs { Verbs }
import ./couple { Couple, Person, Role }
import ./hours { Hours }
import ./state { database }

pub fn add_routes(edit router: http.Router<Text>) {
  router.read("GET /couples", list)
  router.write("POST /couples", create)
}

data PersonView is Json { id: Text, name: Text, role: Role, hours: Hours? }
data CoupleView is Json { id: Text, people: List<PersonView> }
data CoupleList is Json { couples: List<CoupleView> }

fn view(couple_id: Str, couple: Couple) -> CoupleView {
  people = couple.people.map((id, person) => {
    PersonView { id, name: person.name, role: person.role(), hours: person.hours }
  })

  CoupleView { id: couple_id, people }
}

fn list(caller: SignedIn<Text>, request: Request) -> CoupleList {
  database.read(request, state => {
    rows = state.couples.all_with_key(it => it.member, caller.id)
    CoupleList { couples: rows.map(row => view(row.key(), row.value())) }
  })
}

fn check_zone(hours: Hours) {
  error.check(hours.has_known_zone(), "time_zone isn't an IANA name", code: "unknown_zone")
}

fn caller_name(tx: Tx) -> Text {
  tx.members.get(tx.user_id)?.name else panic("whoever is signed in is a member")
}

data NewCouple is Json { hours: Hours }

fn create(caller: SignedIn<Text>, request: Request, new: NewCouple) -> Response {
  check_zone(new.hours)
  id = codec.hex(Random.bytes(16))
  database.write(request, caller, (state, tx) => {
    founder = Person { name: caller_name(tx), hours: new.hours }
    couple = Couple { people: Map.of_pairs([(tx.user_id, founder)]) }
    state.couples.insert(id, couple)
    Created(view(id, couple)).respond()
  })
}
