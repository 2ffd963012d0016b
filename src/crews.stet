// The visiting crews.
import json { Json }
import sql { Row }
import server/db { Page, Tx }
import server/http { Created }
import server/verbs { Verbs }
import ./access { User }
import ./fields { Added, Name, Paging, name_key }

pub fn add_routes(edit router: http.Router<Text>) {
  router.change("POST /crews", add_crew)
  router.query("GET /crews", list_crews)
}

data NewCrew is Json { name: Name, cooperative: Name }

fn add_crew(user: User, edit tx: Tx, new: NewCrew) -> Created<Added> {
  crews = access.managed_crews(user)
  (name, cooperative) = (name_key(new.name), name_key(new.cooperative))
  fields.lock_names(edit tx)
  others = tx.all<Crew>("select * from {crews}")
  if others.any(crew => name_key(crew.name) == name and name_key(crew.cooperative) == cooperative) {
    fail fields.taken("name")
  }

  Created(
    tx.execute_one<Added>("""
      insert into {crews} (name, cooperative) values ({new.name}, {new.cooperative})
      on conflict do nothing returning id
      """)
      else fail fields.taken("name")
  )
}

data Crew is Json, Row { id: Int, name: Text, cooperative: Text }

fn list_crews(user: User, edit tx: Tx, paging: Paging) -> Page<Crew> {
  tx.page<Crew>(access.crews(user), "id", paging.page())
}
