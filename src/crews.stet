// The visiting crews.
import json { Json }
import sql { Row }
import server/db { Page, Tx }
import server/http { Created }
import server/verbs { Verbs }
import ./access { User }
import ./fields { Added, Name, Paging }

pub fn add_routes(edit router: http.Router<Text>) {
  router.change("POST /crews", add_crew)
  router.query("GET /crews", list_crews)
}

data NewCrew is Json { name: Name, cooperative: Name }

fn add_crew(user: User, edit tx: Tx, new: NewCrew) -> Created<Added> {
  Created(
    tx.execute_one<Added>("""
      insert into {access.managed_crews(user)} (name, cooperative) values ({new.name}, {new.cooperative})
      on conflict do nothing returning id
      """)
      else fail fields.taken("name")
  )
}

data Crew is Json, Row { id: Int, name: Text, cooperative: Text }

fn list_crews(user: User, edit tx: Tx, paging: Paging) -> Page<Crew> {
  tx.page<Crew>(access.crews(user), "id", paging.page())
}
