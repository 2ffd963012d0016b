// The parts, the standard assemblies that they make up, and their approved substitutes.
import error
import json { Json }
import sql { Row }
import server/db { Page, Tx }
import server/http
import server/verbs { Verbs }
import ./access { User }
import ./bills { Approval, Component, Tally }
import ./fields { Code, Name, Paging, Parts }

pub fn add_routes(edit router: http.Router<Text>) {
  router.change("POST /parts", add_part)
  router.query("GET /parts", list_parts)
  router.change("PUT /parts/:part/substitutes/:substitute", approve_substitute)
  router.change("DELETE /parts/:part/substitutes/:substitute", withdraw_substitute)

  // An assembly never changes, since poles were planned and built by it. A revision gets a new
  // code.
  router.change("POST /assemblies", add_assembly)
  router.query("GET /assemblies", list_assemblies)
}

// ## Parts

data NewPart is Json { code: Code, name: Name, unit: Name }

fn add_part(user: User, edit tx: Tx, new: NewPart) -> http.Response {
  added = tx.execute_and_count("""
    insert into {access.editable_parts(user)} (code, name, unit)
    values ({new.code}, {new.name}, {new.unit}) on conflict do nothing
    """)
  if added == 0 { fail fields.taken("code") }
  http.empty(201)
}

data Part is Json, Row { code: Text, name: Text, unit: Text, substitutes: List<Text> }

fn list_parts(user: User, edit tx: Tx, paging: Paging) -> Page<Part> {
  parts: sql.Rows<Part> = """
    select code, name, unit,
      array(select substitute from {access.substitutes(user)}
            where substitute.part = part.code order by 1) as substitutes
    from {access.parts(user)}
    """
  tx.page<Part>(parts, "code", paging.page())
}

// Fails with 400 unless each of `codes`, from the request's `field`, is a part.
pub fn check_parts(user: User, edit tx: Tx, field: Str, codes: [Code]) {
  known = tx.all<Text>("select code from {access.parts(user)} where code = any({codes})")
  if codes.first_where(code => not known.has(code)) is some(code) {
    fail fields.invalid("{field}.{code}", "names no part")
  }
}

// ## Substitutes

// The approval goes one way: `substitute` may be put up where an assembly calls for `part`.
fn approve_substitute(user: User, edit tx: Tx, part: Code, substitute: Code) {
  substitutes = access.editable_substitutes(user)
  if part == substitute {
    fail error.bad_request("a part isn't a substitute for itself")
  }

  if unit_key(user, edit tx, part) != unit_key(user, edit tx, substitute) {
    fail error.conflict(
      "a substitute goes one for one, so it needs the same unit",
      code: "other_unit",
    )
  }

  tx.execute("""
    insert into {substitutes} (part, substitute, approved_by) values ({part}, {substitute}, {user.id})
    on conflict do nothing
    """)
}

fn unit_key(user: User, edit tx: Tx, part: Str) -> Text {
  unit = error.found(tx.one<Text>("select unit from {access.parts(user)} where code = {part}"))
  fields.name_key(unit)
}

// Reports that already used the substitute stand.
fn withdraw_substitute(user: User, edit tx: Tx, part: Code, substitute: Code) {
  tx.must_change("""
    delete from {access.editable_substitutes(user)}
    where part = {part} and substitute = {substitute}
    """)
}

// The substitutes that are approved for any of `parts`.
pub fn approvals(user: User, edit tx: Tx, parts: [Text]) -> List<Approval> {
  tx.all<Approval>("""
    select part, substitute from {access.substitutes(user)}
    where part = any({parts}) order by substitute
    """)
}

// ## Assemblies

data NewAssembly is Json { code: Code, name: Name, parts: Parts }

fn add_assembly(user: User, edit tx: Tx, new: NewAssembly) -> http.Response {
  assemblies = access.editable_assemblies(user)
  if new.parts.is_empty() { fail fields.invalid("parts", "can't be empty") }
  check_parts(user, edit tx, "parts", new.parts.keys())
  added = tx.execute_and_count("""
    insert into {assemblies} (code, name) values ({new.code}, {new.name}) on conflict do nothing
    """)
  if added == 0 { fail fields.taken("code") }

  components = new.parts.map((part, quantity) => Component { assembly: new.code, part, quantity })
  _ = tx.insert_all(access.editable_components(user), components)
  http.empty(201)
}

// Like `check_parts`.
pub fn check_assemblies(user: User, edit tx: Tx, field: Str, codes: [Code]) {
  known = tx.all<Text>("select code from {access.assemblies(user)} where code = any({codes})")
  if codes.first_where(code => not known.has(code)) is some(code) {
    fail fields.invalid("{field}.{code}", "names no assembly")
  }
}

// The standard parts for these assemblies.
pub fn expand(user: User, edit tx: Tx, assemblies: Tally) -> Tally {
  components = tx.all<Component>(
    "select * from {access.components(user)} where assembly = any({assemblies.keys()})"
  )
  bills.expand(assemblies, components)
}

data Assembly is Json, Row { code: Text, name: Text, parts: json.AsText<Map<Text, Int>> }

fn list_assemblies(user: User, edit tx: Tx, paging: Paging) -> Page<Assembly> {
  assemblies: sql.Rows<Assembly> = """
    select code, name,
      (select coalesce(json_object_agg(part, quantity order by part), '\{}') from {access.components(user)}
       where component.assembly = assembly.code) as parts
    from {access.assemblies(user)}
    """
  tx.page<Assembly>(assemblies, "code", paging.page())
}
