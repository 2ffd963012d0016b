// Who is calling, and which rows they may reach. A statement takes each table from one of these
// functions, so a handler can't forget to test the caller's role.

import error
import json { Json }
import keys
import sql { Row }
import server/auth
import server/db { Tx }
import server/http { SignedIn }
import server/tables
import server/verbs
import ./ledger { Amount, Kind }

// ## Callers

// No role includes another, so that one account can't both hand out stock and write it off. A
// manager hands out the tokens, though, and so can sign in as anyone.
pub type Role = crew_leader | storekeeper | engineer | manager
pub Role is Json
pub Role is Row

// The migration create_account adds this account, which is a manager's.
const admin_id = 1

data Account is Row { id: Int, role: Role, crew_id: Int? }

// The admin's token is a setting. Every other is stored, as its hash.
pub fn sign_in(request: http.SignInRequest, admin_token: keys.Key) -> auth.SignIn<Text> {
  proof = auth.verify_key("ADMIN_TOKEN", request.bearer(), admin_token) catch e {
    return auth.key_unavailable(e)
  }

  if proof is not none {
    return auth.by_proof_lookup(proof, _ => :found("{admin_id}", 0))
  }

  auth.by_hash(request.bearer(), hash => {
    owner = Accounts.whole().find_by_token<Account>("token_hash", hash) else return :unknown
    :found("{owner.id}", 0)
  })
}

// Anyone with an account. Only a crew leader has a crew.
pub check User { pub id: Int, role: Role, crew_id: Int? }

pub User is verbs.Caller<Text> {
  checks = ["account"]

  fn admit(take by: SignedIn<Text>, _given: (), edit tx: Tx) -> User { find_user(by, edit tx) }
}

fn find_user(caller: SignedIn<Text>, edit tx: Tx) -> User {
  id = caller.id.to_int() else panic("sign_in names a caller by their account's id")
  account = tx.find<Account>(Accounts.rows(), id) else panic("an account is never deleted")
  User { id, role: account.role, crew_id: account.crew_id }
}

fn User.must_be(self, role: Role) {
  if @role != role { fail error.forbidden("this takes the role {role}") }
}

pub type Editable<T: sql.Named> = sql.Writable<T, sql.Everyone>

// ## Accounts and crews

pub type Accounts {}

Accounts is tables.Shared {
  name = "account"
  fixed = ["role", "crew_id"]
}

pub fn managed_accounts(user: User) -> Editable<Accounts> {
  user.must_be(:manager)
  Accounts.rows()
}

// One account, for a change to its token.
pub fn token_holder(user: User, id: Int) -> Editable<Accounts> {
  accounts = managed_accounts(user)
  if id == admin_id {
    fail error.conflict(
      "this token ends only when ADMIN_TOKEN is changed",
      code: "token_is_a_setting",
    )
  }

  accounts.where("id = {id}")
}

pub type Crews {}
Crews is tables.Shared { name = "crew" }

// The office sees every crew, and a leader only their own.
pub fn crews(user: User) -> sql.Rows<Crews> {
  if user.crew_id is some(id) { return Crews.rows().where("id = {id}").read_only() }
  Crews.rows().read_only()
}

pub fn managed_crews(user: User) -> Editable<Crews> {
  user.must_be(:manager)
  Crews.rows()
}

// ## The catalog and the plan
// Everyone reads these, and only engineers change them.

fn as_engineer<T: tables.Shared>(user: User) -> Editable<T> {
  user.must_be(:engineer)
  T.rows()
}

pub type Parts {}
Parts is tables.Shared { name = "part" }
pub fn parts(_: User) -> sql.Rows<Parts> { Parts.rows().read_only() }
pub fn editable_parts(user: User) -> Editable<Parts> { as_engineer<Parts>(user) }

pub type Substitutes {}
Substitutes is tables.Shared { name = "substitute" }
pub fn substitutes(_: User) -> sql.Rows<Substitutes> { Substitutes.rows().read_only() }
pub fn editable_substitutes(user: User) -> Editable<Substitutes> { as_engineer<Substitutes>(user) }

pub type Assemblies {}
Assemblies is tables.Shared { name = "assembly" }
pub fn assemblies(_: User) -> sql.Rows<Assemblies> { Assemblies.rows().read_only() }
pub fn editable_assemblies(user: User) -> Editable<Assemblies> { as_engineer<Assemblies>(user) }

pub type Components {}
Components is tables.Shared { name = "component" }
pub fn components(_: User) -> sql.Rows<Components> { Components.rows().read_only() }
pub fn editable_components(user: User) -> Editable<Components> { as_engineer<Components>(user) }

pub type Lines {}
Lines is tables.Shared { name = "line" }
pub fn lines(_: User) -> sql.Rows<Lines> { Lines.rows().read_only() }
pub fn editable_lines(user: User) -> Editable<Lines> { as_engineer<Lines>(user) }

pub type Jobs {}
Jobs is tables.Shared { name = "job" }
pub fn jobs(_: User) -> sql.Rows<Jobs> { Jobs.rows().read_only() }
pub fn editable_jobs(user: User) -> Editable<Jobs> { as_engineer<Jobs>(user) }

pub type Poles {}
Poles is tables.Shared { name = "pole" }
pub fn poles(_: User) -> sql.Rows<Poles> { Poles.rows().read_only() }
pub fn editable_poles(user: User) -> Editable<Poles> { as_engineer<Poles>(user) }

// Returns the pole's job. Any crew may build on it, so its reports and changes of plan take turns.
pub fn lock_pole(_: User, edit tx: Tx, id: Int) -> Int? {
  tx.one<Int>("select job_id from {Poles.rows()} where id = {id} for no key update")
}

// A task is how many of one assembly a pole needs.
pub type Tasks {}
Tasks is tables.Shared { name = "task" }
pub fn editable_tasks(user: User) -> Editable<Tasks> { as_engineer<Tasks>(user) }

// ## A crew's books

// A caller who may see this crew's paperwork. As a handler's first parameter, it's for the crew in
// the path. To a leader, other crews don't exist.
pub check Books { pub user: User, pub crew_id: Int }

data CrewInPath { crew_id: Int }

pub Books is verbs.Caller<Text> {
  checks = ["account", "own crew or office"]

  fn admit(take by: SignedIn<Text>, given: CrewInPath, edit tx: Tx) -> Books {
    open_books(find_user(by, edit tx), edit tx, given.crew_id)
  }
}

fn open_books(user: User, edit tx: Tx, crew_id: Int) -> Books {
  Books {
    user,
    crew_id: error.found(tx.one<Int>("select id from {crews(user)} where id = {crew_id}")),
  }
}

// The same caller, for a handler that writes. One crew's writes take turns, across all copies of
// the server, so what a handler reads of its books is still true when it commits.
pub check LockedBooks { pub books: Books }

pub LockedBooks is verbs.Caller<Text> {
  checks = ["account", "own crew or office"]

  fn admit(take by: SignedIn<Text>, given: CrewInPath, edit tx: Tx) -> LockedBooks {
    books = open_books(find_user(by, edit tx), edit tx, given.crew_id)
    _ = tx.one<Int>("select id from {Crews.rows()} where id = {books.crew_id} for no key update")
    LockedBooks { books }
  }
}

pub type EntryKind = issue_slip | return_slip | write_off | build_report
pub EntryKind is Json
pub EntryKind is Row

table may_record(role: Role, kind: EntryKind) -> Bool {
  :storekeeper              | :issue_slip or :return_slip => true
  :manager                  | :write_off                  => true
  :crew_leader or :engineer | :build_report               => true
  _                         | _                           => false
}

fn of_crew<T: tables.Shared>(books: Books) -> Editable<T> {
  T.rows().restrict_to("crew_id = {books.crew_id}")
}

fn as_recorder<T: tables.Shared>(locked: LockedBooks, kind: EntryKind) -> Editable<T> {
  if not may_record(locked.books.user.role, kind) {
    fail error.forbidden("your role doesn't handle a {kind}")
  }

  of_crew<T>(locked.books)
}

pub type Entries {}
Entries is tables.Shared { name = "entry" }
pub fn entries(books: Books) -> sql.Rows<Entries> { of_crew<Entries>(books).read_only() }

pub fn editable_entries(locked: LockedBooks, kind: EntryKind) -> Editable<Entries> {
  as_recorder<Entries>(locked, kind).restrict_to("kind = {kind}")
}

// Changes to issue slips' times.
pub type Corrections {}
Corrections is tables.Shared { name = "correction" }

pub fn corrections(books: Books) -> sql.Rows<Corrections> {
  of_crew<Corrections>(books).read_only()
}

pub fn editable_corrections(locked: LockedBooks) -> Editable<Corrections> {
  as_recorder<Corrections>(locked, :issue_slip)
}

pub type Movements {}
Movements is tables.Shared { name = "movement" }

// The lines of one entry, even if it's void.
pub fn movements_in(books: Books, entry_id: Int) -> sql.Rows<Movements> {
  of_crew<Movements>(books).where("entry_id = {entry_id}").read_only()
}

pub data LiveMovement is Row {
  entry_id: Int,
  job_id: Int?,
  at: Moment,
  part: Text,
  kind: Kind,
  quantity: Amount,
}

// The lines that aren't void, for every part unless `only` lists some. Void ones pile up without
// limit, so these are looked up entry by entry. `offset 0` holds Postgres to that, since the tables
// grow faster after a storm than it updates its statistics, and it then picks plans that take
// seconds.
pub fn live_movements(books: Books, only: [Text]?) -> sql.Rows<LiveMovement> {
  lines = match only {
    none => Movements.rows()
    // This can use the primary key.
    some([part]) => of_crew<Movements>(books).where("part = {part}")
    some(parts) => Movements.rows().where("part = any({parts})")
  }

  """
    select entry.id as entry_id, entry.job_id, entry.at, item.*
    from {entries(books)}, lateral (
      select part, kind, quantity from {lines} where entry_id = entry.id offset 0) item
    where entry.voided_at is null
    """
}

pub fn editable_movements(locked: LockedBooks, kind: EntryKind) -> Editable<Movements> {
  as_recorder<Movements>(locked, kind)
}

// The assemblies in each build report.
pub type Work {}
Work is tables.Shared { name = "work" }
pub fn work(books: Books) -> sql.Rows<Work> { of_crew<Work>(books).read_only() }

pub fn editable_work(locked: LockedBooks) -> Editable<Work> {
  as_recorder<Work>(locked, :build_report)
}

pub type Substitutions {}
Substitutions is tables.Shared { name = "substitution" }

pub fn substitutions(books: Books) -> sql.Rows<Substitutions> {
  of_crew<Substitutions>(books).read_only()
}

pub fn editable_substitutions(locked: LockedBooks) -> Editable<Substitutions> {
  as_recorder<Substitutions>(locked, :build_report)
}

pub type Transfers {}
Transfers is tables.Shared { name = "transfer" }
pub fn transfers(books: Books) -> sql.Rows<Transfers> { of_crew<Transfers>(books).read_only() }

pub fn editable_transfers(locked: LockedBooks) -> Editable<Transfers> {
  locked.books.user.must_be(:engineer)
  of_crew<Transfers>(locked.books)
}

pub type Settlements {}
Settlements is tables.Shared { name = "settlement" }

pub fn settlements(books: Books) -> sql.Rows<Settlements> {
  of_crew<Settlements>(books).read_only()
}

pub fn editable_settlements(locked: LockedBooks) -> Editable<Settlements> {
  locked.books.user.must_be(:engineer)
  of_crew<Settlements>(locked.books)
}

pub type Placings {}
Placings is tables.Shared { name = "placement" }
pub fn placings(books: Books) -> sql.Rows<Placings> { of_crew<Placings>(books).read_only() }

pub fn live_placings(books: Books) -> sql.Rows<Placings> {
  placings(books).where(
    "settlement_id = (select settlement.id from {settlements(books)} where settlement.voided_at is null)"
  )
}

pub fn editable_placings(locked: LockedBooks) -> Editable<Placings> {
  locked.books.user.must_be(:engineer)
  of_crew<Placings>(locked.books)
}

// ## Across crews

pub data Progress is Row { pole_id: Int, assembly: Text, planned: Int, built: Int }

// Everyone sees how much of a pole is built, but not by whom.
pub fn progress(_: User) -> sql.Rows<Progress> {
  """
    select pole_id, assembly, planned,
      (select coalesce(sum(work.count), 0)::bigint
       from {Work.rows()} join {Entries.rows()} on entry.id = work.entry_id
       where work.pole_id = task.pole_id and work.assembly = task.assembly
         and entry.voided_at is null) as built
    from {Tasks.rows()} where planned > 0
    """
}

// The books of each crew that has paperwork on one of these jobs, which only the office may ask
// for.
pub fn books_on_jobs(user: User, edit tx: Tx, job_ids: [Int]) -> List<Books> {
  if user.role is :crew_leader { fail error.forbidden("this shows what other crews hold") }
  crew_ids =
    tx.all<Int>("select distinct crew_id from {Entries.rows()} where job_id = any({job_ids})")
  crew_ids.map(crew_id => Books { user, crew_id })
}
