// The damage as engineers list it: a line has jobs, a job has poles, and a pole needs assemblies.
import error
import json { Json }
import sql { Row }
import server/db { Page, Tx }
import server/http { Created }
import server/verbs { Verbs }
import ./access { Editable, Tasks, User }
import ./catalog
import ./fields { Added, Assemblies, Code, Name, Paging, name_key }

pub fn add_routes(edit router: http.Router<Text>) {
  router.change("POST /lines", add_line)
  router.query("GET /lines", list_lines)
  router.change("POST /lines/:line_id/jobs", add_job)
  router.query("GET /lines/:line_id/jobs", list_jobs)
  router.change("POST /jobs/:job_id/poles", add_pole)
  router.query("GET /jobs/:job_id/poles", list_poles)
  router.change("PUT /poles/:pole_id/assemblies", replan_pole)
}

// ## Lines and jobs

data NewLine is Json { name: Name }

fn add_line(user: User, edit tx: Tx, new: NewLine) -> Created<Added> {
  lines = access.editable_lines(user)
  name = name_key(new.name)
  fields.lock_names(edit tx)
  if tx.all<Line>("select * from {lines}").any(line => name_key(line.name) == name) {
    fail fields.taken("name")
  }

  added = tx.execute_one<Added>("""
    insert into {lines} (name) values ({new.name})
    on conflict do nothing returning id
    """)
  Created(added else fail fields.taken("name"))
}

pub data Line is Json, Row { id: Int, name: Text }

fn list_lines(user: User, edit tx: Tx, paging: Paging) -> Page<Line> {
  tx.page<Line>(access.lines(user), "id", paging.page())
}

data NewJob is Json { number: Code }

fn add_job(user: User, edit tx: Tx, line_id: Int, new: NewJob) -> Created<Added> {
  jobs = access.editable_jobs(user)
  line = error.found(tx.find<Line>(access.lines(user), line_id))
  added = tx.execute_one<Added>("""
    insert into {jobs} (line_id, number) values ({line.id}, {new.number})
    on conflict do nothing returning id
    """)
  Created(added else fail fields.taken("number"))
}

pub data Job is Json, Row { id: Int, number: Text }

fn list_jobs(user: User, edit tx: Tx, line_id: Int, paging: Paging) -> Page<Job> {
  line = error.found(tx.find<Line>(access.lines(user), line_id))
  tx.page<Job>(access.jobs(user).where("line_id = {line.id}"), "id", paging.page())
}

// ## Poles

data NewPole is Json { tag: Code, assemblies: Assemblies }

fn add_pole(user: User, edit tx: Tx, job_id: Int, new: NewPole) -> Created<Added> {
  (poles, tasks) = (access.editable_poles(user), access.editable_tasks(user))
  job = error.found(tx.find<Job>(access.jobs(user), job_id))
  added = tx.execute_one<Added>("""
    insert into {poles} (job_id, tag) values ({job.id}, {new.tag})
    on conflict do nothing returning id
    """)
  pole = added else fail fields.taken("tag")
  save_plan(user, edit tx, tasks, pole.id, new.assemblies)
  Created(pole)
}

data NewPlan is Json { assemblies: Assemblies }

// A pole that was listed by mistake gets an empty plan. The database refuses a plan that has less
// than was built.
fn replan_pole(user: User, edit tx: Tx, pole_id: Int, new: NewPlan) {
  tasks = access.editable_tasks(user)
  _ = error.found(access.lock_pole(user, edit tx, pole_id))
  save_plan(user, edit tx, tasks, pole_id, new.assemblies)
}

// A task that's dropped keeps its row, with a count of 0, since voided reports may name it.
fn save_plan(
  user: User,
  edit tx: Tx,
  tasks: Editable<Tasks>,
  pole_id: Int,
  assemblies: Assemblies,
) {
  catalog.check_assemblies(user, edit tx, "assemblies", assemblies.keys())
  tx.execute("update {tasks} set planned = 0 where pole_id = {pole_id}")
  for assembly, count in assemblies {
    tx.execute("""
      insert into {tasks} (pole_id, assembly, planned) values ({pole_id}, {assembly}, {count})
      on conflict (pole_id, assembly) do update set planned = excluded.planned
      """)
  }
}

type Counts = json.AsText<Map<Text, Int>>

data Pole is Json, Row { id: Int, tag: Text, planned: Counts, built: Counts }

fn list_poles(user: User, edit tx: Tx, job_id: Int, paging: Paging) -> Page<Pole> {
  job = error.found(tx.find<Job>(access.jobs(user), job_id))
  poles: sql.Rows<Pole> = """
    select id, tag, coalesce(planned, '\{}') as planned, coalesce(built, '\{}') as built
    from {access.poles(user)}, lateral (
      select json_object_agg(assembly, planned order by assembly) as planned,
        json_object_agg(assembly, built order by assembly) as built
      from {access.progress(user)} where pole_id = pole.id) counts
    where job_id = {job.id}
    """
  tx.page<Pole>(poles, "id", paging.page())
}
