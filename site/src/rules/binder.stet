// All of a person's plans, one to a job.
import json { Json }
import ./plan { Plan }

pub data Job { key id: Int, plan: Plan }

// There's always a plan to show. Ids aren't used twice, since another tab may still hold one.
pub type Binder { pub readonly jobs: List<Job>, next_id: Int } where not jobs.is_empty()

pub Binder is Json

pub fn Binder.new(take plan: Plan) -> Binder { Binder { jobs: [Job { id: 1, plan }], next_id: 2 } }

// Gives the first job if this one has been deleted.
pub fn Binder.job(self, id: Int) -> Job {
  claim @jobs.has(result) and (result.id == id) == any job in @jobs { job.id == id }

  @jobs.first_where(job => job.id == id) else @jobs[0]
}

pub fn Binder.add(edit self, take plan: Plan) -> Int {
  claim @jobs == old @jobs + [Job { id: result, plan: old plan }]

  @jobs.push(Job { id: @next_id, plan })
  @next_id += 1
  @next_id - 1
}

pub fn Binder.replace(edit self, id: Int, take plan: Plan) {
  claim @jobs.size == old @jobs.size
  claim if (old self).job(id).id == id { @job(id) == Job { id, plan: old plan } }
  claim every i, job in old @jobs {
    @jobs[i] == job or (job.id == id and @jobs[i] == Job { id, plan: old plan })
  }

  @jobs[@jobs.find_where(job => job.id == id) else return].plan = plan
}

pub fn Binder.remove(edit self, id: Int) {
  claim every job in old @jobs { job.id == id or @jobs.has(job) }

  // The job goes. If it was the only one, a blank takes its place.
  claim if (old self).job(id).id == id {
    if old @jobs.size == 1 {
      @jobs.size == 1 and @jobs[0].plan.steps.is_empty()
    } else {
      @jobs.count(job => job.id == id) == (old @jobs).count(job => job.id == id) - 1
    }
  }

  position = @jobs.find_where(job => job.id == id) else return
  if @jobs.size == 1 { _ = @add(Plan("Untitled plan")) }
  _ = @jobs.remove(position)
}

test "removing the last plan leaves a blank one, under a new id" {
  var binder = Binder(Plan("Garage"))
  binder.remove(1)
  expect binder.jobs == [Job { id: 2, plan: Plan("Untitled plan") }]
  binder.replace(1, Plan("Garage"))
  expect binder.job(1).plan.name == "Untitled plan"
}
