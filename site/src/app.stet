// An oscilloscope to practice on, with eight signals to measure.
import widgets/tabs
import ./bench
import ./job_card { JobCard }
import ./rules/jobs { Job }
import ./scope { Scope }

view Page() {
  <div class="page dark">
    <header class="masthead">
      <h1>"Steady the Trace"</h1>
    </header>
    <JobTabs/>
    <main>
      <tabs.Panel id="jobs" class="bench"><JobCard/><Scope/></tabs.Panel>
    </main>
  </div>
}

view JobTabs() {
  <tabs.Tabs
    id="jobs"
    aria-label="Jobs"
    items={Job.all}
    selected={bench.job}
    on.select={bench.open(value)}
  >
    view label(job) {
      <span class="job-number" aria-hidden="true">"{job.number()}"</span>
      {job.title}
    }
  </tabs.Tabs>
}
