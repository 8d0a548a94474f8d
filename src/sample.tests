// A workload that is built a record at a time, both as the program reads it and as the model does.
import ./model { Model, Pace, Record }
import ./workload { Workload }

pub type Sample {
  pub readonly cores: Int,
  pub readonly job_count: Int = 0,
  text: Text,
  records: List<Record> = [],
}

pub fn Sample.new(cores: Int) -> Sample { Sample { cores, text: "cores {cores}\n" } }

pub fn Sample.input(self) -> Workload { workload.parse(@text) }
pub fn Sample.model(self, pace: Pace) -> Model { Model(pace, @cores, @records) }

pub fn Sample.add_job(edit self, submit: Int, cores: Int, estimate: Int, runtime: Int) {
  @text.add("job j{@job_count} {submit} {cores} {estimate} {runtime}\n")
  @records.push(:job("j{@job_count}", submit, cores, estimate, runtime))
  @job_count += 1
}

pub fn Sample.add_shortening(edit self, time: Int, job: Int, estimate: Int) {
  @text.add("shorten {time} j{job} {estimate}\n")
  @records.push(:shorten(time, "j{job}", estimate))
}

pub fn Sample.add_extension(edit self, time: Int, job: Int, estimate: Int) {
  @text.add("extend {time} j{job} {estimate}\n")
  @records.push(:extend(time, "j{job}", estimate))
}

pub fn Sample.add_outage(edit self, time: Int, cores: Int, duration: Int) {
  @text.add("fail {time} {cores} {duration}\n")
  @records.push(:outage(time, cores, duration))
}

// A window's ID is made from its place among the records.
pub fn Sample.add_window(edit self, time: Int, start: Int, cores: Int, duration: Int) -> Text {
  id = "w{@records.size}"
  @text.add("window {id} {time} {start} {cores} {duration}\n")
  @records.push(:window(id, time, start, cores, duration))
  id
}

pub fn Sample.add_release(edit self, time: Int, id: Str) {
  @text.add("release {time} {id}\n")
  @records.push(:release(time, id))
}
