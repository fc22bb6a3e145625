// What engineers can ask about a trace. These run in the engine, so they only copy out what's
// needed, and leave the sorting and wording to the session.
import ./events { Nanos, Pid }
import ./histogram { Bucket }
import ./replay { Inconsistency }
import ./trace { Trace }

const page_size = 10_000

pub type Question = status | tasks | histogram(Pid) | inconsistencies(skipped: Size)

pub data TaskSummary { pid: Pid, count: Int, worst: Nanos }

pub type View =
  | status(done: Size, added: Int, inconsistencies: Size)
  | tasks(List<TaskSummary>)
  | histogram(Map<Bucket, Size>)
  | inconsistencies(List<Inconsistency>)

pub fn answer(trace: Trace, question: Question) -> View {
  match question {
    :status => :status(trace.done, trace.chunk_count(), trace.inconsistencies.size)
    :tasks => :tasks(trace.histograms.map((pid, times) => TaskSummary {
      pid,
      count: times.total(),
      worst: times.worst,
    }))
    :histogram(pid) => :histogram(trace.histograms.get(pid)?.counts else Map())
    :inconsistencies(skipped) => {
      if skipped > trace.inconsistencies.size { return :inconsistencies([]) }
      :inconsistencies(copy trace.inconsistencies[skipped..].first_items(page_size))
    }
  }
}
