// What engineers can ask about a trace. These run in the engine, so they only copy out what's
// needed, and leave the sorting and wording to the session.
import ./events { Nanos, Pid }
import ./histogram { Bucket, count_in, total_in, woken_in, worst_in }
import ./replay { Inconsistency }
import ./trace { Trace }

const page_size = 10_000

pub type Question = status | tasks | worst | histogram(Pid) | inconsistencies(skipped: Size)

pub data TaskSummary { pid: Pid, count: Int, worst: Nanos, worst_woken_at: Nanos? }

pub type View =
  | status(done: Size, added: Int, inconsistencies: Size)
  | tasks(List<TaskSummary>)
  | worst(List<TaskSummary>)
  | histogram(Map<Bucket, Size>)
  | inconsistencies(List<Inconsistency>)

pub fn answer(trace: Trace, question: Question) -> View {
  claim is_answer(result, trace, question)

  match question {
    :status => :status(trace.done, trace.chunk_count(), trace.inconsistencies.size)
    :tasks => :tasks(summaries_of(trace))
    :worst => :worst(summaries_of(trace))
    :histogram(pid) => :histogram(trace.histograms.get(pid)?.counts else Map())
    :inconsistencies(skipped) => {
      if skipped > trace.inconsistencies.size { return :inconsistencies([]) }
      :inconsistencies(copy trace.inconsistencies[skipped..].first_items(page_size))
    }
  }
}

fn summaries_of(trace: Trace) -> List<TaskSummary> {
  trace.histograms.map((pid, times) => TaskSummary {
    pid,
    count: times.total(),
    worst: times.worst,
    worst_woken_at: times.worst_woken_at,
  })
}

// Whether a view shows just what the trace has recorded.
pub spec fn is_answer(view: View, trace: Trace, question: Question) -> Bool {
  match question {
    :status => view is :status(done, added, inconsistencies)
      and done == trace.done
      and added == trace.done + trace.waiting.size
      and inconsistencies == trace.inconsistencies.size
    :tasks => view is :tasks(summaries) and has_every_task(summaries, trace)
    :worst => view is :worst(summaries) and has_every_task(summaries, trace)
    :histogram(pid) => view is :histogram(counts) and every bucket: Bucket {
      (counts.get(bucket) else 0) == count_in(trace.histograms, pid, bucket)
    }
    :inconsistencies(skipped) => view is :inconsistencies(page)
      and page.size == min(max(trace.inconsistencies.size - skipped, 0), 10_000)
      and every index, found in page { found == trace.inconsistencies[skipped + index] }
  }
}

spec fn has_every_task(summaries: [TaskSummary], trace: Trace) -> Bool {
  summaries.map(task => task.pid) == trace.histograms.keys() and every task in summaries {
    task.count == total_in(trace.histograms, task.pid)
      and task.worst == worst_in(trace.histograms, task.pid)
      and task.worst_woken_at == woken_in(trace.histograms, task.pid)
  }
}
