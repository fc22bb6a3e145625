// The scheduler events that a trace is made of.
import bytes { Bytes }

// The highest pid that Linux can give out.
pub const max_pid = 4_194_304

// Pid 0 isn't a task. It stands for an idle CPU, and only a switch can name it.
pub type Pid = Int where 1 <= it <= max_pid

// A time on the trace's clock, or the time between two events.
pub type Nanos = Int where 0 <= it

// How a task leaves its CPU. `dead` is its last switch, which the kernel records after its exit.
pub type Departure = preempted | sleeping | dead

pub type Action =
  | wakeup(Pid)
  | switch(from: Pid?, departure: Departure, to: Pid?)  // An idle CPU is none.
  | exit(Pid)

pub data Event { time: Nanos, action: Action }
pub Event is Bytes

pub fn Event.names(self, pid: Pid) -> Bool {
  match @action {
    :wakeup(named) | :exit(named) => named == pid
    :switch(from, _, to) => from == pid or to == pid
  }
}

pub spec fn is_named(pid: Pid, events: [Event]) -> Bool {
  any event in events { event.names(pid) }
}
