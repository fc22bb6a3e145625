// Recordings for the tests of `analyze`. They are ftrace's, unless their names begin with perf.

pub fn text_of(lines: [Text]) -> Text { lines.join("\n") + "\n" }

// README.md's example, in which a browser waits twice and a kernel thread once.
const browser_file: Str = embed "../examples/browser.txt"
pub const browser: List<Text> = browser_file.lines().map(line => copy line)

// What `analyze --chunk 4` prints for it, and the chunks that it sends.
pub const browser_answer = "events 9 left_out 0 chunks 3 inconsistencies 0\n"
  + "task 9 count 1 worst 300000 at 100.000100 kworker/0:1\n"
  + "task 7 count 2 worst 50000 at 100.000010 Web Content\n"

pub const browser_chunks: List<Text> = [
  "wakeup 100000010000 7\nswitch 100000060000 0 preempted 7\n"
    + "wakeup 100000100000 9\nwakeup 100000102000 9\n",
  "switch 100000400000 7 preempted 9\nswitch 100000500000 9 sleeping 7\n"
    + "switch 100000600000 7 sleeping 0\nwakeup 100000700000 7\n",
  "switch 100000750000 0 preempted 7\n",
]

// CPU 1 has had its early events overwritten.
pub const overwritten_start: List<Text> = [
  "            bash-5       [000] d..3.     1.000000: sched_wakeup: comm=sshd pid=7 prio=120 target_cpu=001",
  "##### CPU 1 buffer started ####",
  "          <idle>-0       [001] d.h3.     3.000000: sched_wakeup: comm=sshd pid=7 prio=120 target_cpu=001",
  "          <idle>-0       [001] d..2.     3.000004: sched_switch: prev_comm=swapper/1 prev_pid=0 prev_prio=120 prev_state=R ==> next_comm=sshd next_pid=7 next_prio=120",
]

// Pid 7 is used twice, and cron's wait never ends.
pub const reused_pid: List<Text> = [
  "          <idle>-0       [000] d.h3.     1.000000: sched_wakeup: comm=db pid=7 prio=120 target_cpu=000",
  "          <idle>-0       [000] d..2.     2.000000: sched_switch: prev_comm=swapper/0 prev_pid=0 prev_prio=120 prev_state=R ==> next_comm=db next_pid=7 next_prio=120",
  "              db-7       [000] .....     2.000100: sched_process_exit: comm=db pid=7 prio=120",
  "              db-7       [000] d..2.     2.000200: sched_switch: prev_comm=db prev_pid=7 prev_prio=120 prev_state=Z ==> next_comm=bash next_pid=5 next_prio=120",
  "            bash-5       [000] d..2.     3.000000: sched_wakeup_new: comm=ls pid=7 prio=120 target_cpu=000",
  "            bash-5       [000] d..2.     3.000005: sched_switch: prev_comm=bash prev_pid=5 prev_prio=120 prev_state=S ==> next_comm=ls next_pid=7 next_prio=120",
  "              ls-7       [000] d..3.     3.000010: sched_wakeup: comm=cron pid=9 prio=120 target_cpu=000",
]

// It has no flags, and its fields are padded.
pub const padded_fields: List<Text> = [
  "cpus=2",
  "          <idle>-0     [001]   500.000010: sched_wakeup:         comm=sshd pid=7 prio=120 target_cpu=001",
  "          <idle>-0     [001]   500.000040: sched_switch:         prev_comm=swapper/1 prev_pid=0 prev_prio=120 prev_state=R ==> next_comm=sshd next_pid=7 next_prio=120",
]

// From a trace clock that counts ticks.
pub const timed_in_ticks: List<Text> = [
  "          <idle>-0       [000] d.h3.   3000000: sched_wakeup: comm=sshd pid=7 prio=120 target_cpu=000",
  "          <idle>-0       [000] d..2.   3000004: sched_switch: prev_comm=swapper/0 prev_pid=0 prev_prio=120 prev_state=R ==> next_comm=sshd next_pid=7 next_prio=120",
]

// From `perf script --ns`. Its tasks have names that look like fields or a heading, or aren't
// ASCII.
pub const perf_odd_names: List<Text> = [
  "  a pid=5 prio=1    41 [001] 9876543.210987653: sched:sched_wakeup_new: comm=a pid=5 prio=1 pid=42 prio=120 target_cpu=002",
  "         swapper     0 [002] 9876543.210987660: sched:sched_switch: prev_comm=swapper/2 prev_pid=0 prev_prio=120 prev_state=R ==> next_comm=a pid=5 prio=1 next_pid=42 next_prio=120",
  "        ffffffff81c0a2f1 __schedule+0x2f1 ([kernel.kallsyms])",
  "            café    42 [002] 9876543.210990000: sched:sched_stat_runtime: comm=café pid=42 runtime=2340 [ns]",
  "            café    42 [002] 9876543.210991000: sched:sched_process_exit: comm=café pid=42 prio=120 group_dead=true",
  "             :-1    -1 [002] 9876543.210992000: sched:sched_switch: prev_comm=café prev_pid=42 prev_prio=120 prev_state=Z ==> next_comm=[1] 2.0: z: next_pid=50 next_prio=-1",
  "     [1] 2.0: z:    50 [002] 9876543.210993000: sched:sched_switch: prev_comm=[1] 2.0: z: prev_pid=50 prev_prio=-1 prev_state=S ==> next_comm=swapper/2 next_pid=0 next_prio=120",
]

// From `perf script --ns -F -tid`.
pub const perf_without_pids: List<Text> = [
  "         swapper [002] 77.000000100: sched:sched_waking: comm=[TS_MAIN] pid=42 prio=120 target_cpu=002",
  "         swapper [002] 77.000000350: sched:sched_switch: prev_comm=swapper/2 prev_pid=0 prev_prio=120 prev_state=R ==> next_comm=[TS_MAIN] next_pid=42 next_prio=120",
  "       [TS_MAIN] [002] 77.000005000: sched:sched_switch: prev_comm=[TS_MAIN] prev_pid=42 prev_prio=120 prev_state=S ==> next_comm=swapper/2 next_pid=0 next_prio=120",
]

// From `perf script --ns -F -cpu`.
pub const perf_without_cpus: List<Text> = [
  "         swapper     0 77.000000100: sched:sched_waking: comm=[1] pid=42 prio=120 target_cpu=002",
  "             [1]    42 77.000005000: sched:sched_switch: prev_comm=[1] prev_pid=42 prev_prio=120 prev_state=S ==> next_comm=swapper/2 next_pid=0 next_prio=120",
]

// ## With lost events

// The loss is on line 5, when no task is waiting.
pub const loss_between_waits: List<Text> = [
  "# tracer: nop",
  "          <idle>-0       [000] d.h3.   200.000010: sched_wakeup: comm=sshd pid=7 prio=120 target_cpu=000",
  "          <idle>-0       [000] d..2.   200.000040: sched_switch: prev_comm=swapper/0 prev_pid=0 prev_prio=120 prev_state=R ==> next_comm=sshd next_pid=7 next_prio=120",
  "            sshd-7       [000] d..2.   200.000100: sched_switch: prev_comm=sshd prev_pid=7 prev_prio=120 prev_state=S ==> next_comm=swapper/0 next_pid=0 next_prio=120",
  "CPU:0 [LOST 31 EVENTS]",
  "          <idle>-0       [000] d.h3.   201.000000: sched_wakeup: comm=cron pid=9 prio=120 target_cpu=000",
  "          <idle>-0       [000] d..2.   201.000200: sched_switch: prev_comm=swapper/0 prev_pid=0 prev_prio=120 prev_state=R ==> next_comm=cron next_pid=9 next_prio=120",
  "            cron-9       [000] d..3.   201.000300: sched_wakeup: comm=sshd pid=7 prio=120 target_cpu=000",
  "            cron-9       [000] d..2.   201.000310: sched_switch: prev_comm=cron prev_pid=9 prev_prio=120 prev_state=S ==> next_comm=sshd next_pid=7 next_prio=120",
]

// From `perf script --ns --show-lost-events`.
pub const perf_loss_between_waits: List<Text> = [
  "         swapper     0 [002] 77.000000100: sched:sched_waking: comm=nginx pid=42 prio=120 target_cpu=002",
  "         swapper     0 [002] 77.000000350: sched:sched_switch: prev_comm=swapper/2 prev_pid=0 prev_prio=120 prev_state=R ==> next_comm=nginx next_pid=42 next_prio=120",
  "           nginx    42 [002] 77.000005000: sched:sched_switch: prev_comm=nginx prev_pid=42 prev_prio=120 prev_state=S ==> next_comm=swapper/2 next_pid=0 next_prio=120",
  "         swapper     0 [002] 77.500000000: PERF_RECORD_LOST lost 1200",
  "         swapper     0 [002] 77.500000101: sched:sched_waking: comm=nginx pid=42 prio=120 target_cpu=002",
  "         swapper     0 [002] 77.500001001: sched:sched_switch: prev_comm=swapper/2 prev_pid=0 prev_prio=120 prev_state=R ==> next_comm=nginx next_pid=42 next_prio=120",
]

// CPU 0's lost events may be sshd's run, sleep and next wakeup.
pub const wait_ends_in_gap: List<Text> = [
  "          <idle>-0       [000] d.h3.   300.000000: sched_wakeup: comm=sshd pid=7 prio=120 target_cpu=000",
  "          <idle>-0       [001] d..2.   300.500020: sched_switch: prev_comm=swapper/1 prev_pid=0 prev_prio=120 prev_state=R ==> next_comm=sshd next_pid=7 next_prio=120",
  "CPU:0 [LOST 3 EVENTS]",
  "          <idle>-0       [000] d.h3.   300.600000: sched_wakeup: comm=cron pid=9 prio=120 target_cpu=000",
  "          <idle>-0       [000] d..2.   300.600200: sched_switch: prev_comm=swapper/0 prev_pid=0 prev_prio=120 prev_state=R ==> next_comm=cron next_pid=9 next_prio=120",
]

// CPU 2's lost events may be nginx's run, sleep and next wakeup.
pub const perf_wait_ends_in_gap: List<Text> = [
  "         swapper     0 [002] 88.000000100: sched:sched_waking: comm=nginx pid=42 prio=120 target_cpu=002",
  "         swapper     0 [003] 88.400000000: sched:sched_switch: prev_comm=swapper/3 prev_pid=0 prev_prio=120 prev_state=R ==> next_comm=nginx next_pid=42 next_prio=120",
  "         swapper     0 [002] 88.500000000: PERF_RECORD_LOST lost 3",
]

// The gap holds lines 5 to 8, with one of sshd's three waits.
pub const waits_around_gap: List<Text> = [
  "          <idle>-0       [001] d.h3.   400.000010: sched_wakeup: comm=sshd pid=7 prio=120 target_cpu=001",
  "          <idle>-0       [000] d.h3.   400.000020: sched_wakeup: comm=cron pid=9 prio=120 target_cpu=000",
  "          <idle>-0       [001] d..2.   400.000040: sched_switch: prev_comm=swapper/1 prev_pid=0 prev_prio=120 prev_state=R ==> next_comm=sshd next_pid=7 next_prio=120",
  "          <idle>-0       [000] d..2.   400.000070: sched_switch: prev_comm=swapper/0 prev_pid=0 prev_prio=120 prev_state=R ==> next_comm=cron next_pid=9 next_prio=120",
  "            sshd-7       [001] d..2.   400.000100: sched_switch: prev_comm=sshd prev_pid=7 prev_prio=120 prev_state=S ==> next_comm=swapper/1 next_pid=0 next_prio=120",
  "          <idle>-0       [001] d.h3.   400.100000: sched_wakeup: comm=sshd pid=7 prio=120 target_cpu=001",
  "          <idle>-0       [001] d..2.   400.100900: sched_switch: prev_comm=swapper/1 prev_pid=0 prev_prio=120 prev_state=R ==> next_comm=sshd next_pid=7 next_prio=120",
  "            sshd-7       [001] d..2.   400.101000: sched_switch: prev_comm=sshd prev_pid=7 prev_prio=120 prev_state=S ==> next_comm=swapper/1 next_pid=0 next_prio=120",
  "CPU:0 [LOST 31 EVENTS]",
  "          <idle>-0       [001] d.h3.   400.200000: sched_wakeup: comm=sshd pid=7 prio=120 target_cpu=001",
  "          <idle>-0       [001] d..2.   400.200040: sched_switch: prev_comm=swapper/1 prev_pid=0 prev_prio=120 prev_state=R ==> next_comm=sshd next_pid=7 next_prio=120",
]

// sshd was running before the loss, and waits for half a second after it.
pub const running_before_loss: List<Text> = [
  "          <idle>-0       [000] d.h3.   600.000000: sched_wakeup: comm=sshd pid=7 prio=120 target_cpu=000",
  "          <idle>-0       [000] d..2.   600.000010: sched_switch: prev_comm=swapper/0 prev_pid=0 prev_prio=120 prev_state=R ==> next_comm=sshd next_pid=7 next_prio=120",
  "CPU:0 [LOST 31 EVENTS]",
  "          <idle>-0       [000] d.h3.   601.000000: sched_wakeup: comm=sshd pid=7 prio=120 target_cpu=000",
  "          <idle>-0       [000] d..2.   601.500000: sched_switch: prev_comm=swapper/0 prev_pid=0 prev_prio=120 prev_state=R ==> next_comm=sshd next_pid=7 next_prio=120",
]
