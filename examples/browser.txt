# tracer: nop
          <idle>-0       [000] d.h3.   100.000010: sched_wakeup: comm=Web Content pid=7 prio=120 target_cpu=000
          <idle>-0       [000] d..2.   100.000060: sched_switch: prev_comm=swapper/0 prev_pid=0 prev_prio=120 prev_state=R ==> next_comm=Web Content next_pid=7 next_prio=120
     Web Content-7       [000] d..3.   100.000100: sched_waking: comm=kworker/0:1 pid=9 prio=120 target_cpu=000
     Web Content-7       [000] d..4.   100.000102: sched_wakeup: comm=kworker/0:1 pid=9 prio=120 target_cpu=000
     Web Content-7       [000] .....   100.000110: tracing_mark_write: sched_switch: frame 3
     Web Content-7       [000] d..2.   100.000400: sched_switch: prev_comm=Web Content prev_pid=7 prev_prio=120 prev_state=R+ ==> next_comm=kworker/0:1 next_pid=9 next_prio=120
     kworker/0:1-9       [000] d..2.   100.000500: sched_switch: prev_comm=kworker/0:1 prev_pid=9 prev_prio=120 prev_state=I ==> next_comm=Web Content next_pid=7 next_prio=120
           <...>-7       [000] d..2.   100.000600: sched_switch: prev_comm=Web Content prev_pid=7 prev_prio=120 prev_state=D|K ==> next_comm=swapper/0 next_pid=0 next_prio=120
          <idle>-0       [000] d.h3.   100.000700: sched_wakeup: comm=Web Content pid=7 prio=120 target_cpu=000
          <idle>-0       [000] d..2.   100.000750: sched_switch: prev_comm=swapper/0 prev_pid=0 prev_prio=120 prev_state=R ==> next_comm=Web Content next_pid=7 next_prio=120
