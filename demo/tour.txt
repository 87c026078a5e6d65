# Cores on different sockets set up two processes.
0: shell = spawn
9: editor = spawn
0: log = open shell 7 rw
17: copy = share log editor r
wait

# Any core can look a handle up without sending anything.
31: use copy r
31: use copy w
wait

# Two cores close one handle. The older call wins, and the other is retried.
8: close log
24 +10: close log
# This comes after the close was prepared on core 16, so it waits for the decision.
16 +900: use log r
wait

# Two opens conflict too, but the loser's retry still makes sense.
1: open editor 8 r
30 +10: open editor 9 w
wait

12: list editor
12: kill editor
wait
5: use copy r
