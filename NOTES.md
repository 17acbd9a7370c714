# Notes

## Rules that must always hold
1. No joint is ever sent outside its range, faster than its top speed, or through a harder change of speed than its greatest acceleration. Its limits are those of its last accepted `joint` or `limits`. This is counted from the connection's first accepted pose, and for frames that are played a tick apart.
2. The robot can always stop: whenever a position is released, there's a way to come to rest within the poses already received.
3. The gesture keeps its shape. All joints are at the same moment of the recording, to less than a step, and that moment never runs backward or faster than it was recorded. No joint skips a pose or takes poses out of order. That holds of each joint by itself, so a corner between two joints can be cut within a tick. It also has a tolerance: a joint may miss a pose between two ticks by a thousandth of its range, or one step if that's more, but never by more than its speed or acceleration, counted in steps and ticks.
4. A flush ends, and it ends at rest, exactly on the last accepted pose. Only a shutdown or a lost connection cuts it short.
5. A refused command changes nothing, and one client never affects another's positions. Clients do share the processor, so one can make another's frames late.
6. Frames are due at a steady tick, and no faster from one gesture to the next. Each says truthfully how far behind the recording it is and what slowed it. A frame may be sent later than it was due, and its LAG doesn't count that.
7. Whenever the server sends a `bye`, or is stopped by SIGTERM, SIGHUP or one Ctrl-C, the robot is first brought to rest within its limits. A shutdown ends within 70 s. A client that catches up within 60 s never has its frames end with the robot moving, even if it's still writing. That minute begins early if the client's socket was already full, since it counts from when the socket filled. The one exception is that a shutdown doesn't wait for a client whose system has received everything. If that client goes on writing, some systems discard the frames that it hasn't read.
8. A joint whose limits are far beyond anything that the gesture asks is never blamed for its speed or its acceleration, so long as there's always room to stop, as README.md defines it. Once a gesture has lagged, only room to brake at once counts. A tick that only the look-ahead slows says `look_ahead`, unless the search is coarse, as below.
9. Smoothing never moves a pose by more than the joint's STEPS or out of its range, and never moves a gesture's first or last pose. Rules 1 to 8 hold of the smoothed poses.
10. The smoothed poses are the same whether a gesture is streamed live or sent all at once. The frames may differ, since a live stream can run short of poses.
11. `limits` never takes effect during a gesture, never moves the robot, and changes nothing about any other joint. The joint keeps its place in the order and its smoothing.
12. A gesture with a pose on each tick that's well within the limits, and always has room to stop, is never slowed, whatever its joints' paces. This holds until the gesture first lags, even for the move to its first pose. After that, a faster frame has to be one that can be braked at once.

## Other rules

### Commands
- A pose is accepted or refused at once, as it was sent. Its TIME has to be after the last accepted pose's, even if smoothing still holds that one back.
- Commands that follow a flush are answered after its `done`. A flush with no gesture gets `done 0 0`.
- `smooth` or `limits` gets `unknown_joint` before the `tick`, and for a name that no joint could have, such as one of over 64 bytes.
- `limits` only gets `error out_of_range JOINT` if no other error applies. A new range may end exactly where the joint stands, and needn't include anywhere that it has been before. Until the connection's first pose the robot stands nowhere, so any range will do.
- About 4,096 poses are queued for each client, besides up to 250 that smoothing holds back. Further commands wait unread until there's room, and none is lost.

### Motion and smoothing
- The move from where the robot stands to a later gesture's first pose has the latest limits. It's given one tick, and any more that it takes counts as lag.
- Once a flushed gesture reaches its last pose, its lag stops growing. One more frame may follow, to show it at rest.
- Where a thorough search would make a tick late, as with dozens of joints at a 1 ms tick, the search is coarser. The motion keeps every rule, but switches more often between speeding up and braking. At the look-ahead's limit, the CAUSE then alternates between `look_ahead` and `acceleration`.
- Each gesture is smoothed by itself. Neither a refused pose nor the move to the gesture's first pose has a part in any average.
- Smoothing's delay holds back whole poses, including the joints that aren't smoothed.

### What's blamed
- Where several limits or turns are too tight, the one with the least to spare is blamed, measured by the factor by which a faster move would break its bound. So when a weak joint and a strong one reverse together, some frames of the weak joint's braking may say `turn` for the strong one. If a joint's limit is only a step or two a tick, its rounding matters too, and a few frames may name another joint. A turn wins a tie with a limit that allows just the same miss, in whole steps. But a joint that has to brake because it would overshoot a reversal is blamed for its acceleration, since that tick would be slowed even if no frame had to show the turn.
- For `look_ahead`, a joint's ticks to stop are its move in the frame that's sent, divided by its acceleration and rounded up to a whole tick.

### Late frames
- If a client stops reading or the machine stalls, the late frames are sent as fast as possible, and none is dropped. A late frame first reads the poses that have arrived, unless they're behind thousands of refused commands. No commands are read while the socket is full, so a bad line isn't seen then, and a client whose own writes block may find the robot `waiting` for those poses. A client whose socket has been full for 60 s is taken to be gone, and is dropped with no braking and no `bye`. That includes one that writes a very long gesture before it reads anything, and a shutdown doesn't restart that time.
- Nobody is turned away for the load on the processor.

### Ending a connection
- Closing the sending side counts as a flush. A last line with no newline is dropped, since it may have been cut short.
- A client is idle, and is disconnected, after 60 s with no command between gestures, with its robot standing and waiting for poses, or in the middle of a line. An accepted pose restarts the wait for poses, even if smoothing holds it back.
- Any line that doesn't begin with a command's name, even an empty one, closes the connection. That includes one that begins with a byte order mark, apart from the one mark that's skipped at the start of a connection. That mark doesn't count toward the line's length. A line that isn't UTF-8, such as a joint's name in Shift JIS, gets `bye not_utf8` whatever it begins with, unless it's also too long.
- Once the braking for a `bye` has begun, whatever the client sends is read and ignored. Where braking at once would miss a turn, the `stopping` frames may first play on as recorded. They still end within the look-ahead.
- A further SIGTERM or SIGHUP doesn't cut a shutdown short. A Ctrl-C that follows a SIGTERM or another Ctrl-C ends the server at once, with no braking.
