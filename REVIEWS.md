# Reviews
Both bugs below have since been fixed, and so has the blame for the look-ahead. The owner has settled the other points as the program behaves, so none is open.

## 2027-01-07, at c6a45f3
One bug was found, and it needs a client that has fallen well behind. None was found in the motion, the smoothing or `limits`.

### Bug: a client that's behind, and still reading, loses its braking and its `bye`
**Input.** Connect with a receive buffer of 32 KB (`SO_RCVBUF` 32768), as a small controller might have. Send `tick 10`, and `joint jN 0 10000000 20000 20000` for 20 joints. Then stream a pose every 10 ms, where pose i has TIME 10 × i and every joint at 1000000 + 15 × i. From the start, read 30 frames a second, as a slow preview would. After 23 s send the line `oops`, and go on streaming and reading, since nothing that has been read says to stop.

**Right answer.** Every frame up to about 2286, the last few `stopping` and at rest, and then `bye unknown_command`. Rule 7 in NOTES.md says that a robot whose client is still reading is first brought to rest, and NOTES.md also says that no late frame is dropped.

**What it did.** The connection was reset 8 s after the bad line. The last frame was `frame 1163 32 - 1017397 …`, with every joint moving 15 steps a tick, though they may only change speed by 2. No `stopping` frame or `bye` came, and nothing was logged. The client's write got the reset, so its reader saw an ordinary end of input.

A client that pauses for 20 s and then reads a frame a tick was cut off in the same way, with 32 KB or 64 KB. The braking did arrive if the client stopped writing at the bad line, read its backlog at once, or left its buffer to grow, which the test machine allowed up to 32 MB.

### For the owner to decide
Each of these was seen and could hurt a user, but is deliberate or is the server library's way of stopping.
1. **A refused `limits` leaves the old, looser limits in force for the poses sent behind it.** With `joint wrist -500 500 3000 100000` standing at 200, send `limits wrist -100 100 1000 100000`, `pose 0 0`, `pose 10 400` and `flush` together. After `error out_of_range wrist`, the wrist goes to 400 at 3,000 steps/s. That refusal is the open question in NOTES.md, and the ticket doesn't list it, so a tool written from the ticket won't expect it.
2. **If the connection's first pose is refused, the robot is taken to stand at the next one.** For that wrist, `pose 0 501` is refused, and `pose 1000 0` then gives `frame 0 0 - 0`. A robot that's really at 501 is told to jump. A range that's tightened before the first pose makes this likelier.
3. **A corner between two joints can be cut within a tick, with no CAUSE.** Send `tick 100`, `joint lift 0 1000 10000 100000`, the same for `swing`, `pose 0 0 0`, `pose 50 400 0`, `pose 100 400 400` and `flush`. The frames go straight from `0 0` to `400 400`, so "lift, then swing" becomes a diagonal. Each joint passes its own part of the middle pose, but the robot never takes that pose.
4. **A shutdown also cuts off a client that's behind.** The bug's client, reading a frame a tick after a 10 s pause, got no braking at SIGTERM. Its replies ended in the middle of a line, at `frame 626 `.
5. **Late frames come in a burst.** After a 1 s stall, 101 frames arrived within 1 ms. A client that passes each to the motors as it comes would break their limits.
6. **A second Ctrl-C, or one after a SIGTERM, ends the braking.** The frames stopped at about 800 steps a tick, on a joint that may only change speed by 10.
7. **The look-ahead can blame a limit with plenty to spare.** At `tick 1`, a joint that sped up steadily at a twentieth of its limit got `acceleration` from frame 5021 on. README.md warns of this, but rule 8 in NOTES.md doesn't allow for it.

### What was tried
- **Without the clock,** through a caller of the session that isn't committed. 16,000 drawn sessions, with smoothing and with `limits` between gestures, were checked against separately written limit checks and exact averages, and for blame on a joint that's strong or never turns. 3,000 straight moves took at most about 2% and a few frames more than the fastest possible. 64 joints took under half a core, at ticks from 1 to 50 ms.
- **Text and edges:** the bounds of `limits`, ranges of one position, the order of its errors, Japanese names, Shift JIS, a byte order mark, CR LF, long lines and a last line with no newline.
- **Long connections:** gestures of 70 to 120 s, live and all at once, with split lines, a full queue, a closed sending side, and each way of being idle.
- **Stopping:** 55 clients at once, at ticks from 1 to 1,000 ms, under SIGTERM, SIGHUP, Ctrl-C and pairs of them, and SIGHUP during a stall. A second server on the same port is refused.
- **Load:** floods of commands, a reader that paused for 50 s, and five of the largest robots on one core. A light client on that core was never more than 16 ms late.

## 2027-01-07, a second review, at 60e7afd
The code hasn't changed since the review above, so its bug is still open. One more was found, in when playback is slowed and what's blamed. No position was wrong or unsafe.

### Bug: waving a hand during an arm's sweep slows a gesture that's well within the limits, and gives untrue causes
**Input.** The arm makes one smooth sweep of 1.6 s while the hand waves five times a second. Send:

    tick 10
    joint arm 0 60000 1000000 240000
    joint hand 0 1000 1000000000 1000000000

For each i from 0 to 160, send a pose with TIME 10 × i, the arm at 30000 × (1 − cos(πi/160)) and the hand at 500 × (1 − cos(πi/10)), each rounded to the nearest step. Then send `flush`.

**Right answer.** The poses come back unchanged, with every CAUSE `-`, and then `done 162 0`. That's how it ends if either joint moves while the other stays at 0.
- SPEC.md only stretches time "where any joint would exceed its limits". The arm needs at most 58,900 steps/s and 120,000 steps/s², which is half of its acceleration. The hand needs under a thousandth of either limit.
- README.md says that a smooth gesture with a pose at each tick comes back unchanged, if it's well within the limits and could always stop within the look-ahead. This whole gesture is shorter than the 2 s look-ahead and ends at rest, so playing it as sent is always a way to stop.
- Each of the hand's turns is exactly on a tick, so none is "between two ticks", which is what `turn` means.

**What it did.** It ended with `done 191 290`, live or all at once. From `frame 9 0 turn:hand 465 975` on, 85 frames said `turn:hand` and 67 said `acceleration:arm`. So the animator is told to mend a recording that the robot could play as it is.
- With the arm's acceleration at 1200000, ten times what the gesture asks, it ended with `done 171 90`, and 12 frames still said `acceleration:arm`. That breaks rule 8 in NOTES.md. At 2400000 it came back unchanged, though README.md says that a stronger motor is no cure for a `turn`.
- With ten waves a second (πi/5), the 1.6 s gesture fell 1,539 ms behind.
- With i running to 1600, the lag grew by 290 ms in each sweep, to 2,900 ms.

### For the owner to decide
Each of these was seen and could hurt a user, but follows from a rule in README.md or NOTES.md.
1. **One joint that's a step out of range drops that pose for every joint, and the gesture plays on without it.** Send `tick 100`, `joint lift 0 1000 10000 100000`, `joint wrist -500 500 10000 100000`, `pose 0 0 500`, `pose 500 900 501`, `pose 1000 0 500` and `flush` together. After `error out_of_range wrist`, the lift never leaves 0, and it ends with `done 11 0`. A lift that was meant to clear something is left out, and the error comes too late for a client that has sent its flush.
2. **A flushed gesture can't be stopped with braking, short of stopping the server.** No command stops a robot, and even a bad line waits for the `done`. One that was sent 1 s into a flushed gesture of 5 s let it run to its end. That also goes for a mistyped TIME. After `pose 2000000 …` in place of `pose 20 …`, the poses behind it got `time_not_increasing`, and the flush began a gesture of 33 minutes, which was still playing after 70 s.
3. **A live client that only sends poses when something moves has each pause played twice.** With `tick 10` and `joint wrist -500 500 3000 100000`, send `pose 0 0` and `pose 100 50`. After 5 s, send `pose 5100 50`, `pose 5200 100` and `flush`. The robot waits for those poses, stands for a further 5 s with CAUSE `-`, and then moves when the animator may no longer expect it.

### What was tried
- **Without the clock,** through a caller of the session that isn't committed:
  - 1,200 smooth gestures of up to 20 joints, built to fit their limits with anything from nothing to four times to spare. None fell more than 1 ms behind. Their joints all moved at a similar pace.
  - The server's own frames, sent back as poses. They fell at most 29 ms behind in 16 s.
  - Waves, taps and jitter on a strong joint, beside a weak joint's sweep.
  - Doubling the limit that got the most blame, in 155 drawn gestures at 120 Hz. That always cut the lag.
  - Smoothing a gesture that needs none, which added at most 7 ms.
- **Dense poses:** 64 joints with a pose every millisecond and long braking, at ticks from 1 to 1,000 ms. They took at most about half a core, and the frames didn't fall steadily behind.
- **Lines:** half a command left waiting behind a 70 s flush, a stream that sends each newline with the next line, a minute of refused poses, an empty line behind a full queue, and 101 gestures sent before closing the sending side. Also tabs, signs, full-width digits and spaces, and a joint named `flush`.
- **A full server,** with its memory limit at 128 MB. Newcomers got `bye full`, a moving robot kept its tick, and 16 of the largest robots all finished. 2,000 connections that were reset at once, some speaking HTTP or TLS, didn't disturb a moving robot either.
- **Starting and stopping:** port 0, `localhost` and IPv6, SIGQUIT, SIGTERM with a full queue and a blocked writer, and each stop signal when it also kills the reader of the server's output.
