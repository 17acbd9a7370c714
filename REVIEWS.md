# Reviews

## 2027-01-07, at c6a45f3
One bug was found, and it needs a client that has fallen well behind. None was found in the motion, the smoothing or `limits`.

### Bug: a client that's behind, and still reading, loses its braking and its `bye`
**Input.** Connect with a receive buffer of 32 KB (`SO_RCVBUF` 32768), as a small controller might have. Send `tick 10`, and `joint jN 0 10000000 20000 20000` for 20 joints. Then stream a pose every 10 ms, where pose i has TIME 10 × i and every joint at 1000000 + 15 × i. From the start, read 30 frames a second, as a slow preview would. After 23 s send the line `oops`, and go on streaming and reading, since nothing that has been read says to stop.

**Right answer.** Every frame up to about 2286, the last few `stopping` and at rest, and then `bye unknown_command`. Rule 7 in NOTES.md says that a robot whose client is still reading is first brought to rest, and NOTES.md also says that no late frame is dropped.

**What it did.** The connection was reset 8 s after the bad line. The last frame was `frame 1163 32 - 1017397 …`, with every joint moving 15 steps a tick, though they may only change speed by 2. No `stopping` frame or `bye` came, and nothing was logged. The client's write got the reset, so its reader saw an ordinary end of input.

A client that pauses for 20 s and then reads a frame a tick was cut off in the same way, with 32 KB or 64 KB. The braking did arrive if the client stopped writing at the bad line, read its backlog at once, or left its buffer to grow, which the test machine allowed up to 32 MB.

### For the owner to decide
Each of these was seen and could hurt a user, but is deliberate or is the server library's way of stopping.
1. **A refused `limits` leaves the old, looser limits in force for the poses sent behind it.** With `joint wrist -500 500 3000 100000` standing at 200, send `limits wrist -100 100 1000 100000`, `pose 0 0`, `pose 10 400` and `flush` together. After `error out_of_range wrist`, the wrist goes to 400 at 3,000 steps/s. That refusal is the open question in NOTES.md, and the ticket doesn't list it, so a tool written from the ticket won't expect it.
2. **If the connection's first pose is refused, the robot is taken to stand at the next one.** For that wrist, `pose 0 501` is refused, and `pose 1000 0` then gives `frame 0 0 - 0`. A robot that's really at 501 is told to jump. A range that's tightened before the first pose makes this likelier.
3. **A corner between two joints can be cut within a tick, with no CAUSE.** Send `tick 100`, `joint lift 0 1000 10000 100000`, the same for `swing`, `pose 0 0 0`, `pose 50 400 0`, `pose 100 400 400` and `flush`. The frames go straight from `0 0` to `400 400`, so "lift, then swing" becomes a diagonal. Each joint passes its own part of the middle pose, but the robot never takes that pose.
4. **A shutdown also cuts off a client that's behind.** The bug's client, reading a frame a tick after a 10 s pause, got no braking at SIGTERM. Its replies ended in the middle of a line, at `frame 626 `.
5. **Late frames come in a burst.** After a 1 s stall, 101 frames arrived within 1 ms. A client that passes each to the motors as it comes would break their limits.
6. **A second Ctrl-C, or one after a SIGTERM, ends the braking.** The frames stopped at about 800 steps a tick, on a joint that may only change speed by 10.
7. **The look-ahead can blame a limit with plenty to spare.** At `tick 1`, a joint that sped up steadily at a twentieth of its limit got `acceleration` from frame 5021 on. README.md warns of this, but rule 8 in NOTES.md doesn't allow for it.

### What was tried
- **Without the clock,** through a caller of the session that isn't committed. 16,000 drawn sessions, with smoothing and with `limits` between gestures, were checked against separately written limit checks and exact averages, and for blame on a joint that's strong or never turns. 3,000 straight moves took at most about 2% and a few frames more than the fastest possible. 64 joints took under half a core, at ticks from 1 to 50 ms.
- **Text and edges:** the bounds of `limits`, ranges of one position, the order of its errors, Japanese names, Shift JIS, a byte order mark, CR LF, long lines and a last line with no newline.
- **Long connections:** gestures of 70 to 120 s, live and all at once, with split lines, a full queue, a closed sending side, and each way of being idle.
- **Stopping:** 55 clients at once, at ticks from 1 to 1,000 ms, under SIGTERM, SIGHUP, Ctrl-C and pairs of them, and SIGHUP during a stall. A second server on the same port is refused.
- **Load:** floods of commands, a reader that paused for 50 s, and five of the largest robots on one core. A light client on that core was never more than 16 ms late.
