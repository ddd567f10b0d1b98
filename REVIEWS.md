# Reviews

## 2027-01-07, of 682c24c

Four bugs. None of them repeats an order or replays a wrong result.

Tried, with the built program: 3,000 callers on 500 keys, with random kills, timeouts, doubtful and
no-effect exits and checks (each order was sent once, and duplicates agreed); odd keys, arguments, lists,
durations, variables and `PATH`s; programs that can't start; closed, non-blocking, reset and stalled
streams, on pipes, sockets and terminals; signals and resource limits; each record cut at every byte;
records reached by links, or replaced during a run; 50 MB settlements; `once` nested in itself and piped
into itself; and the gaps listed below. Not tried: a second user, another container or a real power cut.

### Bugs, worst first

Each starts with an empty `$ONCE_DIR`.

**1. A command that can't start because its file is open for writing leaves the request unknown.** That
can happen while a deployment copies over the script.

    printf '#!/bin/sh\necho sent\n' > send; chmod +x send
    once run -n k ./send 3>> send    # any process that has it open for writing will do
    once run -n k ./send

- Right: 126, as the shell gives ("Text file busy"), and then `sent`. README.md says that a command that
  can't be started gives 126 or 127, and may be tried again.
- Seen: 122, with `the outcome is unknown: its start failed midway: it's busy`. Nothing ran, but the
  retry exits with 122 too, and the key needs a check or an operator. A binary does the same.

**2. `retire --older-than` hangs `list` while its own reader is behind, and a pipeline of the two
deadlocks.** It takes more keys than the pipe holds, about 64 KiB.

    seq 2500 | xargs -I{} once run -n order-2027-01-07-customer-0000-{} true
    once retire --older-than 0s | while read -r key; do once list --unknown; done

- Right: it ends. And a slow reader of one command's output shouldn't keep other operators from listing
  unknown requests, as a runner's slow reader doesn't.
- Seen: the loop got through one key, printed `waiting for the lock on …`, and was still there when I
  stopped it after 40 s. With `| sleep 25` as the reader, standing for a pager, a separate `once list`
  and `once check --all` each hung until I stopped them.

**3. A command's call for its own request isn't refused if that call has descriptor 100 but neither
mark.** Here the caller has a real file size limit, and the script clears its variables.

    echo 'echo began; env -i PATH="$PATH" ONCE_DIR="$ONCE_DIR" once run -n self sh job' > job
    (ulimit -f 4000000; once run -n self sh job)

- Right: `began`, and 121, as without the `ulimit`. NOTES.md says that a process with descriptor 100 is
  the attempt's, and that such a duplicate is refused.
- Seen: it waits for itself and feeds its own recording. It had printed `began` 12,710 times when I
  stopped it after 15 s.

**4. `show` names no process to stop, if what strands the attempt has descriptor 100 but neither mark.**

    (ulimit -f 4000000; once run -n --no-effect-on 7 k sh -c 'env -i sleep 3 >/dev/null 2>&1 & exit 7')
    once show k

- Right: a `process` line. README.md says of a stranded attempt that "`once show` names a process to
  stop", and until that ends the request can't be settled or retired.
- Seen: `state stranded` and no `process` line. The runner only says `it left a process running`.

### For the owner to decide

README.md or NOTES.md allows each of these. I saw each one, and each could hurt a user.

An order can be sent twice:

- **A background helper sends it, and the command exits with a `--no-effect-on` status.** Two calls of
  `sh -c '(sleep 1; echo x >> orders) & exit 7'` each said "no effect", and each sent. The quarter of a
  second only starts once the output has closed, so a helper that keeps it open may take any time.
- **curl follows a redirect.** With `-L` and `--no-effect-on 6,7`, a shop that took the order and then
  redirected to a closed port got it on each call.
- **A helper has neither the lock nor a mark.** One from Python's `subprocess`, with `env={}` and
  `ulimit -f unlimited`, sent after its attempt was called "no effect". Nothing had to be killed, though
  README.md's Limits give this gap only for a killed watcher.
- **A saved check looks in the wrong place.** It said `no-effect` for a sent order when a variable that
  it used was unset, and when a new folder had taken its folder's name.
- **A `settle` is repeated late.** After `retire --forget`, `settle KEY no-effect --attempt 1` freed the
  key's next use, which had sent its order.
- **Records are lost.** With a key's entries and stubs removed, its command ran again with no warning.

An order can be wrong or never sent:

- **The body is silently empty.** `curl -d @<(echo body)` gets no descriptor, and `curl -d @-` gets
  nothing from a terminal. With curl 7.88 and `-fsS`, both posted an empty order and completed with 0.
- **A file's contents are no part of the request.** With README.md's own `curl -d @order`, a changed
  `order` under the same key isn't refused. The call exits with 0, and the new order isn't sent.
- **`retire --older-than` retires `no-effect` requests,** whose orders are still to be sent. The retry
  is then refused, and `list` shows `retired`, as for an order that was sent.
- **An earlier release's `retire --damaged` sets a sound key aside** for good, if `--no-effect-on`
  settled it.
- **A script whose child is killed completes,** with the shell's 137, unless `--unknown-on` lists that.

Time:

- **A paused runner doesn't keep its `--timeout`.** With a limit of 1 s, the command sent its order at
  2 s. The attempt was rightly left unknown.
- **`check --all` slows with the machine's processes.** 1,000 unknown keys took 6 s among 100 processes,
  and 41 s among 1,100, where `list --unknown` took 0.2 s.
