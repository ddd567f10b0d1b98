# Reviews

## 2027-01-07, of 682c24c

Four bugs. None of them repeats an order or replays a wrong result.

Tried, with the built program: 3,000 callers on 500 keys, with random kills, timeouts, doubtful and
no-effect exits and checks (each order was sent once, and duplicates agreed); odd keys, arguments, lists,
durations, variables and `PATH`s; programs that can't start; closed, non-blocking, reset and stalled
streams, on pipes, sockets and terminals; signals and resource limits; each record cut at every byte;
records reached by links, or replaced during a run; 50 MB settlements; `once` nested in itself and piped
into itself; and the gaps listed below. Not tried: a second user, another container or a real power cut.

### Bugs, worst first

Each starts with an empty `$ONCE_DIR`.

**1. A command that can't start because its file is open for writing leaves the request unknown.** That
can happen while a deployment copies over the script.

    printf '#!/bin/sh\necho sent\n' > send; chmod +x send
    once run -n k ./send 3>> send    # any process that has it open for writing will do
    once run -n k ./send

- Right: 126, as the shell gives ("Text file busy"), and then `sent`. README.md says that a command that
  can't be started gives 126 or 127, and may be tried again.
- Seen: 122, with `the outcome is unknown: its start failed midway: it's busy`. Nothing ran, but the
  retry exits with 122 too, and the key needs a check or an operator. A binary does the same.

**2. `retire --older-than` hangs `list` while its own reader is behind, and a pipeline of the two
deadlocks.** It takes more keys than the pipe holds, about 64 KiB.

    seq 2500 | xargs -I{} once run -n order-2027-01-07-customer-0000-{} true
    once retire --older-than 0s | while read -r key; do once list --unknown; done

- Right: it ends. And a slow reader of one command's output shouldn't keep other operators from listing
  unknown requests, as a runner's slow reader doesn't.
- Seen: the loop got through one key, printed `waiting for the lock on …`, and was still there when I
  stopped it after 40 s. With `| sleep 25` as the reader, standing for a pager, a separate `once list`
  and `once check --all` each hung until I stopped them.

**3. A command's call for its own request isn't refused if that call has descriptor 100 but neither
mark.** Here the caller has a real file size limit, and the script clears its variables.

    echo 'echo began; env -i PATH="$PATH" ONCE_DIR="$ONCE_DIR" once run -n self sh job' > job
    (ulimit -f 4000000; once run -n self sh job)

- Right: `began`, and 121, as without the `ulimit`. NOTES.md says that a process with descriptor 100 is
  the attempt's, and that such a duplicate is refused.
- Seen: it waits for itself and feeds its own recording. It had printed `began` 12,710 times when I
  stopped it after 15 s.

**4. `show` names no process to stop, if what strands the attempt has descriptor 100 but neither mark.**

    (ulimit -f 4000000; once run -n --no-effect-on 7 k sh -c 'env -i sleep 3 >/dev/null 2>&1 & exit 7')
    once show k

- Right: a `process` line. README.md says of a stranded attempt that "`once show` names a process to
  stop", and until that ends the request can't be settled or retired.
- Seen: `state stranded` and no `process` line. The runner only says `it left a process running`.

### For the owner to decide

README.md or NOTES.md allows each of these. I saw each one, and each could hurt a user.

An order can be sent twice:

- **A background helper sends it, and the command exits with a `--no-effect-on` status.** Two calls of
  `sh -c '(sleep 1; echo x >> orders) & exit 7'` each said "no effect", and each sent. The quarter of a
  second only starts once the output has closed, so a helper that keeps it open may take any time.
- **curl follows a redirect.** With `-L` and `--no-effect-on 6,7`, a shop that took the order and then
  redirected to a closed port got it on each call.
- **A helper has neither the lock nor a mark.** One from Python's `subprocess`, with `env={}` and
  `ulimit -f unlimited`, sent after its attempt was called "no effect". Nothing had to be killed, though
  README.md's Limits give this gap only for a killed watcher.
- **A saved check looks in the wrong place.** It said `no-effect` for a sent order when a variable that
  it used was unset, and when a new folder had taken its folder's name.
- **A `settle` is repeated late.** After `retire --forget`, `settle KEY no-effect --attempt 1` freed the
  key's next use, which had sent its order.
- **Records are lost.** With a key's entries and stubs removed, its command ran again with no warning.

An order can be wrong or never sent:

- **The body is silently empty.** `curl -d @<(echo body)` gets no descriptor, and `curl -d @-` gets
  nothing from a terminal. With curl 7.88 and `-fsS`, both posted an empty order and completed with 0.
- **A file's contents are no part of the request.** With README.md's own `curl -d @order`, a changed
  `order` under the same key isn't refused. The call exits with 0, and the new order isn't sent.
- **`retire --older-than` retires `no-effect` requests,** whose orders are still to be sent. The retry
  is then refused, and `list` shows `retired`, as for an order that was sent.
- **An earlier release's `retire --damaged` sets a sound key aside** for good, if `--no-effect-on`
  settled it.
- **A script whose child is killed completes,** with the shell's 137, unless `--unknown-on` lists that.

Time:

- **A paused runner doesn't keep its `--timeout`.** With a limit of 1 s, the command sent its order at
  2 s. The attempt was rightly left unknown.
- **`check --all` slows with the machine's processes.** 1,000 unknown keys took 6 s among 100 processes,
  and 41 s among 1,100, where `list --unknown` took 0.2 s.

## 2027-01-07, a second review, of e965cfc

Two more bugs: one in README.md's example, and a small one in the program. The code hasn't changed since
the review above, so its four are still open.

Tried, with the built program, where that review hadn't looked: 2,943 runs with an error or a kill
injected at a real system call, across `run`, `check`, `settle`, `retire` and `list` (none repeated an
order without `--forget`); 40,000 calls racing on four keys, with `retire --forget` and `--damaged` among
them; 16,800 no-effect exits while other processes forked without pause; three earlier releases' records
and live attempts; 400 keys, arguments and saved checks of invalid UTF-8; many spellings of the records'
folder; odd working folders; `nohup`, inherited signal settings and signals to the watcher; streams sent to
files; the binary replaced during a call; 150,000 arguments, 20,000 keys and a 256 MiB settlement; and
README.md's own examples. Not tried: a second user, another container, a changed clock or a real power cut.

### Bugs, worst first

Each starts in an empty folder, with an empty `$ONCE_DIR`.

**1. README.md's example of a check sends an order twice if its key has a backslash.** These are its lines
under "Interrupted attempts", with only the key changed. `sh` is dash, as on Debian.

    timeout 1 once run 'ACME\tom-43' sh -c 'echo "$ONCE_KEY" >> orders; sleep 9'
    check='grep -qxF -- "$ONCE_KEY" orders; case $? in 0) echo happened;; 1) echo no-effect;; esac'
    once run --check "$check" 'ACME\tom-43' sh -c 'echo "$ONCE_KEY" >> orders; sleep 9'

- Right: it's settled as having happened, and `orders` has one line. The key is allowed, the order was
  sent, and this is the check that users will copy.
- Seen: the check said `no-effect`, the call exited with 0, and `orders` had two lines. `once` itself did
  as the check said.
- The reverse happens with a line break. With `order-42` in `orders`, and the key `$'order-42\norder-50'`
  interrupted before it sent anything, the check said `happened`. The call exited with 0, and nothing was sent.

**2. `retire --forget` can't free a key if the records' folder ends in `/.`.** That's what
`"$PWD/$(dirname "$0")"` gives in a script that's run as `./script`.

    export ONCE_DIR="$PWD/."
    once run k echo sent
    once retire --forget k
    once run k echo sent

- Right: `k`, and then `sent` again. README.md says that `--forget` frees the key. `run` and `list` accept
  this folder, and `--forget` works if it's written `$PWD/./`.
- Seen: 125, with `(an invalid path, such as one with a name that's empty, . or .., or contains a slash)`.
  The key was retired all the same, so the last call was refused with 121. `--dir keys/.` and
  `retire --older-than 0s --forget` fail in the same way.

### For the owner to decide

README.md or NOTES.md allows each of these, or doesn't rule it out. I saw each one.

An order can be sent twice:

- **A nested `once run` hides a helper from the outer attempt.** It replaces descriptor 100 and the
  `ulimit -f` mark with its own, so `env -i` is then enough to shed all three. A command ran
  `once run "step-$$" env -i …`, which left a helper, and then exited with a status in `--unknown-on`. The
  retry's check ran at once and said `no-effect`, and both helpers sent. `--no-effect-on` did the same, but
  without the inner `once` it found the helper.

An order can be wrong or never sent, or its result can mislead:

- **Under `nohup`, from a terminal, every `run` without `-n` fails.** `nohup sh batch` gave 125 for each
  order, with only `standard input: the system reported an error`, where `sh batch` sent them all. `nohup`
  puts an unreadable /dev/null in the terminal's place. README.md doesn't mention it.
- **Input from a producer that dies is taken as whole.** In `make-order | once run k send`, the half order
  was sent and completed with 0. The retry with the whole order was then refused.
- **A missing interpreter completes the request.** A script with `#!/usr/bin/env nosuchpy` gave 127, and
  that was still replayed once the script was mended. README.md's table says that 127 "may be tried again",
  which only holds for the first program.
- **`setsid` turns a failure into a success.** The command leads a session, so `setsid` forks and exits.
  `once run --unknown-on 28 k setsid sh -c 'exit 28'` completed with 0. In a script, that command gives 28.
- **README.md's `--unknown-on 7,22-28` leaves out curl's 52.** A shop that took the order and closed without
  a reply made it complete as a failure, so it was never listed as unknown or checked.
- **A wrong folder looks like nothing to do.** With a `--dir` that doesn't exist, `check --all` and
  `list --unknown` print nothing and exit with 0.
- **A failed read from the command isn't noticed.** With EIO injected on its output pipe, the request
  completed without that output. With EIO on the watcher's socket, a command that exited with 3 completed
  with 0. I found no way to cause either without injection, so I don't count it as a bug.

Time and memory:

- **Duplicates at once are slow while the shop is down.** 400 callers of one key, with `--no-effect-on 7` and
  `curl -s`, took 102 s on four cores. One after another, the same 400 attempts took 15 s. Each doubling of
  the callers took over four times as long.
- **A large settlement burdens every later `list`.** After `settle --output` of 256 MiB, `list` and
  `retire --older-than` each used 1.3 GB of memory, even once that key was retired.
