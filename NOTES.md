# Notes

## Open questions about the spec
None.

## Rules that must always hold
1. My command runs at most once for a key, however many callers send it and whatever crashes. Only
   evidence that an attempt had no effect lets it run again, so an unknown one is never repeated without it.
2. A key that I reuse with different arguments or input is refused, even after an attempt that had no
   effect, and nothing runs.
3. Every duplicate of a completed request gets exactly the original output bytes and exit status.
4. Nobody settles, repeats or retires an attempt that's running or stranded, or retires one that's unknown.
5. An attempt never completes if it timed out, or exited with a status in its own caller's `--unknown-on`
   or `--no-effect-on`. A duplicate's lists never change a result, or free an earlier attempt to run again.
6. An exit status never frees a request whose command left a process running for over a quarter of a
   second, if that process has the lock or a mark. The owner accepts two limits to this, which are in
   README.md's [Limits](README.md#limits): a paused watcher, and a runner that's held up.
7. A command that may have begun is never recorded as unable to start.
8. Input that can't be read is never taken for no input, unless it's /dev/null or closed.
9. A saved check only settles the attempt that it was saved with, and only runs in that attempt's folder.
10. `check` never runs a request's command.
11. A sound key is never set aside, and a key that's set aside never runs again, whatever crashes.
12. No operator's command keeps another call waiting because its own reader is behind.

## Other rules

### Starting
- A key can have at most 131,062 bytes, since Linux has to pass it in `ONCE_KEY`.
- Variables whose names begin with `STET_` don't reach the command.
- A terminal is never read, however it was opened. Telling an unreadable /dev/null or a closed input takes
  /dev/stdin, and so /proc. Without those, they fail with 125.
- A command also counts as unable to start, with 126, if the system has no room for another process, or
  the program's loader is damaged. A start that takes over 30 seconds, or fails in a way that the system
  doesn't explain, may have begun, and so is unknown.

### Ending
- An attempt lasts until the command has exited and its output and errors have closed.
- It has timed out unless its runner saw it end before the limit. So it has if its output is still open, if a
  `--no-effect-on` status is still waiting for a process to end, or if the runner was paused until after the limit.
- If `--unknown-on` or `--no-effect-on` is given more than once, all of its lists count.
- A `--no-effect-on` status is doubtful if /proc can't be searched for the attempt's processes. A runner that
  can't finish that search in a quarter of a second goes by its own children instead. One that it had from the
  start, as from bash's `> >(...)`, then makes the status doubtful too.
- The command runs to its end even if the caller's reader goes away, or the disk fills or fails. With such a
  disk the outcome is unknown, but a `--no-effect-on` status still counts if only output was lost, and the
  runner then says that it was.

### Processes and duplicates
- A process is an attempt's if it has one of the two marks, or descriptor 100, which is its share of the lock.
  If the state depends on /proc, and that can't be read or doesn't show the caller itself, the call fails with 125.
- An attempt is also stranded during the few seconds in which its dead runner's command is being
  stopped, and while its runner is an earlier release's, which doesn't show that it holds it.
- A duplicate that itself has a mark of a running or stranded attempt is refused with 121, since it would wait
  for itself.
- One call never prints output from two attempts. So a duplicate that has printed part of one that's then
  interrupted exits with 122, even with `--check`, and has to be called again.

### Checks
- Several duplicates may run the check at once, and the first verdict counts. A check gets no input, and
  writes to its caller's standard error.
- A check's only time limit is its caller's `--timeout`, at which it gets SIGTERM, and SIGKILL a second later.
  If it has exited, but left its output open, what it left gets SIGKILL at once. To find those, a check with a
  limit gets an id of its own in `ONCE_ATTEMPTS`.
- A saved check's folder is kept as a path with its links resolved. If the folder has no path, as when
  it has been removed, the command still runs, and that check never gives a verdict.
- `check --all` only deals with the attempts that it first listed, even if a request has become unknown again.

### Retiring and setting aside
- A request's age counts from its outcome. `retire --older-than` passes over a key that's in use, prints each
  key before it retires the next, and stops if its reader goes away.
- A key is in use while `run` is answering it or a check is running for it, even if that's waiting to
  write. It isn't while `show` prints, and `show --output` prints all of a recording that's retired meanwhile.
- Retiring keeps a key's history, with its command line, why an attempt was in doubt and any output that a
  settlement supplied.
- For `retire --damaged`, only a last entry that's an outcome, with its `N.saved` file, shows that a process isn't
  a stranded attempt's.
- A key whose history is sound isn't set aside for a damaged recording. `retire KEY` works on it.
