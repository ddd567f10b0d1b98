# Notes

## Open questions about the spec
- **May a retired key be used again?** Here it may not: a late retry is refused, since running it
  would send the order twice. `retire --forget` frees the key for an operator who wants that.
- **Is a command that a signal killed completed?** Here it isn't. It was cut off at an arbitrary
  point, so its outcome is unknown. Any exit status, even a failing one, completes a request.
- **What does a duplicate get once an interrupted attempt is found to have happened?** There's no
  whole original to replay, and a part would pass for the whole. So it gets the output and status
  that the check or the operator supplied, which are nothing and 0 by default.

## Rules that must always hold
1. My command runs at most once for a key, however many callers send it and whatever crashes.
2. An attempt whose outcome is unknown is never repeated without evidence that it had no effect.
3. Nobody settles an attempt while its command is still running.
4. A key that I reuse with different arguments or input is refused, and nothing runs.
5. Every duplicate of a completed request gets exactly the original output bytes and exit status.
6. Retiring never discards a request that is running or unknown.
