import system { FakeDisk }

with Fs, Disk, FileInfo, FileControl = FakeDisk.new()

fn add_process(pid: Int, variable: Str, limit: Str, state: Str = "S", thread_count: Int = 1) {
  Fs.write_file("/proc/self/stat", "1 (once) R")
  Fs.write_file("/proc/{pid}/environ", "HOME=/\u{0}{variable}\u{0}")
  Fs.write_file(
    "/proc/{pid}/limits",
    """
      Max cpu time              unlimited            unlimited            seconds
      Max file size             {limit}  unlimited            bytes
      Max core file size        0                    unlimited            bytes
      """,
  )
  Fs.write_file(
    "/proc/{pid}/stat",
    "{pid} (odd) Z name) {state} 1 7 7 0 -1 4194304 81 0 0 0 0 0 0 0 20 0 {thread_count} 0 5",
  )
}

test "either mark is enough, and only for its own attempt" {
  add_process(5, "NOT_ONCE_ATTEMPTS=other", "unlimited")
  add_process(6, "ONCE_ATTEMPTS=outer inner", "1024")
  add_process(7, "", "{limit_of("cleared")}")
  expect find(each("outer", "inner")) == 6
  expect find("cleared", last_found: each(5, 7, 8)) == 7
  expect find(each("other", "out")) is none
}

test "another user's process is found by its limit" {
  add_process(7, "", "{limit_of("a")}")
  Fs.denied.push("/proc/7/environ")
  expect find("a") == 7
}

test "a zombie has ended, unless it has other threads" {
  add_process(7, "", "{limit_of("a")}", state: "Z")
  add_process(8, "", "{limit_of("b")}", state: "Z", thread_count: 2)
  expect find("a") is none and find("b") == 8
}

test "without /proc, nothing is known to have ended" {
  expect find("a") fails io.Error { reason: :missing, .. }
}
