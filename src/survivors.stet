// Finds the processes of an attempt that no longer hold its lock. Many programs close descriptors
// for their children, and once the command's watcher is killed, nothing holds the lock for those.
//
// So the command gets two marks, which its descendants inherit and /proc shows. Either is enough.
// - A variable lists the attempt's id, after those of any attempts that it's nested in.
// - Its soft limit on a file's size is a number made from the id, which is too large to limit
//   anything. That lasts through a cleared environment, and shows in another user's process.
import exec
import io
import sha256
import unix

const least_mark = 1 << 61  // 2 EiB

// It's a whole number of blocks, so that a shell can save and restore it with `ulimit`.
pub fn limit_of(attempt_id: Str) -> Int {
  claim 1 << 61 <= result < unix.unlimited

  bits = sha256.sha256(attempt_id).be64(0) else panic("a digest has 32 bytes")
  least_mark + Int(bits >> 13) * 1024
}

pub fn marking_variable(attempt_id: Str) -> exec.Variable {
  outer = Env.get("ONCE_ATTEMPTS") else ""
  exec.Variable { name: "ONCE_ATTEMPTS", value: "{outer} {attempt_id}".trim() }
}

// This is empty if the caller has a real limit, which the command has to keep.
pub fn marking_limits(attempt_id: Str) -> List<exec.ResourceLimit> {
  :ok(soft, hard) = Process.resource_limit(:file_size) else return []
  if hard != unix.unlimited or soft != unix.unlimited and soft < least_mark { return [] }
  [exec.ResourceLimit { resource: :file_size, soft: limit_of(attempt_id), hard }]
}

// What one running process carries.
data Marks { pid: Int, attempt_ids: List<Text>, limit: Int? }

fn Marks.are_of(self, attempt_id: Str) -> Bool {
  if @attempt_ids.has(attempt_id) { return true }
  @limit is some(limit) and limit == limit_of(attempt_id)
}

// Whether this very process is one of the attempt's.
pub fn is_within(attempt_id: Str) -> Bool {
  marks_of(Process.pid()) is some(marks) and marks.are_of(attempt_id)
}

// The running processes. An attempt that has none here, and whose lock was free before the census
// began, has none left.
pub type Census { running: List<Marks> }

fn own_stat() -> Path { "/proc/self/stat" }

pub fn census() -> Census {
  // Finding no process only counts in a /proc that shows this one.
  claim if succeeds {
    any io.read(path, _) returned _ { path == own_stat() }
  }

  _ = io.read(own_stat())

  // A process may fork and end before it's read, or even while the folder is being listed. So the
  // listing is repeated until all that was new in it could be read.
  var running = List<Marks>(), seen = Set<Int>(), is_first = true
  loop {
    var may_have_missed = replace(edit is_first, false)
    for pid in io.list_names("/proc").filter_map(name => name.to_int()) {
      if seen.has(pid) { continue }
      seen.add(pid)
      if marks_of(pid) is some(marks) { running.push(marks) } else { may_have_missed = true }
    }

    if not may_have_missed { return Census { running } }
  }
}

// Returns the id of one of the attempt's processes.
pub fn Census.survivor_of(self, attempt_id: Str) -> Int? {
  @running.first_where(marks => marks.are_of(attempt_id))?.pid
}

// The same for one attempt, which needs no census while `last_found` is still running.
pub fn find(attempt_id: Str, last_found: Int? = none) -> Int? {
  if last_found is some(pid) and marks_of(pid) is some(marks) and marks.are_of(attempt_id) {
    return pid
  }

  census().survivor_of(attempt_id)
}

// Signals each of the attempt's processes that can be found. Any other leaves it stranded.
pub fn signal_all(attempt_id: Str, signal: unix.SignalKind) {
  found = census() catch _ { return }
  for marks in found.running {
    if marks.pid > 1 and marks.are_of(attempt_id) { _ = ProcessControl.signal(marks.pid, signal) }
  }
}

// Returns none if the process has ended. That's asked last, since it loses its marks as it does.
fn marks_of(pid: Int) -> Marks? {
  marks = Marks {
    pid,
    attempt_ids: ids_in(try read_detail(pid, "environ")),
    limit: limit_in(try read_detail(pid, "limits")),
  }

  if has_ended(try read_detail(pid, "stat")) { none } else { marks }
}

// Returns none if the process is gone, and no bytes if this user may not see them.
fn read_detail(pid: Int, name: Str) -> List<u8>? {
  io.read("/proc/{pid}/{name}") catch e {
    match e.reason {
      :missing => return none
      :denied => []
      // Linux says "no such process" for a kernel thread's environment too.
      :other if name == "environ" => []
      :other if not io.exists("/proc/{pid}") => return none
      else => fail e
    }
  }
}

fn ids_in(environment: [u8]) -> List<Text> {
  for variable in environment.split(0) {
    ids = variable.strip_prefix("ONCE_ATTEMPTS=") else continue
    return ids.words().map(id => id.utf8_lossy())
  }

  []
}

fn limit_in(limits: [u8]) -> Int? {
  (_, rest) = limits.cut_bytes("Max file size")
  (try (try rest).words().first()).to_int()
}

// A zombie has ended, though nobody may ever reap it, unless other threads outlive its first.
fn has_ended(stat: [u8]) -> Bool {
  // The program's name comes before these fields, in parentheses, and may hold anything.
  fields = (stat.cut_last(')').1 else return false).utf8_lossy()
  state = fields.words().first()
  thread_count = fields.words().get(17)
  state is some("Z" | "X") and thread_count is some("0" | "1")
}
