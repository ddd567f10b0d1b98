// Commands that can't be started, or mayn't be because they name a descriptor.
import exec { Script }
import system
import unix
import server/scenarios { CommandResult, run_command, write_file }
import ../main { entry_path, folder_of, listed, refusal, sent, unknown, with_once }

with scenarios

test "a command that couldn't start had no effect, so it may be tried again" {
  with_once(() => {
    Exec.register_once("send", Script { runnable: false })
    expect run_command("run a send") == refusal(126, "can't run the command: it isn't a program")
    expect run_command("run a send") == sent
  })
}

test "a command that can't be started had no effect, even if its status is listed" {
  option = each("--unknown-on", "--no-effect-on")
  with_once(() => {
    Exec.register_once("send", Script { runnable: false })
    expect run_command("run {option} 126-127 a send")
      == refusal(126, "can't run the command: it isn't a program")
    expect listed() == ["a | no-effect | 1 | send"]
  })
}

// How a start can fail, with Linux's error if there was one, and whether the command may have
// begun.
table Mishap    | failure: system.FsError | errno: Int? | may_have_begun: Bool {
  being_written | :busy                   | 26          | false
  no_process    | :busy                   | 11          | false
  bad_loader    | :other                  | 80          | false
  not_permitted | :denied                 | 13          | false
  too_slow      | :busy                   | none        | true
  canceled      | :canceled               | none        | true
  unexplained   | :other                  | none        | true
  no_memory     | :other                  | 12          | true
  lost_reply    | :other                  | 5           | true
}

test "a start that fails frees the request just if the command can't have begun" {
  mishap = each(Mishap.all)
  with_once(() => {
    Exec.spawn.answer_next(:failed(mishap.failure))
    FileInfo.take_cause.answer_next(mishap.errno.map(number => unix.SystemError { number }))
    expect run_command("run a send").exit_code == if mishap.may_have_begun { 122 } else { 126 }
    expect run_command("run a send") == if mishap.may_have_begun { unknown } else { sent }
  })
}

fn descriptor_refusal(path: Str) -> CommandResult {
  refusal(121, "refused: the command can't get your descriptors, so use standard input for {path}")
}

test "a command that names one of its caller's descriptors is refused, and its key stays free" {
  (words, path) = each(
    ("send -d @/dev/fd/13", "/dev/fd/13"),
    ("send '/dev/fd/2,file=@/proc/self/fd/3;type=text/plain'", "/proc/self/fd/3"),
    ("/dev/fd/63", "/dev/fd/63"),
  )

  with_once(() => {
    expect run_command("run -n d {words}") == descriptor_refusal(path)
    expect listed() == [] and Exec.calls == []
    expect run_command("run d send /dev/fd/0", input: "order\n") == sent
  })
}

// Part of a word, which may or may not be the path of a descriptor.
data Mention { follows_folder: Bool, folder: Folder, number: Number, ends_word: Bool }

table Folder | path: Str        | has_descriptors: Bool {
  dev        | "/dev/fd/"       | true
  own        | "/proc/self/fd/" | true
  floppy     | "/dev/fd"        | false
  lettered   | "/dev/fd/x"      | false
  signed     | "/dev/fd/+"      | false
  other      | "/proc/1/fd/"    | false
}

table Number | digits: Str            | is_above_2: Bool {
  missing    | ""                     | false
  zero       | "0"                    | false
  two        | "2"                    | false
  padded_two | "002"                  | false
  three      | "3"                    | true
  padded     | "03"                   | true
  ten        | "10"                   | true
  huge       | "18446744073709551616" | true
}

type Mentions = List<Mention> where it.size <= 4

test "a command runs just if no part of any word names a descriptor above 2" (mentions: Mentions) {
  var words = "send @", named: Text? = none
  for mention in mentions {
    path = "{mention.folder.path}{mention.number.digits}"
    if mention.follows_folder { words.add("/dev/fd") }  // The two overlap, at the slash.
    words.add("{path}{if mention.ends_word { " " } else { "," }}")
    if named is none and mention.folder.has_descriptors and mention.number.is_above_2 {
      named = path
    }
  }

  with_once(() => {
    expect run_command("run a {words}")
      == if named is some(path) { descriptor_refusal(path) } else { sent }
    expect listed().is_empty() == (named is not none)
  })
}

// As an earlier release wrote them, for `run -n a echo /dev/fd/63`.
const start_with_descriptor =
  `{"at":"2027-01-07T09:13:55.969797Z","event":{"started":{"request":{"key":"a",`
    + `"command":["echo","/dev/fd/63"],`
    + `"input_digest":"e3b0c44298fc1c149afbf4c8996fb92427ae41e4649b934ca495991b7852b855"},`
    + `"id":"7ead56218b62013a3516b18ee872ef41"}},`
    + `"checksum":"44b37225252a72ade931cf0c55400e63b04be3cb6e2660957a445d7aaae9cc10"}`

const completion_with_descriptor =
  `{"at":"2027-01-07T09:13:55.974820Z","event":{"completed":{"exit_status":0,"seal":{"size":16,`
    + `"digest":"49aceff46acadd144ffb7727029f686e78163c9ff646f754323c9ab475ec0988"}}},`
    + `"checksum":"7efc06b38e26b186cade9a0609693e489c7f58de56a859986591bdf0b96d69a2"}`

test "an earlier release's request that names a descriptor replays, but doesn't start again" {
  has_completed = each(false, true)
  with_once(() => {
    attempt = "{folder_of("a")}/7ead56218b62013a3516b18ee872ef41"
    write_file("{attempt}.lock", "")
    write_file("{attempt}.output", "\u{1}\u{b}\u{0}\u{0}\u{0}/dev/fd/63\n")
    write_file(entry_path("a", 1), start_with_descriptor)
    if has_completed { write_file(entry_path("a", 2), completion_with_descriptor) }
    Exec.register("echo", Script {})
    replayed = CommandResult { stdout: "/dev/fd/63\n" }
    expect run_command("run -n --check absent a echo /dev/fd/63")
      == if has_completed { replayed } else { descriptor_refusal("/dev/fd/63") }
    expect listed()
      == ["a | {if has_completed { "completed" } else { "no-effect" }} | 1 | echo /dev/fd/63"]
  })
}
