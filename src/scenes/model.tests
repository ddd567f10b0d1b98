// A model of one key, written from README.md. Keep it apart from the code that it checks.
import server/scenarios { CommandResult, power_loss, run_command }
import ../main {
  end_survivor, interrupt, leave_survivor, listed, refusal, sent, settled_note, times_sent, unknown,
  unsent, with_once,
}

with scenarios

// A stale settlement names the attempt before the latest.
pub type Step =
  | call
  | call_and_kill(leaves_process: Bool)
  | call_in_doubt(times_out: Bool, has_check: Bool)
  | call_without_effect(is_also_doubtful: Bool, has_check: Bool)
  | check_saved(is_all: Bool)
  | end_process
  | call_with_check
  | call_with_other_input
  | settle(has_happened: Bool, is_stale: Bool)
  | retire(forgets: Bool)
  | lose_power

pub type Steps = List<Step> where it.size <= 16

// One key, as README.md describes it.
pub type Phase = unused | stranded | unknown | cleared | completed | happened | retired

pub data Model {
  phase: Phase = :unused,
  attempt: Int = 0,
  times_sent: Int = 0,
  has_check: Bool = false,
}

fn Model.send(edit self, ending: Phase) {
  self = Model { phase: ending, attempt: @attempt + 1, times_sent: @times_sent + 1 }
}

const stranded =
  refusal(122, "the attempt is stranded: its runner has gone, but process 77 is still running")

table answer_in(phase: Phase) -> CommandResult {
  :unused or :cleared or :completed => sent
  :stranded                         => stranded
  :unknown                          => unknown
  :happened                         => CommandResult { exit_code: 4, stderr: settled_note }
  :retired                          => refusal(121, "refused: the key is retired")
}

table answer_to_check(is_all: Bool, phase: Phase, has_check: Bool) -> (Int, Str) {
  false | :unknown  | true  => (0, "no-effect\n")
  false | _         | _     => (121, "")
  true  | :unknown  | true  => (0, "a\tno-effect\n")
  true  | :unknown  | false => (122, "a\tno-check\n")
  true  | :stranded | _     => (122, "a\tstranded\n")
  true  | _         | _     => (0, "")
}

// Takes the step in both the program and the model.
pub fn Model.step(edit self, step: Step) {
  is_free = @phase is :unused | :cleared
  match step {
    :call => {
      if is_free { @send(:completed) }
      expect run_command("run a send") == answer_in(@phase)
    }
    :call_with_check => {
      if is_free or @phase is :unknown { @send(:completed) }
      expect run_command("run --check absent a send") == answer_in(@phase)
    }
    :call_and_kill(leaves_process) => if is_free {
      @send(if leaves_process { :stranded } else { :unknown })
      interrupt("a")
      if leaves_process { leave_survivor() }
    }
    :call_in_doubt(times_out, has_check) => {
      doubt = if times_out { "--timeout 500ms" } else { "--unknown-on 3" }
      result = run_command("run {doubt} {if has_check { "--check absent" } else { "" }} a send")
      if is_free or has_check and @phase is :unknown {
        @send(:unknown)
        @has_check = has_check
        expect result.exit_code == 122
        expect result.stderr.contains(if times_out { "timed out" } else { "exited with 3" })
      } else {
        expect result == answer_in(@phase)
      }
    }
    :call_without_effect(is_also_doubtful, has_check) => {
      doubt = if is_also_doubtful { "--unknown-on 1-255" } else { "" }
      check = if has_check { "--check absent" } else { "" }
      runs = is_free or has_check and @phase is :unknown
      if runs { @send(:cleared) }
      expect run_command("run --no-effect-on 3 {doubt} {check} a send")
        == if runs { unsent } else { answer_in(@phase) }
    }
    :check_saved(is_all) => {
      settles = @phase is :unknown and @has_check
      result = run_command(if is_all { "check --all" } else { "check a" })
      expect (result.exit_code, result.stdout[..]) == answer_to_check(is_all, @phase, @has_check)
      if settles { @phase = :cleared }
    }
    :end_process => if @phase is :stranded {
      @phase = :unknown
      end_survivor()
    }
    :call_with_other_input => if @phase is not :unused {
      expect run_command("run --check absent a send", input: "x")
        == refusal(121, "refused: the key was used with different input")
    }
    :settle(has_happened, is_stale) => {
      finding = if has_happened { "happened --status 4" } else { "no-effect" }
      named = if is_stale { max(@attempt - 1, 0) } else { @attempt }
      is_allowed = @phase is :unknown and not is_stale
      if is_allowed {
        @phase = if has_happened { :happened } else { :cleared }
      }

      expect run_command("settle a {finding} --attempt {named}").exit_code
        == if is_allowed { 0 } else { 121 }
    }
    :retire(forgets) => {
      is_allowed = @phase is not :unused | :stranded | :unknown
      if is_allowed {
        self = if forgets {
          Model { times_sent: @times_sent }
        } else {
          Model { ..self, phase: :retired }
        }
      }

      line = if forgets { "retire --forget a" } else { "retire a" }
      expect run_command(line).exit_code == if is_allowed { 0 } else { 121 }
    }
    :lose_power => power_loss()
  }

  expect times_sent() == @times_sent

  // A request that can't complete by itself never hides from the operator.
  needs_operator = @phase is :stranded | :unknown
  expect listed("--unknown")
    == if needs_operator { ["a | {@phase.name} | {@attempt} | send"] } else { [] }
}

test "any series of calls, kills, settlements and retirements agrees with a model" (steps: Steps) {
  set_time_limit(120s)
  with_once(() => {
    var model = Model {}
    for step in steps { model.step(step) }
  })
}
