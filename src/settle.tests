test "only an exact answer from a check that succeeded is a verdict" {
  expect verdict_of(:exited(0), "no-effect\n") == :no_effect
  expect verdict_of(:exited(0), each("happened", "happened\n")) == :happened([])
  expect verdict_of(:exited(0), "happened\nid 7\n") == :happened(copy "id 7\n".bytes)

  unclear = each("", "no", "no-effect?", "no-effect\nhappened\n", "happened twice\n")
  expect verdict_of(:exited(0), unclear) is none
  expect verdict_of(each(:exited(1), :killed(9)), each("no-effect\n", "happened\n")) is none
}
