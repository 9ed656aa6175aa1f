const phone = SessionId(1)
const laptop = SessionId(2)
const ann = SessionId(3)
const bo = SessionId(4)
const anns_call = Caller { id: ann, number: "+1", is_always: false }
const bos_call = Caller { id: bo, number: "+2", is_always: false }

// Her phone is ringing for Ann, and every outbox is empty.
fn ringing() -> Switchboard {
  var board = Switchboard {}, tx = Tx.for_test()
  for id in [phone, laptop, ann, bo] { expect board.join() == id }

  expect board.ring(edit tx, anns_call, "Ann") == :away
  board.make_ready(edit tx, phone)
  expect board.ring(edit tx, anns_call, "Ann") == :free
  expect board.take_outbox(phone).notices == "* RING +1 Ann\n"
  board
}

test "only the two who are in a call hear each other" {
  var board = ringing(), tx = Tx.for_test()
  expect board.say(edit tx, ann, "pick up!") fails :no_call
  expect board.answer(edit tx, laptop, none) fails :no_call

  board.answer(edit tx, phone, none)
  expect board.ring(edit tx, bos_call, "Bo") == :busy
  expect board.say(edit tx, bo, "me too") fails :no_call
  board.say(edit tx, phone, "hello")
  board.say(edit tx, ann, "hi")
  expect board.take_outbox(ann).notices == "* ANSWERED\n* SAID hello\n"
  expect board.take_outbox(phone).notices == "* SAID hi\n"
  expect not board.has_news(bo) and not board.has_news(laptop)
}

test "only her phone can end a call, and only a ring can be answered or declined" {
  var board = ringing(), tx = Tx.for_test()
  other = each(laptop, ann, bo)
  expect board.decline(edit tx, other, none) fails :no_call

  board.answer(edit tx, phone, none)
  expect board.hang_up(edit tx, other) fails :no_call
  expect board.answer(edit tx, phone, none) fails :no_call
  expect board.decline(edit tx, phone, none) fails :no_call
  expect board.presence() == :busy
}

test "hanging up too late doesn't turn the next caller away" {
  var board = ringing(), tx = Tx.for_test()
  board.answer(edit tx, phone, none)
  board.leave(edit tx, ann)
  expect board.ring(edit tx, bos_call, "Bo") == :free
  expect board.hang_up(edit tx, phone) fails :no_call
  expect board.take_outbox(phone).notices == "* ENDED\n* RING +2 Bo\n"
}

test "a bystander's leaving doesn't end the call, and her phone's does" {
  var board = ringing(), tx = Tx.for_test()
  for id in [bo, laptop] { board.leave(edit tx, id) }
  expect board.presence() == :busy

  board.leave(edit tx, phone)
  expect board.presence() == :away and board.take_outbox(ann).ending == :unanswered
}

test "a newer phone takes over, and stays when the older one leaves" {
  var board = ringing(), tx = Tx.for_test()
  board.answer(edit tx, phone, none)
  board.make_ready(edit tx, phone)
  expect board.presence() == :busy

  board.make_ready(edit tx, laptop)
  expect board.take_outbox(phone).notices == "* ENDED\n* REPLACED\n"
  expect board.take_outbox(ann).ending == :hung_up
  board.leave(edit tx, phone)
  expect board.presence() == :free
}

test "a caller who talks faster than she reads is told to wait" {
  var board = ringing(), tx = Tx.for_test()
  board.answer(edit tx, phone, none)
  board.say(edit tx, ann, "a".repeat(max_unsent_speech))
  expect board.say(edit tx, ann, "and") fails :slow

  _ = board.take_outbox(phone)
  board.say(edit tx, ann, "and")
}
