import keys { FakeKeys }

with Keys = FakeKeys.new()

test "a ticket differs with the address, with the port and after a restart" {
  issuer = Issuer.new()
  peer = net.fake_sender([10, 0, 0, 1], 5000)
  other = each(
    net.fake_sender([10, 0, 0, 2], 5000),
    net.fake_sender([10, 0, 0, 1], 5001),
    net.fake_sender(List.filled(16, u8(10)), 5000),
  )

  ticket = issuer.ticket_for(peer) else panic("no ticket")
  expect issuer.ticket_for(peer) == ticket
  expect issuer.ticket_for(other) is some(theirs) and theirs != ticket
  expect Issuer.new().ticket_for(peer) is some(later) and later != ticket
}
