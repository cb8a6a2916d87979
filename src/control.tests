// The scripts in test/ use the real socket, but can't call it as another user.
import fake_net
import sockets { Credentials }

with fake_net, Intake = Tally {}

test "only the station's user and root are answered" {
  (user, is_answered) = each((1000, true), (0, true), (1001, false))
  listener = net.listen_at("station.sock")
  Process.user.answer_next(1000)
  Sockets.peer_credentials.answer_next(:known(Credentials { process: 1, user, group: 1000 }))
  (response, _) = tasks.all(
    () => exchange(net.connect_at("station.sock"), :status),
    () => {
      :ok(caller) = listener.next_client() else panic("one is calling")
      serve_caller(caller, _ => {
        expect is_answered
        :done("")
      })
    },
  )

  expect (response is :done(_)) == is_answered
}
