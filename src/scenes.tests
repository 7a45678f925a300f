// Starts and interrupts the server for the scenes, which run the real main on a simulated network,
// disk and clock. Its data is in "out".
import server/scenarios { close, kill, power_loss, send_sigterm, start, wait }
import ./client { ask }
import ./main

// `disk` has the files that the server finds when it starts.
pub fn with_server(save_every: Int? = none, disk: [(Str, [u8])] = [], scene: fn()) {
  var options: List<Text> = ["--listen", "127.0.0.1:8090", "--data", "out"]
  if save_every is some(size) { options += ["--save-every", "{size}"] }
  scenarios.run(main.main, settings: options.map(option => option[..]), files: disk, scene)
}

// The server has the run "oak". Its settings are the words that follow the name in CREATE.
pub fn with_run(settings: Str, save_every: Int? = none, scene: fn()) {
  with_server(save_every, () => {
    expect ask("setup", "CREATE oak {settings}") == "OK"
    scene()
  })
}

pub fn restart() {
  send_sigterm()
  start([])
}

pub type Interruption = first_leaves | second_leaves | both_leave | shutdown | crash | blackout

// Cuts off the upload that's on these connections. The server is running again afterwards.
pub fn interrupt(how: Interruption, senders: [Text] = ["1", "2"]) {
  match how {
    :first_leaves | :second_leaves | :both_leave => {}
    :shutdown => send_sigterm()
    :crash => kill()
    :blackout => power_loss()
  }

  if how is not :second_leaves { close(senders[0]) }
  if how is not :first_leaves { close(senders[1]) }
  if how is :shutdown | :crash | :blackout { start([]) }
  wait(1s)
}
