// garden --listen HOST:PORT [--data DIR] [--hour 10s]
//
// The Sinkhole Garden, a shared game that's played a line at a time over TCP.
import cli
import net
import system
import tasks
import server/account
import server/listener
import server/saved_state
import ./clock
import ./commands
import ./gate
import ./plants
import ./state { database }
import ./talk

// The garden changes only by the clock, a sign-up or a signed-in gardener's command.
claim never uses saved_state.Database.change except [clock.keep_time, gate.join, talk.respond]

// Only the clock passes an hour, and only a gardener's own connection runs a command.
claim never uses state.State.pass_hour except [clock.keep_time]
claim never uses commands.run except [talk.handle_connection]

// These trust the name that they're given, so nothing may call them but a command.
claim never uses state.State.sow except [commands.run]
claim never uses state.State.uproot except [commands.run]
claim never uses state.State.give except [commands.run]
claim never uses state.State.set_accepts_gifts except [commands.run]
claim never uses state.State.harvest except [commands.run]
claim never uses state.State.save_plant except [commands.run]
claim never uses plants.Plant.prune except [commands.run]
claim never uses plants.Plant.pick except [commands.run]
claim never uses plants.Plant.set_stake except [commands.run]
claim never uses plants.Plant.allow except [commands.run]
claim never uses plants.Plant.revoke except [commands.run]
claim never uses plants.Plant.give except [commands.run]

data Options is cli.Cli {
  listen: net.Address,           // where gardeners connect
  data: cli.File?,               // the folder that holds the garden (data by default)
  hour: clock.HourLength = 10s,  // how long one of the garden's hours lasts
}

fn serve(options: Options) {
  has_listened = listener.serve(
    options.listen.host,
    options.listen.port,
    talk.options,
    port => Console.line("listening on {options.listen.line_with_port(port)}"),
    connection => talk.handle_connection(edit connection),
    talk.send_goodbye,
    background: () => clock.keep_time(options.hour),
  )
  if not has_listened { tasks.quit(1) }
}

// The exit code is 2 for a bad option, 3 if the data is in use, 4 if it's damaged, and 1 for any
// other failure.
fn main() {
  system.private_file_modes()  // so that this machine's other users can't read what it saves
  options = cli.read<Options>("garden")
  account.reserve_hash_memory()
  data: Path = options.data?.path() else "data"
  with account.LoginCache = account.MemoryLoginCache.new(),
      saved_state.Store = database.open_in(data) {
    database.upkeep().run(() => serve(options))
  }
}
